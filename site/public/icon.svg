<svg xmlns="http://www.w3.org/2000/svg" viewBox="0 0 32 32">
  <rect width="32" height="32" rx="8" fill="#c2410c"/>
  <path d="M9 23v-5M16 23v-14M23 23v-9" stroke="#fff" stroke-width="4" stroke-linecap="round"/>
</svg>
