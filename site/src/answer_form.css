h2:focus { outline: none }
.headline { font-weight: 600; overflow-wrap: anywhere }
