h2 { font-size: 1rem }
.history { margin: 0; padding: 0; list-style: none; overflow-wrap: anywhere }
li { position: relative; margin-inline-start: 4px; padding: 0 0 1rem 1rem; border-inline-start: 1px solid var(--border) }
li:last-child { padding-bottom: 0; border-color: transparent }
li::before {
  content: ""; position: absolute; inset: 0.35rem auto auto -5px; width: 9px; height: 9px;
  border-radius: 50%; background: var(--uncounted);
}
li, li > :not(dialog) { margin-block: 0 }
