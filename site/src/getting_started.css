ol { padding: 0; list-style: none; align-items: stretch; --gap: 1rem }
li { margin: 0; align-content: start; --gap: 0.5rem }
