li { align-items: start }
.answer { overflow-wrap: anywhere }
.outcome { gap: 0.375rem }
.named { display: flex; flex-wrap: wrap; gap: 0 0.75rem }
.taken-back { margin-top: 0.25rem }
