.ranking { margin: 0; padding: 0; list-style: none }
.ranked {
  display: grid; grid-template: "place about history toll" / 1.75rem minmax(0, 5fr) minmax(0, 3fr) 6.5rem;
  gap: 0.25rem 1rem; align-items: center; padding-block: 0.875rem; border-bottom: 1px solid var(--border);
}
.ranked.heading { padding-block: 0.625rem 0; border: 0 }
.place { grid-area: place; font-size: 1.25rem; font-weight: 600; color: var(--muted-foreground) }
.about { grid-area: about }
.history { grid-area: history }
.toll { grid-area: toll; display: grid; text-align: end; white-space: nowrap }
.toll strong { font-size: 1.25rem; font-variant-numeric: tabular-nums; color: var(--outage) }
.toll small, .quiet .toll strong { color: var(--muted-foreground); font-weight: 400 }
@media (max-width: 44rem) {
  .ranked { grid-template: "place about toll" ". history history" / 1.25rem minmax(0, 1fr) auto; align-items: start; column-gap: 0.5rem }
  .quiet { --timeline-height: 0.5rem }
}

aside h2 { display: flex; gap: 0.5rem; align-items: center; font-size: 1rem }
aside section { --gap: 0.375rem }
.defeated { display: grid; margin-block: 0.375rem; overflow-wrap: anywhere }
