.timeline {
  position: relative; isolation: isolate; height: var(--timeline-height, 2.5rem); margin: 0 6px 6px;
  border-bottom: 1px solid var(--border);
}
.timeline > * { position: absolute }
.bar {
  bottom: 0; width: var(--bar-width, 6px); min-height: 7px; translate: -50%;
  border-radius: 2px 2px 0 0; background: var(--outage);
}
.bar:hover { background: var(--foreground) }
.bar.uncounted:not(:hover) { background: var(--uncounted) }
.waiting { bottom: -2px; height: 3px; background: var(--foreground) }
.pin {
  z-index: 1; bottom: -6px; width: 11px; height: 11px; translate: -50%; box-sizing: border-box;
  border: 2px solid var(--foreground); border-radius: 50%; background: var(--background);
}
.pin.done { border-color: var(--success); background: var(--success) }
.axis { display: flex; justify-content: space-between; font-size: 0.75rem; color: var(--muted-foreground) }
.chart { --timeline-height: 7rem; --bar-width: 10px }
.ceiling {
  margin-inline: 6px; border-bottom: 1px dashed var(--border);
  font-size: 0.75rem; color: var(--muted-foreground); text-align: end;
}
.legend {
  display: flex; flex-wrap: wrap; gap: 0.25rem 1rem; margin-top: 0.75rem;
  font-size: 0.75rem; color: var(--muted-foreground);
}
.legend span { display: flex; gap: 0.375rem; align-items: center }
.legend .pin { translate: none }
.swatch { width: 6px; height: 12px; border-radius: 2px 2px 0 0; background: var(--outage) }
.swatch.uncounted { background: var(--uncounted) }
