.meters { display: grid; grid-template-columns: repeat(3, minmax(0, 1fr)); gap: var(--gutter); }
.meter { display: flex; align-items: center; justify-content: space-between; gap: 0.75rem; padding-block: 0.6rem; }
.meter.over { border-color: var(--alarm); background: color-mix(in srgb, var(--alarm) 9%, var(--card)); }
p { margin: 0; color: var(--muted-foreground); white-space: nowrap; }
.reading b { color: var(--foreground); font-size: 1.7rem; font-weight: 600; line-height: 1.2; }
.note { font-size: 0.8rem; }
.note.alarm { color: var(--alarm); }

/* The words have a fixed width, so that the trace keeps its size as they change. */
.meter > div { flex: 0 0 11rem; }

svg { flex: 0 1 9.5rem; border-radius: 0.3rem; background: #00000026; min-width: 0; overflow: visible; }
polyline { fill: none; stroke-linejoin: round; }
.trace { stroke: var(--fluid); stroke-width: 2; }
.limit { stroke: var(--alarm); stroke-dasharray: 3 3; opacity: 0.8; }
circle { fill: var(--fluid); }

@media (max-width: 56rem) {
  .meter > div { flex: 1; }
  .meter { flex-direction: column; align-items: stretch; padding-inline: 0.55rem; }
  .reading b { display: block; font-size: 1.35rem; }
  p { white-space: normal; }
  svg { flex: none; max-width: 14rem; }
}
