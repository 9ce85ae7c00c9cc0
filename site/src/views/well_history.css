.picker { display: grid; grid-template-columns: repeat(4, minmax(0, 1fr)); gap: 0.3rem; width: 100%; }
.picker button { padding-inline: 0; }
.picker [aria-pressed="true"] { background: var(--foreground); color: var(--background); }

ul { display: grid; gap: 0.3rem; margin: 0; padding: 0; list-style: none; }
li { margin: 0; }
.key li { display: grid; grid-template-columns: 1.4rem auto; align-items: center; gap: 0.5rem; color: var(--muted-foreground); }
i.estimate { border-top: 2px solid var(--oil); }
i.truth { border-top: 2px dotted #fff; }
i.tested { justify-self: center; width: 8px; height: 8px; border-radius: 50%; background: var(--advice); }

.plots { display: grid; gap: 0.4rem; --labels: 7.5rem; }
.plot { display: grid; grid-template-columns: var(--labels) minmax(0, 1fr); align-items: center; }
.plot p { margin: 0; color: var(--muted-foreground); font-size: 0.75rem; }
.plot b { display: block; color: var(--fluid, var(--foreground)); font-size: 0.9rem; }
.weeks { display: flex; margin-left: var(--labels); color: var(--muted-foreground); font-size: 0.75rem; }
.weeks span { flex: 1; }

svg {
  width: 100%;
  height: 5.5rem;
  overflow: visible;
  background: linear-gradient(90deg, var(--border) 1px, #00000030 1px) 0 0 / 25% 100%;
}

.valve-plot svg { height: 2.2rem; }
polyline, path { fill: none; stroke-linecap: round; stroke-linejoin: round; vector-effect: non-scaling-stroke; }
polyline.estimate { stroke: var(--fluid); stroke-width: 2; }
polyline.truth { stroke: #fff; stroke-width: 1.5; stroke-dasharray: 1 4; }
path.tested { stroke: var(--advice); stroke-width: 8; }
polygon { fill: #5d7392; }

@media (max-width: 46rem) {
  .plots { --labels: 4.2rem; }
}
