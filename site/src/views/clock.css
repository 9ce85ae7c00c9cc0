.controls { display: flex; flex-wrap: wrap; align-items: center; gap: 0.5rem; }
.time { margin: 0 0.5rem 0 0; font-size: 1.15rem; font-weight: 600; white-space: nowrap; }
.sold { margin: 0 1rem 0 0; color: var(--muted-foreground); white-space: nowrap; }
.sold b { color: var(--oil); font-size: 1.15rem; font-weight: 600; }
.play { min-width: 6.2rem; }

.timeline {
  position: relative;
  display: flex;
  height: 1.4rem;
  overflow: hidden;
  border-radius: 0.4rem;
  background: var(--card);
  color: var(--muted-foreground);
  font-size: 0.72rem;
  line-height: 1.4rem;
}

.elapsed { position: absolute; inset: 0 auto 0 0; border-right: 2px solid var(--foreground); background: #ffffff1a; }
.week { flex: 1; padding-left: 0.5rem; }
.week span { margin-left: var(--indent); }
.week + .week { border-left: 2px solid var(--background); }

.outage {
  position: absolute;
  inset-block: 0;
  background: repeating-linear-gradient(135deg, color-mix(in srgb, var(--fluid) 28%, transparent) 0 4px, transparent 4px 8px);
  color: var(--foreground);
  text-align: center;
  white-space: nowrap;
}

/* On a phone, the controls stay under the thumb. */
@media (max-width: 46rem) {
  .controls {
    position: fixed;
    inset: auto 0 0;
    z-index: 5;
    padding: 0.5rem 1rem;
    border-top: 1px solid var(--border);
    background: var(--background);
  }

  .sold { flex: 1 1 45%; margin: 0; }
  .time { flex: 1 1 45%; margin: 0; text-align: right; }
  .play { flex: 1; }
}

@media (max-width: 60rem) {
  .outage span { display: none; }
  .week span { margin-left: 0; }
}
