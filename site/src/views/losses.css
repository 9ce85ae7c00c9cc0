p, dl, dd, figure { margin: 0; }
dt { color: inherit; font-weight: 400; }
figcaption { margin: 0 0 0.6rem; color: var(--muted-foreground); font-size: 0.82rem; }
.estimates { --cause: var(--alarm); }
.testing { --cause: var(--advice); }
.headroom { --cause: #5d7392; }
.engineer { --cause: #a9bbd6; }

.headline p { color: var(--muted-foreground); }
.headline .cost { color: var(--alarm); font-size: 2rem; font-weight: 650; line-height: 1.2; }

.breakdown { display: grid; gap: 0.3rem; width: 100%; font-size: 0.86rem; }
.breakdown div { display: flex; justify-content: space-between; gap: 0.6rem; }
.breakdown i { display: inline-block; width: 0.65rem; height: 0.65rem; margin-right: 0.45rem; border-radius: 2px; background: var(--cause); }
.sum { padding-top: 0.3rem; border-top: 1px solid var(--border); }
.sum dt, .sum dd { font-weight: 650; }
.sum dd { color: var(--oil); }

.days { display: flex; }
.day { flex: 1; min-width: 0; }
.day:hover { background: #ffffff0a; }
.day small { display: block; padding-top: 0.2rem; color: var(--muted-foreground); text-align: center; }
.pile { display: flex; flex-direction: column-reverse; height: calc(10rem * var(--share)); padding-inline: 15%; }
.pile.gain { flex-direction: column; min-height: 1px; box-shadow: 0 -1px #7f93ae; }
.pile span { flex: none; background: var(--cause); }

.bars { display: grid; grid-template-columns: auto 1fr auto; align-items: center; gap: 0.3rem 0.8rem; font-size: 0.86rem; }
.bars div { display: contents; }
.bar span { display: block; height: 0.6rem; border-radius: 2px; background: var(--bar, #5d7392); }
.barrels { text-align: right; }
.yours > * { --bar: var(--oil); color: var(--oil); font-weight: 650; }

@media (max-width: 46rem) {
  .crowded .day:not(:nth-child(7n + 1)) small { display: none; }
  .bars { grid-template-columns: minmax(0, 9rem) 1fr auto; }
}
