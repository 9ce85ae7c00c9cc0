section { display: grid; align-content: space-between; gap: 0.55rem; }
p { margin: 0; }
.headline { font-size: 0.98rem; }
.headline b { color: var(--advice); }
.forecasts { display: grid; grid-template-columns: auto 1fr auto auto; gap: 0.1rem 0.8rem; font-size: 0.82rem; }
.forecast { display: contents; }
.forecast span:not(.muted) { color: var(--fluid); text-align: right; }
.alarm, .forecast span.alarm { color: var(--alarm); font-weight: 600; }
.actions { display: flex; flex-wrap: wrap; justify-content: end; gap: 0.5rem; }
.actions button { flex: 1; padding-inline: 0.5rem; }
.suggested:enabled { background: #4fe0b01f; box-shadow: inset 0 0 0 1px #4fe0b088; color: var(--advice); }
.suggested:enabled:hover { background: #4fe0b038; }

ol { display: grid; gap: 0.15rem; margin: 0; padding: 0; font-size: 0.85rem; }
li { display: grid; grid-template-columns: 3.6rem 1fr 4.6rem; align-items: center; gap: 0.5rem; margin: 0; color: var(--muted-foreground); }
li:first-child { color: var(--foreground); font-weight: 600; }
.bar span { display: block; height: 6px; border-radius: 3px; background: #4fe0b055; }
li:first-child .bar span { background: var(--advice); }
.worth { text-align: right; white-space: nowrap; }
