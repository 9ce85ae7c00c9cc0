.wells { display: grid; grid-template-columns: repeat(8, minmax(0, 1fr)); gap: 0.4rem; }
.well { display: grid; grid-template-columns: minmax(0, 1fr); gap: 0.6rem; padding: 0.6rem; }
.well.testing { border-color: var(--advice); box-shadow: 0 0 1rem #4fe0b022; }
h3, p, dl, dd { margin: 0; }
h3 { font-size: 1rem; line-height: 1.3; }
.age, .advised, .suspicions p { color: var(--muted-foreground); font-size: 0.72rem; white-space: nowrap; }
.age.stale, .suspicions p.any { color: #f3c98b; }

dl { display: grid; gap: 0.3rem; }
.rate { display: grid; grid-template-columns: minmax(0, 1fr) auto; align-items: baseline; font-size: 0.8rem; }
dt { overflow: hidden; text-overflow: ellipsis; color: var(--muted-foreground); font-weight: 400; white-space: nowrap; }
dt small { margin-left: 0.2rem; color: var(--fluid); font-size: 0.64rem; }
.bar { position: relative; grid-column: 1 / -1; height: 5px; border-radius: 3px; background: #ffffff14; }
.bar span { display: block; height: 100%; border-radius: inherit; background: var(--fluid); }
.bar i { position: absolute; top: -1px; width: 2px; height: 7px; background: var(--foreground); }

.valve { display: grid; grid-template-columns: 1fr auto; align-items: center; padding-top: 0.4rem; border-top: 1px solid var(--border); }
.valve b { font-size: 1.15rem; font-weight: 600; }
.valve button { color: var(--muted-foreground); }
.valve button[aria-pressed="true"] { color: var(--oil); }
.valve :global(input), .advised { grid-column: 1 / -1; }
.valve :global(input) { width: 100%; min-width: 0; margin: 0; }
.advised.differs { color: var(--advice); font-weight: 600; }

.suspicions { display: grid; grid-template-columns: auto auto; gap: 0.2rem; padding-top: 0.4rem; border-top: 1px solid var(--border); }
.suspicions p { grid-column: 1 / -1; }
.suspicions button { height: 1.75rem; min-height: 0; padding-inline: 0.2rem; color: var(--muted-foreground); font-size: 0.75rem; }
.suspicions button[aria-pressed="true"] { background: var(--fluid); color: var(--background); }

.tank { display: grid; grid-template-columns: minmax(0, 1fr); gap: 0.25rem; }
.test, .settling { height: 2rem; min-height: 0; padding-inline: 0.3rem; white-space: nowrap; }

.settling {
  display: grid;
  place-items: center;
  border-radius: var(--radius);
  background: linear-gradient(90deg, #4fe0b055 var(--done), #4fe0b018 var(--done));
  font-size: 0.8rem;
}

.legend { grid-column: 1 / -1; color: var(--muted-foreground); font-size: 0.75rem; }

@media (max-width: 60rem) {
  .wells { grid-template-columns: repeat(4, minmax(0, 1fr)); }
}

@media (max-width: 32rem) {
  .wells { grid-template-columns: repeat(2, minmax(0, 1fr)); }
}
