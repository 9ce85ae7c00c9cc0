section { display: flex; flex: 1; flex-direction: column; gap: 0.5rem; min-height: 13rem; }

/* The log takes the height that's left, and never stretches the page. */
.scroller { flex: 1 1 0; margin-inline: -0.4rem; overflow-y: auto; font-size: 0.83rem; }

.item { display: grid; grid-template-columns: auto 1fr; gap: 0 0.55rem; padding: 0.35rem 0.4rem; border-radius: 0.4rem; }
.item :global(svg) { grid-row: span 2; margin-top: 0.15rem; color: var(--tone); }
.item button { grid-column: 2; justify-self: start; margin-top: 0.25rem; }
.item.fresh { background: color-mix(in srgb, var(--tone) 16%, transparent); }
.result { --tone: var(--advice); }
.lost_test, .maintenance { --tone: var(--muted-foreground); }
.overload, .overload_warning { --tone: var(--alarm); }
.deck_report { --tone: var(--oil); }

p { margin: 0; line-height: 1.35; }
small { color: var(--muted-foreground); font-size: 0.72rem; }
.welcome { display: grid; gap: 0.5rem; padding-inline: 0.4rem; font-size: 0.88rem; }
.welcome p + p { color: var(--muted-foreground); }
