.help { display: grid; gap: 1.2rem; width: min(46rem, 100vw - 2rem); max-width: none; }
.topics, .help :global(dl) { display: grid; grid-template-columns: repeat(auto-fit, minmax(min(17rem, 100%), 1fr)); gap: 1.2rem 2rem; }
.help :global(dl) { row-gap: 0; margin: 0; }
h2, h3, p, footer { margin: 0; }
h2 { outline: none; }
h3 { margin-bottom: 0.25rem; font-size: 0.98rem; }
p { color: var(--muted-foreground); }
footer { display: flex; justify-content: end; }
