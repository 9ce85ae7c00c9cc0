.report { display: grid; grid-template-columns: minmax(0, 1fr); gap: 1.2rem; width: min(46rem, 100vw - 2rem); max-width: none; }
h2, footer, footer p { margin: 0; }
h2 { outline: none; }
.pair { display: grid; grid-template-columns: repeat(auto-fit, minmax(min(17rem, 100%), 1fr)); align-items: start; gap: 1rem 2.5rem; }
.charts { display: grid; grid-template-columns: minmax(0, 1fr); gap: 1.4rem; }
footer { display: flex; flex-wrap: wrap; align-items: center; justify-content: end; gap: 0.6rem; }
footer p { flex: 1 1 14rem; }
