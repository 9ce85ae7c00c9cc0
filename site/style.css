@import "stet/look";

/* Green is kept for what the console suggests, and each fluid has one color everywhere. */
@palette { color: #34d3a0; gray: cool }

:root {
  color-scheme: dark;
  --background: light-dark(#fff, #08111d);
  --card: light-dark(#fff, #101c2c);
  --popover: light-dark(#fff, #132134);
  --secondary: light-dark(#eef1f5, #1b2b42);
  --muted: light-dark(#eef1f5, #1a293f);
  --accent: light-dark(#eef1f5, #1d2e46);
  --muted-foreground: light-dark(#4d5b6e, #9db0c7);
  --border: #22334a;
  --radius: 0.55rem;
  --font-size: 0.9rem;
  --gutter: 0.7rem;
  --oil: #f7b955;
  --gas: #d59bf6;
  --water: #58c2f5;
  --advice: #4fe0b0;
  --alarm: #ff7d73;
}

.oil { --fluid: var(--oil); }
.gas { --fluid: var(--gas); }
.water { --fluid: var(--water); }

body { font-variant-numeric: tabular-nums; }

.console { max-width: 100rem; margin-inline: auto; padding: 0 1rem 2rem; }

.top {
  position: sticky;
  top: 0;
  z-index: 5;
  display: flex;
  flex-wrap: wrap;
  align-items: center;
  gap: 0.5rem 1rem;
  padding-block: var(--gutter);
  background: var(--background);
}

.top hgroup { flex: 1; white-space: nowrap; }
.top h1 { margin: 0; font-size: 1.25rem; line-height: 1.2; }
.top hgroup p { margin: 0; color: var(--muted-foreground); font-size: 0.8rem; }
.top .tools { display: flex; }
.top .timeline { flex-basis: 100%; }

.panel { padding: 0.8rem 0.9rem; border: 1px solid var(--border); border-radius: var(--radius); background: var(--card); }

.panel h2 {
  margin: 0;
  color: var(--fluid, var(--muted-foreground));
  font-size: 0.74rem;
  font-weight: 700;
  letter-spacing: 0.07em;
  text-transform: uppercase;
}

.panel > header { display: flex; align-items: center; justify-content: space-between; gap: 0.5rem; }
.switch { display: flex; align-items: center; gap: 0.4rem; color: var(--muted-foreground); font-size: 0.8rem; font-weight: 400; }

main {
  display: grid;
  grid-template-areas: "meters aside" "field aside" "records records";
  grid-template-columns: minmax(0, 1fr) clamp(19rem, 23vw, 22rem);

  /* A long queue adds height below the cards, and doesn't move them. */
  grid-template-rows: auto 1fr;
  gap: var(--gutter);
}

main > .meters { grid-area: meters; }
main > .records { grid-area: records; scroll-margin-top: 6.5rem; padding-top: 0.3rem; }
main > .field { grid-area: field; }
main > aside { grid-area: aside; display: flex; flex-direction: column; gap: var(--gutter); }

/* A record has its explanation on the left, and its table or chart on the right. */
.with-notes { display: grid; grid-template-columns: 18.5rem minmax(0, 1fr); align-items: start; gap: 1rem 2rem; padding-top: 1rem; }
.with-notes table, .with-notes :is(th, td) { background: var(--card); }
.with-notes.single { grid-template-columns: minmax(0, 1fr); gap: 0.5rem; }
.notes { display: grid; justify-items: start; gap: 0.8rem; }
.notes p { margin: 0; color: var(--muted-foreground); }
.totals { display: grid; gap: 0.3rem; width: 100%; margin: 0; }
.totals div { display: flex; align-items: baseline; justify-content: space-between; }
.totals dt { color: var(--fluid); }
.totals dd { margin: 0; font-size: 1.1rem; font-weight: 600; }

/* Without room for a sidebar, the advice goes under the wells. */
@media (max-width: 76rem) {
  main { grid-template-areas: "meters" "field" "aside" "records"; grid-template-columns: minmax(0, 1fr); }
  main > aside { display: grid; grid-template-columns: repeat(auto-fit, minmax(min(18.5rem, 100%), 1fr)); }
}

/* Here the cards no longer line up with their risers, and the advice comes between the two. */
@media (max-width: 60rem) {
  main { grid-template-areas: "meters" "platform" "aside" "wells" "records"; }
  main > .field { display: contents; }
  main .platform { grid-area: platform; }
  main .wells { grid-area: wells; }
  .top .controls { order: 1; flex-basis: 100%; }
  .with-notes { grid-template-columns: minmax(0, 1fr); }
}

@media (max-width: 46rem) {
  .console { padding: 0 0.6rem 7rem; }
  .top { position: static; column-gap: 0; }
  .top h1 { font-size: 1.1rem; }
  .top hgroup { white-space: normal; }
  .tools button { padding-inline: 0.4rem; }
  main > .records { scroll-margin-top: 0; }
}
