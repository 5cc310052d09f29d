@import "stet/look";

/* The red of a missal's rubrics, on warm paper. */
@palette { color: #8c2f24; gray: warm }

:root {
  --font-heading: "Iowan Old Style", "Palatino Linotype", Palatino, Charter, Georgia, serif;
  --font-size: 15px;
  --radius: 6px;
  --gold: light-dark(#b8892d, #c9a04c);
  --background: light-dark(#faf6ee, #181412);
  --card: light-dark(#fffdf8, #211c19);
}

h1 { font-size: 2rem; font-weight: 500 }
h2 { font-size: 1.4rem; font-weight: 500 }
h1, h2 { font-family: var(--font-heading); overflow-wrap: anywhere }

.brand { font-family: var(--font-heading) }
.account { display: flex; color: inherit; text-decoration: none }
.alert { max-width: none }

@media (width >= 48rem) {
  .shell > header { background: light-dark(#f2eadb, #120f0d) }
  .shell nav a[aria-current] { background: var(--card) }
}

/* A small red heading, as in a liturgical book. */
.rubric {
  color: var(--primary-text);
  font: 600 0.75rem/1.4 var(--font-sans);
  letter-spacing: 0.1em;
  text-transform: uppercase;
}

.measure { max-width: 42rem }
.fields { display: grid; gap: 1rem; grid-template-columns: repeat(auto-fit, minmax(9rem, 1fr)) }

.cards {
  display: grid;
  gap: 1rem;
  grid-template-columns: repeat(auto-fill, minmax(min(20rem, 100%), 1fr));
  padding: 0;
  list-style: none;
}

.years { display: grid; gap: 0.6rem; padding: 0; list-style: none }
.years:empty { display: none }
.years li { padding-inline-start: 0.75rem; border-inline-start: 2px solid var(--border) }
.years li.moved { border-color: var(--gold) }
.years small { display: block; color: var(--muted-foreground) }
.years i { margin-inline-start: 0.5rem; color: var(--muted-foreground); font-size: 0.85em }
.years .badge { margin-inline-start: 0.5rem }

blockquote { margin: 0; padding: 0; font-style: italic; white-space: pre-line; overflow-wrap: anywhere }
.cards h2 a { color: inherit; text-decoration-color: var(--border) }
.cards > li { align-content: start; overflow-wrap: anywhere }
.cards > li > footer { margin-top: auto }

.facts { display: grid; gap: 0.75rem }
.facts dt { color: var(--muted-foreground); font-size: 0.85rem }
.facts dd { margin: 0; white-space: pre-line; overflow-wrap: anywhere }

.columns.top { align-items: start }
.pager { display: flex; flex-wrap: wrap; gap: 2px }
.pager a { padding: 0.3rem 0.7rem; border-radius: var(--radius); color: var(--muted-foreground); text-decoration: none }
.pager a:hover { background: var(--muted) }
.pager a[aria-current] { background: var(--primary); color: var(--primary-foreground) }
.figure { font: 1.25rem var(--font-heading) }
.picker { display: grid; gap: 0.35rem }
.address { white-space: pre-line; overflow-wrap: anywhere }
.paste { max-width: none; --code-min-height: 8rem; --code-max-height: 20rem }
.ticks { display: grid; gap: 0.4rem }
.ticks label { display: flex; align-items: center; gap: 0.6rem }
.ticks small { margin-inline-start: auto; white-space: nowrap }

.welcome {
  display: grid;
  grid-template-columns: repeat(auto-fit, minmax(min(20rem, 100%), 1fr));
  place-content: center;
  align-items: center;
  gap: 2rem 4rem;
  max-width: 60rem;
  min-height: 100dvh;
  margin-inline: auto;
  padding: 1.5rem;
}
.welcome h1 { font-size: clamp(2.2rem, 5vw, 3rem); line-height: 1.1 }
.welcome h1 + p { font: 1.25rem/1.5 var(--font-heading) }
.welcome svg { width: 3rem; height: 3rem; color: var(--primary-text); stroke-width: 1.25 }

.sign-in { width: 100%; max-width: 24rem; margin-inline: auto }
.signed-out { visibility: hidden }
.sign-in-again { width: 26rem; border: 0; background: none; box-shadow: none }
.sign-in-again[open] { display: grid; gap: 1rem }
.sign-in-again > .row { order: -1 }
.sign-in-again::backdrop { background: var(--background) }
fieldset[name=code] { display: contents }

/* A week or a month. */
.days { display: grid; grid-template-columns: repeat(7, minmax(0, 1fr)); gap: 4px }
.weekday { color: var(--muted-foreground); font-size: 0.8rem; padding-inline: 0.5rem }
.day {
  display: flex;
  flex-direction: column;
  gap: 2px;
  min-height: 4.25rem;
  padding: 0.4rem 0.5rem;
  border: 1px solid var(--border);
  border-radius: var(--radius);
  background: var(--card);
  color: inherit;
  text-decoration: none;
}
.month .day { min-height: 6rem }
.day:hover, .day[aria-current] { border-color: var(--primary-text) }
.day[aria-current] { box-shadow: 0 0 0 1px var(--primary-text) }
.day b { align-self: start; font: 500 1.1rem/1.5 var(--font-heading) }
.day small { margin-top: auto; overflow: hidden; color: var(--muted-foreground); line-height: 1.2; text-overflow: ellipsis }
.day.today b { min-width: 1.5em; border-radius: 1em; background: var(--primary); color: var(--primary-foreground); text-align: center }
.day.feast, .legend .feast::before { background: color-mix(in oklab, var(--primary) 13%, var(--card)) }
.day.feast, .day.feast small { color: var(--primary-text) }
.day.full, .legend .full::before { background: color-mix(in oklab, var(--gold) 20%, var(--card)) }
.gauge { height: 4px; border-radius: 2px; background: var(--muted) }
.gauge span { display: block; height: 100%; border-radius: inherit; background: var(--gold) }

.legend { display: flex; gap: 1.5rem; color: var(--muted-foreground); font-size: 0.85rem }
.legend span { display: flex; align-items: center; gap: 0.4rem }
.legend span::before { content: ""; width: 1rem; height: 1rem; border: 1px solid var(--border); border-radius: 3px }

/* The page that's read from. */
.leaf {
  display: grid;
  gap: 1.75rem;
  padding: clamp(1.5rem, 5vw, 3rem);
  border: 1px solid var(--border);
  border-radius: var(--radius);
  outline: 1px solid color-mix(in oklab, var(--primary-text) 35%, transparent);
  outline-offset: -0.6rem;
  background: var(--card);
  text-align: center;
}
.leaf p { margin-inline: auto }
.leaf h2 { font-size: 2rem }
.leaf ol { display: grid; gap: 0.6rem; margin-top: 0.6rem; padding: 0; list-style: none }
.leaf li { break-inside: avoid }
.leaf .name { font: 1.5rem/1.25 var(--font-heading); overflow-wrap: anywhere }
.leaf li small { display: block; color: var(--muted-foreground); font-style: italic }
.feast-name { color: var(--primary-text); font: italic 1.75rem/1.2 var(--font-heading) }

/* The letters to correspondents. */
.letters { max-width: 46rem }
.letters > div + div { margin-top: 2.5rem }
.letters h2 a { color: inherit; text-decoration-color: var(--border) }
.letter {
  padding: clamp(1.5rem, 5vw, 3rem);
  border: 1px solid var(--border);
  border-radius: var(--radius);
  background: var(--card);
  font: 1.1rem/1.5 var(--font-heading);
  overflow-wrap: anywhere;
}
.letter > * + * { margin-top: 1.25rem }
.letter h3 { font: 600 1.2rem/1.5 var(--font-heading) }
.letter .promise { break-inside: avoid }
.letter .years { gap: 0; margin-top: 0.25rem }

@media (width < 40rem) {
  .day, .month .day { min-height: 3.75rem; padding: 0.25rem }
  .day.feast small { display: none }
  .weekday { padding-inline: 0.25rem }
  .pager a { flex: 0 0 calc(100% / 6 - 2px); padding-inline: 0; text-align: center }
}

@media print {
  :root { --background: white }
  .screen-only, .shell > header { display: none !important }
  .leaf, .letter { border: 0; outline: 0; background: none }
  .letters > div { display: none }
  .letters > .to-print { display: block; margin: 0 }
  .letters > .to-print ~ .to-print { break-before: page }
}
