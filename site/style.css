@import "stet/look";

@palette { color: #1668b8; gray: warm }

:root {
  --font-heading: "Iowan Old Style", "Palatino Linotype", Palatino, Georgia, serif;
  --inset: clamp(0.85rem, 2.5vw, 1.5rem);

  /* Each effect keeps its color wherever it appears. */
  --height: light-dark(#2c7038, #8fd48f);
  --friction: light-dark(#b5480f, #ffab73);
  --pumping: light-dark(#6d43c0, #c3a6ff);
  --pressure: light-dark(#1668b8, #6ec3ff);

  /* Whatever the learner said or believes is amber. */
  --mine: light-dark(#a87100, #f7d37c);
}

.effect-height { --effect: var(--height); }
.effect-friction { --effect: var(--friction); }
.effect-pumping { --effect: var(--pumping); }

html, body { background: light-dark(#f5f1e8, #12161c); font-variant-numeric: tabular-nums; }

.page { max-width: 88rem; margin: auto; padding: 0 clamp(0.5rem, 2vw, 1.5rem) 3rem; }

.masthead { display: flex; flex-wrap: wrap; align-items: center; gap: 0 1.5rem; padding: 0.4rem 0.25rem 0.6rem; }
.masthead h1 { display: flex; align-items: center; gap: 0.5rem; margin: 0 auto 0 0; font-size: 1.35rem; }
.masthead h1 svg { color: var(--height); }

.drill { display: grid; grid-template-columns: minmax(0, 1fr); align-items: start; gap: 1rem; }

@media (min-width: 66rem) {
  .drill { grid-template-columns: minmax(0, 1fr) 20rem; }
}

.sheet {
  --background: light-dark(#fffefb, #1b2129);
  overflow: clip;
  border: 1px solid var(--border);
  border-radius: 0.9rem;
  background: var(--background);
  box-shadow: 0 1px 3px #0000000d;
}

.sheet h2 { margin: 0; font-size: 1.3rem; }
.sheet [tabindex="-1"]:focus { outline: none; }

.prompt { display: flex; align-items: baseline; justify-content: space-between; gap: 1rem; padding: 0.9rem var(--inset) 0.4rem; }
.prompt .muted { white-space: nowrap; }

/* The strip under the picture, with a button at its end. */
.bar {
  display: grid;
  grid-template-columns: minmax(0, 1fr) auto;
  align-items: center;
  gap: 0.5rem 1.5rem;
  max-width: none;
  padding: 0.75rem var(--inset) 1rem;
  border-top: 1px solid var(--border);
  background: light-dark(#faf7f0, #171c23);
}

.bar > .primary { justify-self: stretch; min-width: 9rem; min-height: 2.75rem; font-size: 1rem; }

/* A reading that floats on a standpipe. */
.tag {
  display: flex;
  align-items: baseline;
  gap: 0 0.4rem;
  padding: 0.15rem 0.5rem;
  border-radius: 0.5rem;
  background: light-dark(white, #0e1a26);
  box-shadow: 0 1px 5px #0004;
  font-size: 0.9rem;
  white-space: nowrap;
}

.tag::after { content: attr(data-unit); color: var(--muted-foreground); font-size: 0.7rem; }

@media (max-width: 44rem) {
  .tag::after { content: none; }
  .masthead { justify-content: space-between; }
  .masthead h1 { width: 100%; margin-top: 0.25rem; }
  .sheet h2 { font-size: 1.1rem; }
  .bar { grid-template-columns: minmax(0, 1fr); gap: 0.75rem; }
  .tag { flex-direction: column; align-items: center; padding-inline: 0.25rem; font-size: 0.75rem; line-height: 1.15; }
}

@media (prefers-reduced-motion: reduce) {
  *, ::before, ::after { animation: none !important; transition: none !important; }
}
