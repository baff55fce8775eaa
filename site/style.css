@import "stet/look";

@palette { color: #1668b8; gray: warm }

:root {
  --font-heading: "Iowan Old Style", "Palatino Linotype", Palatino, Georgia, serif;
  --inset: clamp(0.85rem, 2.5vw, 1.5rem);

  /* Each effect keeps its color wherever it appears. */
  --height: light-dark(#2c7038, #8fd48f);
  --friction: light-dark(#b5480f, #ffab73);
  --pumping: light-dark(#6d43c0, #c3a6ff);
  --pressure: light-dark(#1668b8, #6ec3ff);
}

html, body { background: light-dark(#f5f1e8, #12161c); font-variant-numeric: tabular-nums; }

.page { max-width: 88rem; margin: auto; padding: 0 clamp(0.5rem, 2vw, 1.5rem) 3rem; }

.masthead { display: flex; flex-wrap: wrap; align-items: center; gap: 0.25rem 1.5rem; padding: 0.75rem 0.25rem; }
.masthead h1 { display: flex; align-items: center; gap: 0.5rem; margin: 0 auto 0 0; font-size: 1.35rem; }
.masthead h1 svg { color: var(--height); }

.sheet {
  overflow: clip;
  border: 1px solid var(--border);
  border-radius: 0.9rem;
  background: light-dark(#fffefb, #1b2129);
  box-shadow: 0 1px 3px #0000000d;
}

.sheet h2 { margin: 0; font-size: 1.3rem; }
.prompt { padding: 0.9rem var(--inset) 0.4rem; }

@media (prefers-reduced-motion: reduce) {
  *, ::before, ::after { animation: none !important; transition: none !important; }
}
