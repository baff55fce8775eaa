aside { display: grid; grid-template-columns: minmax(0, 1fr); gap: 1rem; padding: 0.9rem 1.15rem 1.15rem; }
header { display: grid; gap: 0.4rem; }
p { margin: 0; }

.diagnosis { padding: 0.5rem 0.7rem; border-radius: 0.5rem; background: light-dark(#fbefd0, #3a3115); font-weight: 650; }
.diagnosis.settled { background: light-dark(#dcf2df, #173a24); }

.meter { display: grid; grid-template-columns: auto 1fr auto; align-items: baseline; gap: 0 0.5rem; }
.meter h3 { margin: 0; color: var(--effect); font-size: 1rem; }
.range { color: var(--muted-foreground); font-size: 0.75rem; text-align: right; }
.figure { grid-column: 3; color: var(--effect); font-size: 1.15rem; line-height: 1.2; }
.meter p { grid-column: 1 / -1; color: var(--muted-foreground); font-size: 0.82rem; line-height: 1.35; }

.scale { position: relative; grid-column: 1 / -1; height: 0.5rem; margin: 0.5rem 0 1.5rem; border-radius: 1rem; background: light-dark(#ebe6da, #2c343f); }
.band, .dot, .tick { position: absolute; transition: left 0.7s, right 0.7s; }
.band { inset-block: 0; border-radius: 1rem; background: var(--effect); opacity: 0.35; }
.dot { z-index: 1; top: 50%; width: 1.1rem; aspect-ratio: 1; translate: -50% -50%; border: 2px solid light-dark(white, #1b2129); border-radius: 50%; background: var(--effect); }
.tick { top: -0.15rem; translate: -50%; font-size: 0.7rem; white-space: nowrap; }
.tick::before { content: ""; display: block; width: 1.5px; height: 0.8rem; margin: auto; background: var(--muted-foreground); }

.trend { margin: 0; padding-top: 0.75rem; border-top: 1px solid var(--border); }
.trend figcaption { margin: 0; color: var(--muted-foreground); font-size: 0.82rem; }
.trend svg { display: block; width: 100%; max-width: 24rem; overflow: visible; }
.trend line { stroke: var(--border); }
.trend text { fill: var(--muted-foreground); font-size: 11px; text-anchor: end; }
.trend polyline { fill: none; stroke: var(--effect); stroke-width: 2.5; stroke-linecap: round; stroke-linejoin: round; }

/* Weights often coincide, so the lines are nudged apart to keep all three in sight. */
polyline.effect-height { translate: 0 -2.5px; }
polyline.effect-pumping { translate: 0 2.5px; }

.next { display: flex; align-items: center; gap: 0.6rem; padding-top: 0.75rem; border-top: 1px solid var(--border); }
.next b, .next :global(svg) { flex: none; color: var(--effect); }
