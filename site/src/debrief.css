.grade { position: absolute; inset: 0; width: 100%; height: 100%; pointer-events: none; animation: sweep 1.1s ease-out; }
.grade path { vector-effect: non-scaling-stroke; stroke-linejoin: round; transition: d 0.6s ease-in-out; }
.head { fill: light-dark(#2f8fe026, #55b8f526); }
.true { fill: none; stroke: var(--pressure); stroke-width: 3px; }
path.expected { fill: none; stroke: var(--mine); stroke-width: 3px; stroke-dasharray: 7 5; }

.minimum { --limit: light-dark(#a3208f, #f5a3e8); }
.rating { --limit: light-dark(#b3261e, #ff9a90); }
path.minimum, path.rating { fill: none; stroke: var(--limit); stroke-width: 2px; }
path.minimum { stroke-dasharray: 2 3; }

.key { display: flex; flex-wrap: wrap; gap: 0 1.25rem; margin: 0; padding: 0 var(--inset) 0.5rem; list-style: none; font-size: 0.78rem; }
.key li { display: flex; align-items: center; gap: 0.4rem; margin: 0; }
.key li::before { content: ""; flex: none; width: 1.25rem; border-top: 3px solid var(--pressure); }
.key .guess { font-weight: 600; }
.key .guess::before { border-color: var(--mine); }
.key .minimum::before { border-top: 2px dotted var(--limit); }
.key .rating::before { border-top: 2px solid var(--limit); }
.key .expected::before { border-top: 3px dashed var(--mine); }

.at-km-marks { max-width: none; margin: 0; padding: 0 var(--inset) 0.6rem; font-size: 0.9rem; font-weight: 600; }

.readings { position: absolute; inset: 0; cursor: crosshair; }
.readings .probed { z-index: 3; }
.probed .tag { outline: 2px solid var(--pressure); }

.extreme { position: absolute; bottom: 100%; left: 50%; translate: -50%; color: var(--pressure); font-size: 0.75rem; font-weight: 700; }

.verdict { --tone: light-dark(#b3261e, #ff9a90); display: grid; grid-template-columns: auto 1fr; gap: 0.15rem 0.7rem; }
.verdict.right { --tone: light-dark(#1e7a3c, #7fdc9b); }
.verdict > :global(svg) { grid-row: span 2; width: 1.75rem; height: 1.75rem; color: var(--tone); }
.verdict p { max-width: none; margin: 0; }
.verdict b { color: var(--tone); }
#verdict { font-size: 1.08rem; }
.lesson { color: var(--muted-foreground); }

@keyframes sweep {
  from { clip-path: inset(0 100% 0 0); }
  to { clip-path: inset(0); }
}

@media (max-width: 44rem) {
  #verdict b { display: block; }
  #verdict { font-size: 0.95rem; }
  .key { font-size: 0.68rem; }
  .at-km-marks { font-size: 0.78rem; }
}
