.working { display: grid; grid-template-columns: minmax(0, 1fr); gap: 1.5rem; padding: 1.1rem var(--inset) 1.4rem; border-top: 1px solid var(--border); }
section { display: grid; grid-template-columns: minmax(0, 1fr); gap: 0.6rem; }
header { display: flex; flex-wrap: wrap; align-items: center; justify-content: space-between; gap: 0.25rem 1rem; }
h3 { margin: 0; font-size: 1rem; }
label { display: flex; align-items: center; gap: 0.75rem; color: var(--muted-foreground); font-weight: 400; white-space: nowrap; }
.slider { width: clamp(8rem, 20vw, 14rem); }

.ledger { margin: 0; padding: 0; list-style: none; }
.ledger li { display: grid; grid-template-columns: 14rem 1fr 3.75rem; align-items: center; gap: 0 1rem; margin: 0; padding-block: 0.2rem; }
.ledger b { color: var(--effect); text-align: right; }
.total { --effect: var(--pressure); font-weight: 600; }
.ledger li:last-child { margin-top: 0.25rem; padding-top: 0.45rem; border-top: 1px solid var(--border); }

.track { position: relative; height: 1rem; }
.step { position: absolute; inset-block: 0; min-width: 2px; background: var(--effect); transition: left 0.25s, width 0.25s; }

/* A gain points to the right and a loss to the left. */
li:not(.total) .step { --tip: min(6px, 50%); clip-path: polygon(0 0, calc(100% - var(--tip)) 0, 100% 50%, calc(100% - var(--tip)) 100%, 0 100%); }
.step.loss { scale: -1 1; }

.change { color: var(--effect); }

@media (max-width: 44rem) {
  .ledger li { grid-template-columns: 1fr auto; }
  .track { grid-area: 2 / 1 / auto / -1; height: 0.6rem; }
  .comparison :global(:is(th, td, th button)) { padding-inline: 0.2rem; font-size: 0.75rem; }

  /* The inlet's pressure is the same in every row, and the ledger above has it. */
  .comparison :global(:is(th, td):nth-child(2)) { display: none; }
}
