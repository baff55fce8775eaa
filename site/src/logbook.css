.logbook { display: grid; grid-template-columns: minmax(0, 1fr); gap: 0.75rem; padding: 0.9rem var(--inset) 1.25rem; }
.logbook > header { display: flex; flex-wrap: wrap; align-items: center; gap: 0.5rem 1rem; }
.logbook > p { max-width: none; margin: 0; }
.score { margin-right: auto; font-weight: 600; }

dialog.review { display: block; width: 62rem; max-width: calc(100vw - 1rem); padding: 0; overflow: auto; }
.review > :global(*) { margin: 0; }
