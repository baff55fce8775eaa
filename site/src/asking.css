.hint b { color: var(--foreground); }
.hint { grid-column: 1 / -1; max-width: none; margin: 0; color: var(--muted-foreground); }

.letter {
  display: grid;
  place-items: center;
  width: 2.4rem;
  height: 2.4rem;
  padding: 0;
  border: 2px solid light-dark(#2b3a48, #d5dee6);
  border-radius: 50%;
  background: light-dark(white, #1b2129);
  font-size: 1.1rem;
  font-weight: 700;
  transition: scale 0.12s, background 0.12s;
}

button.letter { box-shadow: 0 2px 6px #0003; cursor: pointer; }
button.letter:hover { scale: 1.12; }
.letter[aria-pressed="true"], .letter.picked { border-color: #8a5d00; background: #f7d37c; color: #2b2000; }

.place { position: absolute; bottom: 100%; left: 50%; translate: -50% -0.15rem; font-size: 0.85rem; font-weight: 700; }

.lineup { display: flex; align-items: center; gap: 0.75rem; }
.lineup > span { font-size: 0.85rem; font-weight: 600; }
.lineup :global(ul) { flex-wrap: nowrap; }
.lineup .letter { width: 2rem; height: 2rem; font-size: 1rem; }

@media (max-width: 44rem) {
  .lineup { display: grid; grid-template-columns: 1fr 1fr; gap: 0.25rem; }
  .lineup > span:last-child { grid-area: 1 / 2; text-align: right; }
  .lineup :global(ul) { grid-column: 1 / -1; gap: 0.25rem; }
  .lineup :global(li) { flex: 1; min-width: 0; gap: 0; padding-inline: 0.15rem; }
}

.estimate { display: flex; align-items: center; gap: 1rem; }
.slider { flex: 1; min-width: 0; accent-color: #c98a05; }
.estimate .input { flex: none; width: auto; }
.estimate .input:has(:invalid) { border-color: var(--destructive); }

/* A field is measured in its own digits, since a touch screen gives it larger text and padding. */
.estimate .input input { flex: none; box-sizing: content-box; width: 5.5ch; font-weight: 650; text-align: right; }

.ends { display: grid; grid-template-columns: auto minmax(0, 1fr); align-items: center; gap: 0.5rem 0.75rem; }
.ends > span { font-size: 0.85rem; font-weight: 600; }

@media (max-width: 44rem) {
  .ends .estimate { gap: 0.5rem; }
}
