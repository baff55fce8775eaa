dialog.help { width: 40rem; }
h2:focus { outline: none; }
h3 { margin-bottom: 0; font-size: 1rem; }
h3 + p { margin-top: 0.25rem; }
dl { display: grid; grid-template-columns: auto 1fr; gap: 0.5rem 1rem; }
dt { color: var(--effect); font-size: inherit; font-weight: 700; }
dd { margin: 0; }
