.help { width: min(640px, 94vw); max-width: none; }
h2 { font-size: 1.6rem; font-style: italic; font-weight: 400; color: var(--gold); outline: none; }
dl { display: grid; grid-template-columns: auto 1fr; gap: 10px 16px; margin-block: 14px; }
dt { font: 1.1rem var(--font-heading); color: var(--gold); white-space: nowrap; }
footer { display: flex; flex-wrap: wrap; justify-content: space-between; gap: 8px; }
