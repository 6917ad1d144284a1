/* The entries scroll, so that the tree stays in view under them. */
.stud-book { display: flex; flex-direction: column; gap: 10px; width: min(820px, 96vw); max-width: none; max-height: 94dvh; margin-top: 3dvh; }
.stud-book > * { flex: none; margin: 0; }
.stud-book > .entries { flex: 0 1 auto; min-height: 130px; max-height: 70vh; border-bottom: 1px solid var(--input); }
header { display: flex; flex-wrap: wrap; align-items: center; justify-content: space-between; gap: 4px 8px; }
h2 { font-size: 1.6rem; font-style: italic; font-weight: 400; color: var(--gold); outline: none; }

.entries .row-link { color: var(--gold); text-decoration: underline; }
.line { display: flex; flex-wrap: wrap; align-items: baseline; gap: 0 8px; }
.entries .row-link, .origin { max-width: 100%; white-space: pre-wrap; overflow-wrap: anywhere; text-align: start; }
.gene { display: inline-flex; align-items: center; gap: 8px; font-variant-numeric: tabular-nums; }

@media (max-width: 620px) {
  .stud-book { padding: 10px; }
  h2 { font-size: 1.25rem; }
  .key { font-size: 0.85rem; }
}
