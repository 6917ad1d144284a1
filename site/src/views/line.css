.portrait { display: grid; gap: 4px; }
header { margin-bottom: 2px; }
.title { display: flex; flex-wrap: wrap; align-items: baseline; gap: 0 8px; }
h3 { font: 1.45rem var(--font-heading); }
.kin { font: 0.85rem var(--font-sans); color: var(--kin); }
.source { margin: 0; font-size: 0.9rem; }

.tolerance { display: flex; align-items: center; gap: 8px; min-height: 28px; }
.threat { display: flex; flex: 0 0 54px; align-items: center; gap: 5px; }
.tolerance button { flex: 1; }
.pips { display: flex; flex: 1; gap: 2px; }
.pips i { flex: 1; height: 10px; border-radius: 2px; background: var(--accent); }
.pips .lit { background: var(--threat); }

.care { display: grid; grid-template-columns: minmax(0, 1fr); grid-column: 1 / -1; gap: 8px; }
.breeding { display: grid; grid-template-columns: auto minmax(0, 1fr) 7.4em; align-items: center; gap: 10px; }
.breeding select { width: 100%; height: auto; white-space: normal; overflow-wrap: anywhere; }
.chances { display: grid; gap: 4px; font-size: 0.92rem; }
.chances label { display: flex; flex-wrap: wrap; align-items: center; gap: 2px 8px; font-weight: 400; }
.chances select { flex: 1 1 14em; width: auto; min-width: 0; }
.chances ul { display: flex; flex-wrap: wrap; align-content: start; gap: 3px 4px; min-height: 3.2em; margin: 0; padding: 0; list-style: none; }
.chances li { margin: 0; padding: 0 7px; border: 1px solid transparent; border-radius: var(--radius); background: var(--secondary); line-height: 1.3; }
.chances [aria-current=true] { border-color: var(--gold); }
.chances b { color: var(--gold); font-weight: 500; white-space: nowrap; }
.parting { display: flex; align-items: center; gap: 8px; min-height: 34px; }
.parting button { flex: none; }
.why-not { line-height: 1.15; }

@media (max-width: 440px) {
  .tolerance { gap: 4px; }
  .breeding { grid-template-columns: auto minmax(0, 1fr); gap: 6px 10px; }
  .breeding button { grid-column: 2; }
}
