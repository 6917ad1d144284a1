.almanac { display: grid; grid-template-columns: minmax(0, 1fr); gap: 4px; }
ul, ol { margin: 0; padding: 0; list-style: none; }
li { margin: 0; }

.today { display: flex; flex-wrap: wrap; align-items: end; justify-content: space-between; gap: 6px 24px; padding-bottom: 6px; }
.today > :global(.gauges) { flex: 1 1 320px; }
.census { display: flex; flex-wrap: wrap; gap: 0 14px; color: var(--kin); }
.census li { color: var(--kin); }
.census b { display: inline-block; min-width: 1.6em; font: 1.25rem var(--font-heading); text-align: end; }

.summers { display: grid; grid-template-columns: repeat(6, minmax(0, 1fr)); color: var(--muted-foreground); }
.summers li { display: flex; flex-wrap: wrap; align-content: start; align-items: center; gap: 0 6px; padding: 2px 6px; border-inline-start: 1px solid var(--border); }
.summers [aria-current=true] { border-color: var(--gold); color: var(--foreground); background: var(--muted); }
.year { font: 1.05rem var(--font-heading); }
.threats { display: flex; flex-basis: 100%; align-items: center; gap: 4px; }
.forecast { text-transform: capitalize; }

canvas { width: 100%; height: 62px; border-bottom: 1px solid var(--border); }
footer { display: flex; flex-wrap: wrap; justify-content: space-between; gap: 0 16px; }
.readiness { color: var(--foreground); }

@media (max-width: 620px) {
  .summers li { padding: 2px; font-size: 0.8rem; }
  .threats { flex-basis: auto; gap: 1px; }
  .threats :global(svg) { width: min(14px, 3.1vw); height: min(14px, 3.1vw); }
  .threats :global(.threat-icon) + .forecast { position: absolute; opacity: 0; }
  .summers li { flex-direction: column; align-items: start; }
  .summers :global(.stars) { order: 1; }
  .census { gap: 0 10px; font-size: 0.9rem; }
  .census b { min-width: 0; }
}
