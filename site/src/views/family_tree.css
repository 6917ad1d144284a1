.family-tree { container-type: inline-size; --twig: 16px; }
.branch { position: relative; display: flex; align-items: center; }
.parents { display: grid; margin-inline-start: calc(2 * var(--twig)); }
.parents > .branch { padding-block: 2px; }

/* Each generation takes a third of the width. */
.relative { position: relative; display: flex; flex: none; flex-wrap: wrap; align-items: baseline; gap: 0 6px; width: calc((100cqw - 4 * var(--twig)) / 3); padding: 3px 8px; border: 1px solid var(--input); border-radius: 6px; background: var(--muted); }
.name { overflow: hidden; font: 1.05rem var(--font-heading); text-overflow: ellipsis; white-space: pre; }
.scores { display: flex; gap: 6px; margin-inline-start: auto; align-self: center; font-size: 0.85rem; }
.scores > span { position: relative; display: flex; align-items: center; gap: 1px; }

/* A stem leaves each daughter, and forks to her mother above and her father below. */
.relative:not(:last-child)::after, .parents > .branch::before { content: ""; position: absolute; width: var(--twig); border: 0 solid var(--input); }
.relative:not(:last-child)::after { top: 50%; left: 100%; border-top-width: 1px; }
.parents > .branch::before { right: 100%; height: 50%; border-left-width: 1px; }
.parents > .branch:first-child::before { top: 50%; border-top-width: 1px; }
.parents > .branch:last-child::before { bottom: 50%; border-bottom-width: 1px; }
.parents { grid-auto-rows: 1fr; }

@media (max-width: 620px) {
  .family-tree { --twig: 4px; }
  .relative { gap: 0 4px; padding: 2px 3px; }
  .name { font-size: 0.95rem; }
  .scores { flex-basis: 100%; justify-content: space-between; gap: 0; font-size: 0.75rem; }
  .scores > span { gap: 0; }
  .scores :global(svg) { width: 10px; height: 10px; }
}
