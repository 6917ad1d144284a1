.shelf { display: grid; grid-template-columns: repeat(5, minmax(0, 1fr)); gap: 2px; }
.shelf :global([role=tab]) { display: grid; grid-template-columns: minmax(0, 1fr); justify-content: stretch; justify-items: center; gap: 1px; height: auto; padding: 5px 0; border-radius: 8px 8px 0 0; }
.shelf :global([aria-selected=true]) { background: var(--secondary); }
.jar { width: 64px; max-width: 90%; aspect-ratio: 80 / 95; }
.jar-label { display: flex; align-items: baseline; gap: 0.25em; max-width: 96%; font-size: 0.92rem; }

/* A long name is cut short, to leave room for her count. */
.name { max-width: 100%; overflow: hidden; text-overflow: ellipsis; white-space: pre; }
.jar-label small { color: var(--gold); }
.jar-scores { display: flex; gap: 4px; height: 1.2em; font-size: 0.88rem; line-height: 1; }
.jar-scores > span { position: relative; display: flex; align-items: center; gap: 1px; color: var(--threat); }
.jar-scores :global(svg) { width: 12px; height: 12px; }

/* It keeps its height when a jar is empty, so that the buttons below never jump. */
.study { min-height: 384px; display: grid; grid-template-columns: minmax(110px, 39%) minmax(0, 1fr); gap: 9px 14px; align-items: center; padding: 10px 0 0; }
.lens { width: 100%; max-width: 200px; aspect-ratio: 1; justify-self: center; border-radius: 50%; box-shadow: 0 0 0 2px #8f7440; }
.study:has(.vacant) { grid-template-columns: minmax(0, 1fr); }
.study:has(.vacant) .lens { max-width: 180px; }
.vacant { display: grid; gap: 4px; padding-inline: 16px; text-align: center; }
.vacant h3 { font-size: 1.25rem; font-weight: 400; }

@media (max-width: 440px) {
  .study { grid-template-columns: minmax(0, 27%) minmax(0, 1fr); column-gap: 10px; }
  .jar-label { flex-direction: column; align-items: center; gap: 0; min-height: 2.4em; font-size: 0.78rem; line-height: 1.2; }
  .jar-scores { gap: 1px; font-size: 0.78rem; }
  .jar-scores > span { gap: 0; }
  .jar-scores :global(svg) { width: 10px; height: 10px; }
}
