.story-card {
  position: absolute;
  top: 39%;
  left: 50%;
  translate: -50% -50%;
  display: grid;
  justify-items: center;
  gap: 9px;
  width: min(480px, 80%);
  padding: 18px 24px;
  border: 1px solid #f2c67355;
  border-radius: var(--radius);
  background: #0d171ce6;
  box-shadow: 0 10px 40px #0007;
  text-align: center;
}

h2 { font-size: 1.6rem; font-style: italic; font-weight: 400; color: var(--gold); }
.story-card :global(.stars) { font-size: 1.5rem; }
.paused { position: absolute; top: 10px; left: 10px; background: #0d171ce6; }
.score { font: 1.3rem var(--font-heading); }

/* A small picture has no room for a card, which goes below it instead. */
@container (max-width: 620px) {
  .story-card { position: static; translate: none; width: auto; margin-top: 8px; padding: 14px; box-shadow: none; }
}
