.scene {
  position: relative;
  aspect-ratio: 960 / 660;
  border-radius: var(--radius);
  overflow: hidden;
}

canvas { position: absolute; inset: 0; width: 100%; height: 100%; }

/* These insets are the basin's, from art/layout.stet. */
.spots { position: absolute; inset-inline: calc(100% * 64 / 960); bottom: calc(100% * 16 / 660); display: flex; }
.spots button { position: relative; flex: 1; min-width: 0; height: 100%; padding: 0; background: none; cursor: pointer; }
.spots.spent button { cursor: not-allowed; }

.spots button::before, .corer {
  content: "";
  position: absolute;
  inset: 0 18%;
  border: 2px solid #f4fbff;
  border-top: 6px solid var(--gold);
  border-radius: 3px;
  background: linear-gradient(90deg, #fff5, #fff1 40%, #fff3);
  opacity: 0;
  pointer-events: none;
}

.spots:not(.spent) button:is(:hover, :focus-visible)::before { opacity: 0.9; }

@media (prefers-reduced-motion: no-preference) {
  .corer { animation: core 1.1s ease-in-out; }
}

@keyframes core {
  0%, 25% { opacity: 1; translate: 0 0; background-color: #6b4f36; }
  100% { opacity: 0; translate: 0 -160%; background-color: #6b4f36; }
}
