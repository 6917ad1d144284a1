.scene {
  position: relative;
  aspect-ratio: 960 / 660;
  border-radius: var(--radius);
  overflow: hidden;
  container-type: inline-size;
}

canvas { position: absolute; inset: 0; width: 100%; height: 100%; }
