.threat-icon { display: inline-flex; color: var(--threat); }

.score { position: relative; display: inline-grid; flex: none; place-content: center; width: 1.4em; height: 1.4em; border-radius: 50%; line-height: 1; }
.score.tested { background: var(--threat); color: var(--background); }
.score.worked-out { border: 1px dashed var(--threat); color: var(--threat); }
.score.muted::before { content: "?" / ""; }

.stars, .stars span { display: inline-flex; color: var(--input); }
.stars .won { color: var(--gold); }
.won :global(svg) { fill: currentColor; }

.gauges { display: grid; grid-template-columns: 1fr 1fr minmax(0, 9.2em); align-items: end; gap: 12px; --tone: #8fd0c0; }
.gauge { display: grid; gap: 2px; white-space: nowrap; font-variant-numeric: tabular-nums; }
.bad { --tone: var(--gold); }
.track { position: relative; height: 5px; border-radius: 3px; background: var(--accent); }
.level { display: block; height: 100%; border-radius: 3px; background: var(--tone); transition: width 0.3s; }
.mark { position: absolute; top: -2px; width: 2px; height: 9px; background: var(--foreground); }
.brood { color: var(--tone); text-align: end; line-height: 1.1; }
