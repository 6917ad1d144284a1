.rename { min-height: 24px; color: var(--muted-foreground); font-size: 0.9rem; text-decoration: underline; }

.renaming { width: min(400px, 94vw); }
form { gap: 8px; }
h2 { font-size: 1.25rem; color: var(--gold); }
