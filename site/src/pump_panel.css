h2 { display: flex; justify-content: space-between; align-items: baseline; }
h2 span { color: var(--muted-foreground); font: 400 0.85rem var(--font-sans); }

.segmented, .buttons { display: flex; width: 100%; }
.segmented button { flex: 1; }
.segmented button[aria-pressed="true"] { background: #f3e9d6; color: #2a1d18; }

.buttons { gap: 0.5rem; }
.buttons button { min-height: 2.75rem; }
.buttons button:first-child { flex: 1; }
