.shelf + .shelf { margin-top: 16px; }

header { display: flex; flex-wrap: wrap; align-items: baseline; gap: 0 10px; margin-bottom: 6px; }
h3 { margin: 0; font: 600 0.85rem var(--font-sans); }
header p { margin: 0; color: var(--muted-foreground); font-size: 0.78rem; }

.tiles { display: grid; grid-template-columns: repeat(6, minmax(0, 1fr)); gap: 8px; }
@container (max-width: 780px) { .tiles { grid-template-columns: repeat(4, minmax(0, 1fr)); } }
@container (max-width: 520px) { .tiles { grid-template-columns: repeat(3, minmax(0, 1fr)); } }

.tile { display: block; padding: 0; border: 1px solid transparent; border-radius: 11px; }
.tile:hover { border-color: #4a5480; }
.tile[aria-pressed="true"] { border-color: var(--foreground); }
