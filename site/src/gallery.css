.shelf + .shelf { margin-top: 16px; }
.more { display: block; margin: 10px auto 8px; }

header { display: flex; flex-wrap: wrap; align-items: baseline; gap: 0 10px; margin-bottom: 6px; }
h3 { margin: 0; font: 600 0.85rem var(--font-sans); }
header p { margin: 0; color: var(--muted-foreground); font-size: 0.78rem; }
