.shelf + .shelf { margin-top: 16px; }
.more { display: block; margin: 10px auto 8px; }

header { display: flex; flex-wrap: wrap; align-items: baseline; gap: 0 10px; margin-bottom: 6px; }
h3 { margin: 0; font: 600 0.85rem var(--font-sans); }
header p { margin: 0; color: var(--muted-foreground); font-size: 0.78rem; }

.tiles { display: grid; grid-template-columns: repeat(6, minmax(0, 1fr)); gap: 8px; }
@container (max-width: 780px) { .tiles { grid-template-columns: repeat(4, minmax(0, 1fr)); } }
@container (max-width: 520px) { .tiles { grid-template-columns: repeat(3, minmax(0, 1fr)); } }

.tile {
  position: relative;
  display: flex;
  flex-direction: column;
  align-items: center;
  gap: 0;
  padding: 8px 2px 6px;
  border: 1px solid transparent;
  border-radius: 10px;
  background: radial-gradient(at 50% 40%, color-mix(in srgb, var(--tone) 11%, transparent), transparent 70%)
    var(--background);
  text-align: center;
}

.tile:hover { border-color: color-mix(in srgb, var(--tone) 45%, transparent); }
.tile[aria-pressed="true"] { border-color: var(--tone); }

svg { width: 86%; height: auto; margin-bottom: 2px; }
path, circle { vector-effect: non-scaling-stroke; }
path { fill: none; stroke: var(--tone); stroke-width: 1.2; stroke-linejoin: round; }
circle { fill: black; stroke: #6a7396; }

b { font-size: 0.78rem; font-weight: 500; }
small { color: var(--muted-foreground); font-size: 0.68rem; }

.edge {
  position: absolute;
  top: 4px;
  left: 4px;
  padding: 0 5px;
  border-radius: 3px;
  background: rgb(244 246 255 / 85%);
  color: var(--background);
  font-size: 0.62rem;
  font-weight: 600;
}
