.histogram { --thumb-width: 10px; display: flex; flex: 1; flex-direction: column; }

header { display: flex; align-items: center; gap: 4px; min-height: 20px; font-size: 0.75rem; white-space: nowrap; }

/* A title that wrapped to make room for a brush's range would move the charts. */
h3 {
  margin: 0 auto 0 0;
  overflow: hidden;
  font: 600 0.8rem var(--font-sans);
  text-overflow: ellipsis;
  white-space: nowrap;
}

.range { font-variant-numeric: tabular-nums; text-align: right; }
.clear { display: flex; flex: none; width: auto; padding: 3px; border-radius: 4px; color: var(--muted-foreground); }
.clear:hover { color: var(--foreground); }

/* The thumbs' inner edges point at their values, so the chart is set in by a thumb on each side. */
.chart, .values { margin-inline: var(--thumb-width); }
.chart { position: relative; flex: 1; min-height: 40px; }
.chart p { margin: 12px 0 0; font-size: 0.75rem; text-align: center; }
.values { --label-gap: 1px; height: 13px; }

svg {
  position: absolute;
  width: 100%;
  height: 100%;
  shape-rendering: crispEdges;
  cursor: crosshair;
  touch-action: pan-y;
}

path { pointer-events: none; }
.left-out { fill: var(--border); }
.bars { fill: color-mix(in oklab, var(--tone) 82%, var(--background)); }
.chosen { stroke: var(--ink); vector-effect: non-scaling-stroke; }
.brush { fill: color-mix(in srgb, var(--ink) 9%, transparent); cursor: grab; }

.slider { --thumb-width: 10px; --primary: #8f9abf; --input: var(--border); height: 14px; min-height: 0; }
.slider :global(input) { height: 14px; min-height: 0; }
.slider :global(input::-webkit-slider-thumb) { width: 10px; height: 10px; }
.slider :global(input::-moz-range-thumb) { width: 10px; height: 10px; }

@media (max-width: 760px) {
  .chart { min-height: 56px; }
}
