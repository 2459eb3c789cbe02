.map {
  --hatching: repeating-linear-gradient(135deg, light-dark(#fff, #0a0d18) 0 5px, light-dark(#d5d9ea, #1a2034) 5px 6px);
  --soft-glow: color-mix(in srgb, var(--glow) 70%, transparent);
  --family: light-dark(#b0179f, #ff7bef);
  display: flex;
  flex-direction: column;
}

.frame {
  user-select: none;
  display: grid;
  flex: 1;
  grid-template:
    "name-up ticks-up plot" minmax(clamp(280px, min(35vh, 75vw), 480px), 1fr)
    ". . ticks-across" 18px
    ". . name-across" auto
    / auto 46px minmax(0, 1fr);
}

.axis-name { color: var(--muted-foreground); font-size: 0.78rem; text-align: center; }
.axis-name.up { grid-area: name-up; line-height: 1; writing-mode: vertical-rl; rotate: 180deg; }
.axis-name.across { grid-area: name-across; }
.energies { grid-area: ticks-up; }
.momenta { grid-area: ticks-across; }

.plot {
  position: relative;
  grid-area: plot;
  container-type: inline-size;
  overflow: hidden;
  border-radius: 4px;
  background: var(--hatching);
}

svg { position: absolute; width: 100%; height: 100%; cursor: crosshair; touch-action: none; }
path { pointer-events: none; }
.brush { fill: transparent; stroke: var(--ink); vector-effect: non-scaling-stroke; cursor: grab; }

.patch {
  fill: color-mix(in oklab, var(--tone) calc(27% + var(--shade) * 6%), var(--background));
  shape-rendering: crispEdges;
}

.left-out .patch {
  fill: color-mix(in oklab, var(--tone) calc(9% + var(--shade) * 1.3%), var(--background));
}

.threshold, .casing, .family, .dots.flower { fill: none; vector-effect: non-scaling-stroke; }
.threshold { stroke: color-mix(in srgb, var(--ink) 30%, transparent); }
.casing { stroke: var(--soft-glow); stroke-width: 4; }
.family { stroke: var(--family); stroke-width: 1.5; }
.dots { stroke: var(--tone); }
.dots.flower { stroke-width: 3.2; stroke-linecap: round; }

/* A borderline cell is only tinted, so that its class still shows. */
.dots.borderline { stroke-linecap: square; opacity: 0.5; shape-rendering: crispEdges; }

.class-name {
  position: absolute;
  translate: -50% -50%;
  color: color-mix(in srgb, var(--ink) 88%, transparent);
  font: italic clamp(0.8rem, 3.7cqw, 1.15rem) var(--font-heading);
  text-shadow: 0 0 3px var(--glow), 0 0 8px var(--soft-glow);
  white-space: nowrap;
  pointer-events: none;
}

.chosen {
  position: absolute;
  width: 15px;
  height: 15px;
  translate: -50% -50%;
  border: 2px solid var(--ink);
  border-radius: 50%;
  box-shadow: 0 0 0 1.5px var(--soft-glow), inset 0 0 0 1px var(--soft-glow);
  pointer-events: none;
}

.preview {
  position: absolute;
  inset: auto 6px 6px auto;
  width: 122px;
  border: 1px solid var(--border);
  border-radius: 11px;
  pointer-events: none;
}

.preview.aside { inset: 6px auto auto 6px; }

.legend {
  display: flex;
  flex-wrap: wrap;
  justify-content: center;
  gap: 2px 14px;
  margin: 6px 0 0;
  padding: 0;
  color: var(--muted-foreground);
  font-size: 0.75rem;
}

.legend li { display: flex; align-items: center; gap: 5px; margin: 0; }
.legend i { width: 6px; height: 6px; background: var(--tone); }
.legend .flower { border-radius: 50%; }
.legend .borderline { background: linear-gradient(90deg, light-dark(#8f6268, #e0a9a8) 50%, light-dark(#6070a8, #adbbee) 0); }
.legend .borderline, .legend .shades, .legend .hatched { width: 22px; height: 10px; border-radius: 2px; }
.legend .shades { background: linear-gradient(90deg, light-dark(#dce4ff, #222c52), var(--orbiting)); }
.legend .hatched { background: var(--hatching); outline: 1px solid var(--border); }
.legend .family { width: 22px; height: 2px; background: var(--family); }

/* The family's line is there even when it's empty, so that choosing a particle doesn't move the map. */
.legend .own-line { justify-content: center; width: 100%; min-height: 1lh; }
