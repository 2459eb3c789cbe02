figure {
  display: grid;
  grid-template: "up chart" clamp(90px, 12vh, 170px) ". across" 15px / 36px minmax(0, 1fr);
  gap: 0;
  margin: 0;
}

.energies { grid-area: up; }
.radii { grid-area: across; }

svg { grid-area: chart; width: 100%; height: 100%; border-radius: 6px; background: var(--background); }

figcaption {
  grid-area: chart;
  place-self: end;
  margin: 0 6px 1px;
  color: var(--muted-foreground);
  font-size: 0.68rem;
}

path { fill: none; stroke-linecap: round; vector-effect: non-scaling-stroke; }
.hill { fill: light-dark(#e4e7f4, #1c2340); stroke: #8f9abf; stroke-width: 1.3; }
.energy { stroke: var(--tone); stroke-dasharray: 1 4; opacity: 0.7; }
.visited { stroke: var(--tone); stroke-width: 2; }
.turns { stroke: var(--tone); stroke-width: 7; }
.particle { stroke: var(--ink); stroke-width: 8; }
