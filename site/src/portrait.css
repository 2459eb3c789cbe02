.portrait { border-radius: 10px; background: var(--background); }
svg { display: block; width: 100%; height: auto; stroke-width: var(--pixel); }

.hole { fill: black; stroke: #c3ccf5; }
.turn { fill: none; stroke: #69739a; stroke-dasharray: calc(var(--pixel) * 3); }
.start { fill: var(--background); stroke: white; }

.track {
  fill: none;
  stroke: var(--tone);
  stroke-width: calc(var(--pixel) * 1.5);
  stroke-linejoin: round;
}
