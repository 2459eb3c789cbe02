figure { position: relative; margin: 0; }
.portrait { border-radius: 10px; background: var(--background); }
svg { display: block; width: 100%; height: auto; stroke-width: var(--pixel); }

.hole { fill: black; stroke: #c3ccf5; }
.turn { fill: none; stroke: #69739a; stroke-dasharray: calc(var(--pixel) * 3); }

/* A close-up's rim is a soft, unbroken band, so that it isn't taken for a turning point. */
.rim { fill: none; stroke: #69739a; stroke-opacity: 0.3; stroke-width: calc(var(--pixel) * 6); }

figcaption {
  position: absolute;
  inset: 5px auto auto 7px;
  margin: 0;
  color: var(--muted-foreground);
  font-size: 0.68rem;
  line-height: 1.2;
  pointer-events: none;
}

figcaption b { display: block; font-weight: 600; }
.outside { width: min-content; }

.start { fill: var(--background); stroke: var(--ink); }

.particle {
  fill: var(--ink);
  stroke: color-mix(in srgb, var(--ink) 25%, transparent);
  stroke-width: calc(var(--pixel) * 7);
}

/* The zoom buttons go down the side, where they're clear of the path. */
.portrait :global(div:has(> button)) { flex-direction: column; }
.portrait :global(button) { width: 24px; min-width: 0; height: 24px; min-height: 0; padding: 4px; }

.track {
  fill: none;
  stroke: var(--tone);
  stroke-width: calc(var(--pixel) * 1.5);
  stroke-linejoin: round;
}
