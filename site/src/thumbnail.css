.thumbnail {
  height: 100%;
  display: flex;
  flex-direction: column;
  align-items: center;
  gap: 0;
  padding: 8px 2px 6px;
  border-radius: 10px;
  background: radial-gradient(at 50% 40%, color-mix(in srgb, var(--tone) 11%, transparent), transparent 70%)
    var(--background);
  text-align: center;
}

svg { width: 86%; height: auto; margin-bottom: 2px; }
path, circle { vector-effect: non-scaling-stroke; }
path { fill: none; stroke: var(--tone); stroke-width: 1.2; stroke-linejoin: round; }
circle { fill: black; stroke: #6a7396; }

b { font-size: 0.78rem; font-weight: 500; }
small { color: var(--muted-foreground); font-size: 0.68rem; }

/* This comes last, so that the titles in a row stay level. */
.outside { order: 1; font-size: 0.68rem; font-style: italic; }

.edge {
  margin-top: 2px;
  padding: 0 5px;
  border-radius: 3px;
  background: light-dark(#d5d9ea, rgb(244 246 255 / 85%));
  color: light-dark(var(--borderline), var(--background));
  font-size: 0.62rem;
  font-weight: 600;
}
