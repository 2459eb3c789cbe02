.inspector { display: flex; flex-direction: column; gap: 8px; }
.inspector > header { margin: 0; }

.tag {
  padding: 1px 8px;
  border-radius: 99px;
  background: color-mix(in srgb, var(--tone) 18%, transparent);
  color: var(--tone);
  font-size: 0.75rem;
  font-weight: 600;
}

.figures { display: grid; grid-template-columns: minmax(0, 1fr); gap: 6px; }
.reason, .problem { margin: 0; font-size: 0.82rem; line-height: 1.35; }

dl { display: block; margin: 0; font-size: 0.8rem; }
dl div { display: flex; justify-content: space-between; padding: 1px 0; border-top: 1px solid var(--border); }
dt { color: var(--muted-foreground); font: inherit; }
dd { margin: 0; font-variant-numeric: tabular-nums; }

.fields { display: grid; grid-template-columns: 1fr 1fr; gap: 12px; }
label { display: flex; align-items: center; gap: 6px; font-size: 0.8rem; white-space: nowrap; }
input { width: 100%; min-width: 0; min-height: 28px; padding-block: 2px; }

/* On a tablet the panel is as wide as the page, so the words go beside the pictures. */
@media (min-width: 700px) and (max-width: 1140px) {
  .inspector {
    display: grid;
    grid-template-columns: minmax(0, 400px) minmax(0, 1fr);
    grid-template-rows: auto auto auto auto 1fr;
    gap: 10px 20px;
  }

  .inspector > header { grid-column: 1 / -1; }
  .figures { grid-row: 2 / 6; }
}
