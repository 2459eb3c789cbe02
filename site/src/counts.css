.counts {
  display: flex;
  flex-wrap: wrap;
  align-items: center;
  gap: 6px 14px;
}

/* Each count has room for all of the map's particles, so a brush can't make this row wrap anew.
   `--digits` is how many digits that number has. */
.total {
  /* "of", "particles" and their spaces take about 9.7ch, and two commas 1.2ch. The rest is to spare,
     since fonts differ. */
  --words: 12.7ch;

  /* Each digit comes twice: 1ch in the map's count, and about 1.3ch in the selection's larger one. */
  --digit-pair: 2.3ch;

  width: calc(var(--words) + var(--digits) * var(--digit-pair));
  margin: 0;
  color: var(--muted-foreground);
  white-space: nowrap;
}

.total b { color: var(--foreground); font-size: 1.3rem; }
b { font-variant-numeric: tabular-nums; }

.switches { display: flex; flex-wrap: wrap; gap: 6px; }

label {
  display: flex;
  align-items: center;
  gap: 6px;
  padding: 4px 10px 4px 8px;
  border: 1px solid var(--border);
  border-radius: 99px;
  font-size: 0.85rem;
  font-weight: 400;
  cursor: pointer;
}

label:has(:checked) {
  border-color: color-mix(in srgb, var(--tone) 45%, transparent);
  background: color-mix(in srgb, var(--tone) 12%, transparent);
}

/* The half is for a comma. */
label b { width: calc(0.5ch + var(--digits) * 1ch); color: var(--tone); text-align: right; }
input { --primary: var(--tone); margin: 0; accent-color: var(--tone); }
button { margin-left: auto; }

@media (max-width: 760px) {
  .switches { display: grid; order: 1; width: 100%; grid-auto-columns: 1fr; grid-auto-flow: column; }
  label { flex-wrap: wrap; gap: 0 6px; padding-inline: 7px; border-radius: 10px; font-size: 0.8rem; }
  label b { margin-left: auto; }
  .classes label b { width: 100%; font-size: 1rem; }
}
