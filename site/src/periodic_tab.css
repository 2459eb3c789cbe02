.unreachable { border: 1px dashed var(--border); border-radius: 11px; }

/* The reason takes the place of the picture. */
.why {
  display: grid;
  place-items: center;
  width: 86%;
  aspect-ratio: 1;
  margin-bottom: 2px;
  color: var(--muted-foreground);
  font-size: 0.7rem;
  line-height: 1.25;
}

ul { columns: 18rem; column-gap: 2rem; margin: 0; padding: 0; font-size: 0.78rem; list-style: none; }
li { display: flex; justify-content: space-between; gap: 8px; margin: 0; padding: 2px 0; border-top: 1px solid var(--border); break-inside: avoid; }
