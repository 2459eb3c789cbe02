.transport { display: flex; align-items: center; gap: 6px; }
input { flex: 1; min-width: 0; min-height: 0; accent-color: var(--tone); }

.clock {
  min-width: 10.5em;
  color: var(--muted-foreground);
  font-size: 0.75rem;
  font-variant-numeric: tabular-nums;
  text-align: right;
}
