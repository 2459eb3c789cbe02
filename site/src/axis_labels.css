.ticks {
  position: relative;
  color: var(--muted-foreground);
  font-size: 0.7rem;
  font-variant-numeric: tabular-nums;
}

.ticks span { position: absolute; line-height: 1; }
.ticks.across span { top: var(--label-gap, 4px); translate: -50% 0; }
.ticks.up span { right: 5px; translate: 0 50%; }
