.page { max-width: 1800px; margin: 0 auto; padding: 12px 18px 32px; }

main { display: grid; grid-template-columns: minmax(0, 1fr) clamp(330px, 27vw, 460px); gap: 12px; }
.summary { grid-column: 1 / -1; }
.histograms { display: flex; flex-direction: column; gap: 4px; }
.charts { display: grid; grid-template-columns: minmax(0, 1.75fr) minmax(280px, 1fr); gap: 12px; }
.paths { grid-column: 1; }

/* With a window's height below the charts, a small selection can't make the page so short that it
   has to scroll back, and move the chart that's held. */
@media screen {
  .paths { min-height: 100vh; }
}

.side {
  position: sticky;
  top: 8px;
  grid-area: 2 / 2 / 4;
  align-self: start;
  max-height: calc(100dvh - 16px);
  overflow-y: auto;
}

@media (max-width: 1140px) {
  main { grid-template-columns: minmax(0, 1fr); }
  .side { position: static; grid-area: auto; max-height: none; }
}

@media (max-width: 760px) {
  .page { padding-inline: 10px; }
  .charts { grid-template-columns: minmax(0, 1fr); }
}
