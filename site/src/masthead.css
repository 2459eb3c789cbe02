.masthead {
  display: grid;
  grid-template: "title controls" "note controls" / minmax(0, 1fr) auto;
  align-items: center;
  gap: 0 16px;
  margin-bottom: 10px;
}

h1 { grid-area: title; margin: 0; font-size: 1.75rem; font-weight: 500; letter-spacing: 0; }
.note, .room { grid-area: note; align-self: start; margin: 0; color: var(--muted-foreground); font-size: 0.87rem; }
.room { visibility: hidden; }

.controls { display: flex; flex-wrap: wrap; grid-area: controls; align-items: center; gap: 8px 18px; }
.tools { display: flex; align-items: center; gap: 4px; }

@media (max-width: 1260px) {
  .masthead { grid-template: "title controls" "note note" / minmax(0, 1fr) auto; }
}

@media (max-width: 1000px) {
  .masthead { grid-template: "title" "note" "controls" / minmax(0, 1fr); }
}

@media (max-width: 680px) {
  h1 { font-size: 1.5rem; }
}
