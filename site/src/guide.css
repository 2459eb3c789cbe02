.guide { width: 44rem; max-width: calc(100vw - 24px); font-size: 0.9rem; }
h2 { outline: none; font: 1.5rem var(--font-heading); }
p { color: inherit; }
h3 { font-size: 1rem; }
.formula { font: italic 1.15rem var(--font-heading); text-align: center; }
dl { display: grid; grid-template-columns: auto 1fr; gap: 6px 14px; }
dt { color: var(--tone); font: inherit; font-weight: 600; }
dd { margin: 0; }
ul { padding-left: 1.2em; list-style: disc; }
footer { display: flex; justify-content: end; }
