.launcher { display: flex; flex-wrap: wrap; align-items: center; gap: 6px 10px; }
label { display: flex; align-items: center; gap: 6px; font-size: 0.85rem; font-weight: 400; }
label span { min-width: 7.2em; white-space: nowrap; }
input { width: 90px; }
