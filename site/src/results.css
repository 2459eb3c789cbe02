.results { container-type: inline-size; min-height: 320px; }
.results > header { gap: 6px 18px; }
label { display: flex; align-items: center; gap: 6px; font-size: 0.8rem; font-weight: 400; }
.lenses { display: flex; flex-wrap: wrap; gap: 6px 18px; }
.tolerance { min-width: 11.2em; white-space: nowrap; }
input[type="range"] { width: 80px; }
.tabs { margin: 0 auto 0 0; }
.shown { margin: 0; padding: 4px 0 0; }
