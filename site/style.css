@import "stet/look";

@palette { color: #7c9bff }

:root {
  --font-size: 15px;
  --font-heading: "Iowan Old Style", "Palatino Linotype", Palatino, Georgia, "Liberation Serif", serif;
  --radius: 8px;

  /* The page is always dark on a screen. The light colors are for paper. */
  --background: light-dark(#fff, #070912);
  --card: light-dark(#fff, #0e1220);
  --popover: light-dark(#fff, #141a2e);
  --secondary: light-dark(#eef0f8, #1f2640);
  --muted: light-dark(#f4f5fb, #1a2036);
  --accent: light-dark(#eef0f8, #232a42);
  --border: light-dark(#d5d9ea, #232a42);

  /* For what's drawn over a chart, and the glow that sets it off. */
  --ink: light-dark(black, white);
  --glow: light-dark(white, black);

  --orbiting: #7c9bff;
  --escaping: #3fd8bd;
  --falling: #f2705b;
  --flower: #ffd166;
  --borderline: light-dark(#2b3150, #f4f6ff);
}

/* Whatever stands for a class or a mark is drawn in `--tone`. */
.orbiting { --tone: var(--orbiting); }
.escaping { --tone: var(--escaping); }
.falling { --tone: var(--falling); }
.flower { --tone: var(--flower); }
.borderline { --tone: var(--borderline); }

.panel {
  min-width: 0;
  padding: 10px 14px 12px;
  border: 1px solid var(--border);
  border-radius: 12px;
  background: var(--card);
}

.panel > header {
  display: flex;
  flex-wrap: wrap;
  align-items: center;
  gap: 2px 8px;
  min-height: 32px;
  margin-bottom: 6px;
}

.panel > header h2 { margin: 0 auto 0 0; font-size: 1.15rem; font-weight: 500; }
