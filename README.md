# Atlas of Black Hole Orbits

This is a web page for finding strange orbits around a nonrotating black hole, without trying them
one at a time. It lays a grid of up to 12,221 particles over energy E and angular momentum L, and
classes each as orbiting, escaping or falling in. Select some on one chart, and the other charts,
the counts, the gallery and the table follow. Units have G = c = M = 1.

## Start it

You need Stet, and Node 22.15 or later. Stet's pages are experimental, and this one has only been
tried in Chromium.

    stet run --watch    # serves the page at http://127.0.0.1:8080

To put it on a host, run `stet release` and copy site/dist. It needs no server of its own.

## Find a strange orbit

Newton's orbits go round once in each **lap**, from one closest approach to the next. Near a black
hole they can go round several times, and some nearly close into a **flower**, with a petal per lap.

1. Open <http://127.0.0.1:8080/?rotation=2_3>. This link has a **brush**, or selected range, on the
   orbits that turn two to three times in a lap. It selects 111 of 9,140 particles.
2. Press **Zoom to selection** to lay a finer grid there. The brush now selects 689 of 10,890, and
   the 74 gold dots on the map are flowers.
3. Under Flowers, press the picture called **3 petals, 7 turns**. That chooses the particle with
   E = 0.97741 and L = 3.81783, which you can watch on its path and on its effective potential. It
   runs from 4.514 M to 36.273 M, turns 2.334 times in a lap, and misses closing by 0.8°.
4. Turn on **Close-up** to see it whirl beside the hole.

To go on, drag on the map or a histogram to draw a brush, and drag a brush to slide it. Click a
cell, or type any E and L. **Sights** has other places to start, and **Periodic table** has a tile
for each orbit that closes exactly. The selection and the periodic table can each be downloaded as
CSV.

## How far you can trust it

[The page's rules](#the-pages-rules), below, define the terms that are used here.

### Proved for every input

**Classes**

- Every particle has exactly one class, which is worked out with no rounding.
- The potential never stops a falling particle inside its start, or an escaping one outside it. One
  that ends up going against its heading has something in its way.
- An orbiting particle is blocked on both sides, unless it's a tie. A tie never falls, and one that
  starts outward is orbiting only if it's blocked outside.
- If a particle isn't borderline, changing either E or L by up to 0.0005 can't change its class. If
  it is, the classes 0.0005 above and below its E or its L differ, or the peak is exactly 0.0005
  above its E.

**Counts**

- The map has exactly one particle for each cell where one can start, with the chosen launch and
  the chosen angle for flowers.
- The selection is exactly the particles that pass every brush and switch. Each class's count is
  right, and the counts add up to the selection.
- Each figure falls in just one bar of its histogram. Each bar's counts are right, and the bars add
  up to the selected particles that have that figure.
- Moving a slider's thumb inward never adds a particle. The other end of the brush stays exactly as
  it was, and the moved end goes to its bar's edge unless the thumbs meet.
- The gallery's two shelves come from the selection, and share no orbit. The first has one flower of
  each selected shape, or at least twelve shapes until all are asked for. The second has twelve
  different ones of the rest, or as many as there are, and leaves out none of their classes.

**Figures and paths**

- An orbiting particle has a closest approach, and a farthest reach if E < 1. Each is within
  0.00001 M of where the potential first stops it, and a brush's closest approach is within
  0.0005 M.
- Every point of a path, and the moving dot's radius, is between those turning points. That holds
  because each is clamped to them.
- A particle has a rotation per lap exactly when it's orbiting and not a tie. Taking its value as
  right, the orbit is a flower exactly when it closes within the angle, with the fewest petals.
- In a close-up's list of points, each keeps its angle, and its radius or 10 M, whichever is less.
  The first and last stay first and last, and any added point is on the rim. At a path's own scale,
  no point is moved or added.
- With Close-up on, a path gets that scale if it has a point inside 9.99999 M, and keeps its own if
  it has none inside 10 M. The rim is never inside the closest approach.

**The periodic table**

- Each shape has a tile just when L is in its range, and is otherwise listed as missing. The two
  lists add up to the number of shapes, and the tiles are in order of energy.
- The search for a tile's launch keeps E, L and the heading. It finds the nearest whole radius at
  which the particle can start, or none only if there isn't one.

### Checked on every call

The page tests these answers each time, and stops with an error instead of showing one that fails.

- **No line of a path crosses a turning point,** whatever switches are on. It's proved that a line
  which passes is wholly between the particle's own turning points, at the picture's scale and not
  counting its thickness. A close-up's lines are checked against its rim too.
- **Each tile's calculated rotation closes into its shape within 0.1°.** Given that, it's proved
  that its orbit is orbiting at any launch, and is borderline just when the tile says so.

### Only tested

| What | How |
|-|-|
| The page reads what you type, drag or link to, and shows and downloads the right answers. | Page tests read it back, and the counts are compared with a separate calculation. They also try stray touches, mistyped numbers, mangled links, small screens, scrolling and Back. |
| No calculation stops with an error, and nothing fails the two checks above. | Tests try generated and extreme particles, and slow/every_tile.stet tries all 1,596,296 tiles. |
| Paths follow the true motion, and rotations, the clock and a turning point's finer digits are right. | They're compared with a Runge-Kutta integration or Darwin's integral. The hardest are compared with calculations to 40 or 60 digits. |
| A picture has its points in order, in one unbroken line and at the right angles. Its rings, dots and captions are right. | Each path's text is read back and measured, with and without Close-up. |
| Close-up changes nothing but the pictures. | A page test compares the counts, figures, clock and downloads. |
| The 36 shapes, their ranges and families, and each tile's E and turning points are right. Typing that E gives the same flower. | They're compared with a calculation to 60 digits, and with the rotations of nearby particles. |
| The bars' heights, the gallery's examples, which thumb was moved, and a tile's move of the launch are right. | Tests read them back. |
| No tag is over a path, the map's class names keep off the chosen ring and the family's curve, and no brush moves a chart. | Page tests measure them at several widths. |
| E = 1, L = 4 is the only tie. | A test tries every L. |

No test sees colors. One reads the style sheets, and checks that each white has a color for paper.

## The page's rules

### Particles

- The effective potential is V(r) = √[(1 − 2/r)(1 + L²/r²)]. Its hump near the hole is the
  **barrier**.
- E runs from 0.8 to 1.4, and L from 0 to 9. The chosen particle's E has up to ten decimals, and
  more are rounded to the nearest, with halves going up. L, the grid and the brushes go in steps of
  0.00001.
- Every particle is **launched** from one radius, from 6 to 40 M, heading inward or outward. That's
  always outside the barrier's peak. A cell whose E is below V there has no particle, and isn't
  counted.
- A **tie** has exactly the peak's energy. If it's heading for the peak, it winds onto the unstable
  circular orbit for ever, and is classed as orbiting. Otherwise, E = 1 is enough to escape.
- **Borderline** is a mark, and not a fourth class. It means that E is within 0.0005 of the peak or
  of 1, where that decides the class, or that changing L by 0.0005 would change the class. The last
  adds only particles beside the innermost stable orbit, which have no barrier yet. The particle
  across the border needn't be able to start. E and L are each nudged alone, so changing both at
  once can change an unmarked particle's class.
- A flower is within the chosen angle of its start after six laps or fewer.

### Brushes and links

- Only a particle that turns back from the hole has a closest approach, and only one that finishes
  laps has a rotation per lap. A brush on either leaves the others out.
- Each thumb of a histogram's slider moves only its own end of the brush. A brush that's opened to
  just the whole axis is cleared. One that misses every bar, as a link's can, has its thumbs
  together, so it can only be widened.
- A chart and its slider stay still during a drag, so it selects the same particles however the page
  is scrolled. To that end, the page always runs a window's height below the charts.
- The link holds the view, the open tab and Close-up, so it can be shared, and Back undoes a change.
  A run of moves along one slider, or of arrow keys on the map, is one change.
- The table's order and rows per page, and the gallery's Show all, aren't in the link. They last
  until they're changed or the page is reloaded, even through an empty selection or another tab.
- Opening a sight turns Close-up off. It leaves Paths or Table open, whichever was, and from the
  periodic table it opens Paths.

### Pictures

- A picture's **rim** is where its path's farthest point is drawn. With Close-up on, it's at 10 M
  instead, with or without Square-root radius. Whatever is farther out is drawn on the rim at its
  true angle, including the moving dot and the start, but a turning point's ring is left out. The
  whole path stays in the picture, unbroken, and turns through the same angle.
- A path that never comes inside 10 M, bound or not, has no close-up. It keeps its ordinary picture,
  which says "Stays outside 10 M" while Close-up is on. If its least radius is within 0.00001 M of
  10 M, it may have either picture.
- Close-up starts off, and changes no class, mark, figure, count, clock or download.
- To keep lines outside the inner ring, a point next to it is drawn up to 0.002% too far out, and
  then rounded to a ten-millionth of the picture's radius. Lines along a close-up's rim can sag up
  to 0.04% inside it. Where the closest approach is over 9.999 M, they can be up to 0.002% outside
  it.
- The **clock** gives the particle's own time and its radius, at the time slider's share of the run.
  The radius is right to within one in its last digit, and the dot is drawn there. It has one
  decimal, or five significant digits from 10,000,000 M up.

### The periodic table

- It covers 36 shapes. Each has one to six petals, more turns than petals but at most four times as
  many, and no common factor.
- A shape exists at the chosen L if some orbit with that L, and E below 1, turns exactly turns ÷
  petals times in a lap. It then has a tile, whose figures are those of that E rounded to ten
  decimals. The other shapes are listed with the range of L that they need. Brushes, switches and
  the launch change none of this, and the tiles join no count.
- E is found in floats, to about 1e-15. So two tiles whose exact E is within 3e-17 of halfway have
  their tenth decimal rounded the other way: 6 petals, 17 turns at L = 3.62174, and 4 petals,
  15 turns at L = 3.80898.
- If a tile's orbit can't start at the launch radius, choosing it moves the launch to the nearest
  whole radius at which it can. One Back undoes both. A tile whose orbit crosses no whole radius
  can't be chosen.
- A shape's **family** is the curve of E against L along which it closes exactly, from its circular
  orbit up to E = 1. The map draws it while the chosen particle is a flower of one of the 36 shapes.

## Known limits

- On a wide orbit, the dot skips the whirls, and dragging the time slider can step backward.
- An E with over 15 digits before an exponent is misread.
- Rounding can hide why a tile can't be chosen, and can leave unmarked a flower that's within a hair
  of the angle.
- A screen reader gets bar numbers from the brushes' sliders, and a light high-contrast theme hides
  the dot.
- The potential's chart can have just one energy label.
- Sliding a whole brush snaps both of its ends to bars.

## Working on the code

    stet prove    # proves the claims
    stet test     # runs the tests
    stet build slow/every_tile.stet && tmp/every_tile    # checks every tile, in about ten minutes

The code is in site/src. Its three folders have no vars or views.

- **physics/** has the particles, and the proofs of their classes and turning points. energy.stet
  explains energy's two units.
- **model/** has the grid, the selection, the periodic table and links.
- **drawing/** turns those into shapes. A path goes from a `Track` of the motion, through a `Lens`,
  to a `Trail` that keeps within the rim, and then to a checked `Outline`. A `Sketch` does all of
  that.
- **atlas.stet** has the page's state, and the files beside it are its views.

Tests are beside the code that they check. They share samples.tests for particles, page.tests and
portrait_readers.tests for reading the page, and physics/stepper.tests, a plain model of the motion.

The page uses Stet's look, data table, zoomable, range slider, tabs, menus, dialog, tooltips, toasts
and icons. It leaves out these parts that might have fitted:

- extra/zoomable and extra/gestures aren't used on the map, where a drag brushes and a zoom makes
  new particles instead of enlarging a picture.
- extra/data_table isn't used for the periodic table, which is a shelf of pictures in a fixed order
  and a list with a sentence for each missing shape.
- extra/panes isn't used, since the panels reflow with a page that scrolls.
- widgets/shortcuts isn't used, since the only keys are Escape and the map's arrows.
