# Atlas of Black Hole Orbits

A linked atlas of paths around a nonrotating black hole. It lays a grid of up to 12,221 particles
over energy E and angular momentum L, and classes each as orbiting, escaping or falling in.

- **Drag** on the map, or on a histogram of energy, angular momentum, closest approach or rotation
  per lap. The other charts, the counts, the gallery and the table follow. Drag a brush to slide it.
- **Click** a cell or a path to watch that particle move along its orbit and its effective
  potential, or type any E and L.
- **Zoom to selection** lays a finer grid there. Gold marks are flowers: orbits that nearly close.
- **Periodic table** has the orbit that closes exactly into each simple shape, at the chosen L. The
  map draws the curve along which the chosen flower's shape closes.
- **Close-up** draws every path that comes inside 10 M at one scale, to show the whirls by the hole.
- **Sights** has places to start. The address holds the view and the open tab, so it can be shared
  and Back undoes a change. A run of moves along one slider, or of arrow keys on the map, is one
  change. The selection and the periodic table can each be downloaded as CSV.

It's written in Stet, whose pages are experimental, and it has only been tried in Chromium.

    stet run --watch    # serves it at http://127.0.0.1:8080 (needs Node 22.15 or later)
    stet prove          # proves the claims
    stet test           # runs the tests
    stet release        # writes the site to site/dist

    stet build slow/every_tile.stet && tmp/every_tile    # checks every tile, in about ten minutes

## What the words mean

Units have G = c = M = 1. The effective potential is V(r) = √[(1 − 2/r)(1 + L²/r²)]. E runs from 0.8
to 1.4 and L from 0 to 9. The chosen particle's E has up to ten decimals, and more are rounded to the
nearest, with a tie going up. L, the grid and the brushes go in steps of 0.00001.

- Every particle starts at one radius, from 6 to 40 M, heading inward or outward. That's always
  outside the barrier's peak. A cell whose E is below V there has no particle, and isn't counted.
- A particle that's exactly at the peak and heading for it, as with E = 1 and L = 4, winds onto the
  unstable circular orbit for ever. It's classed as orbiting. Otherwise, E = 1 is enough to escape.
- **Borderline** is a mark and not a fourth class. It means that E is within 0.0005 of the peak or
  of 1, where that decides the class, or that changing L by 0.0005 would change the class. The last
  adds only particles beside the innermost stable orbit, which have no barrier yet. E and L are each
  nudged alone, and it doesn't matter whether the particle across the border could start.
- A **lap** runs from one closest approach to the next. A **flower** is within the chosen angle of
  its start after six laps or fewer.
- Only a particle that turns back from the hole has a **closest approach**, and only one that
  finishes laps has a **rotation per lap**. A brush on either leaves the others out.
- The **periodic table** covers 36 shapes: one to six petals, more turns than petals but at most four
  times as many, and no common factor. A shape **exists** at an L if some orbit with that L and E
  below 1 turns exactly turns ÷ petals times per lap. It then has a tile, whose figures are those of
  that E rounded to ten decimals. The other shapes are listed with the range of L that they need.
  Brushes, switches and the launch change none of this, and the tiles join no count.
- **Choosing a tile** moves the launch, if its orbit can't start there, to the nearest whole radius
  at which it can. One Back undoes both. A tile whose orbit crosses no whole radius can't be chosen.
- A shape's **family** is the curve of E against L along which it closes exactly, from its circular
  orbit up to E = 1. The map draws it while the chosen particle is a flower of one of the 36 shapes.
- A chart and its slider stay still while they're dragged on, so a drag selects the same particles
  however the page is scrolled. To that end the page always runs a window's height below the charts.
- The **clock** gives the particle's own time and its radius, at the slider's share of the run. The
  radius is right to within one in its last digit, and the dot is drawn there. It has one decimal, or
  from 10,000,000 M up, five significant digits.
- The table's order and rows per page, and the gallery's **Show all,** last until they're changed or
  the page is reloaded, even through an empty selection or another tab. The link doesn't keep them.
- A thumb of a histogram's **slider** moves its own end of the brush, to the edge of a bar, and the
  other end stays exactly as it was. A brush that's opened to just the whole axis is cleared. One
  that misses every bar, as a link's can, has its thumbs together, so it can only be widened.
- A sight leaves Paths or Table open, whichever was. From the periodic table, it opens Paths.
- A picture's **rim** is where its path's farthest point is drawn. In a **close-up** it's at 10 M
  instead, with or without Square-root radius. Any part of a path that's farther out is drawn on the
  rim at its true angle, as are the moving dot and the start mark, and a ring out there isn't drawn.
  The whole path stays in the picture, unbroken, and turns through the same angle.
- A path that never comes inside 10 M, bound or not, has no close-up. It keeps its ordinary picture,
  and while Close-up is on, each picture of it says "Stays outside 10 M". If its least radius is
  within 0.00001 M of 10 M, it may have either picture.
- Close-up changes only the pictures of paths, and no class, mark, figure, count, clock or download.
  It starts off, the link keeps it, Back undoes it, and opening a sight turns it off.

## The rules, and what's proved

The proofs cover the calculations. For every rule below, it's only tested that the page reads what
you type, drag or link to correctly, that it shows and downloads the answers correctly, and that no
calculation stops with an error. **Checked on every call** means that the page tests its own answer
each time, and stops with an error instead of showing one that fails.

**Every particle has exactly one class, decided from its starting motion and turning points.** The
class is worked out in whole numbers, with no rounding.

- It's proved that the potential never stops a falling particle inside its start, or an escaping one
  outside it, and that one which ends up going against its heading has something in its way.
- It's proved that an orbiting particle is blocked on both sides, unless it's a **tie**, whose energy
  is exactly the peak's. A tie is never classed as falling, and one that starts outward is orbiting
  only if it's blocked outside. A test finds that E = 1, L = 4 is the only tie.
- It's proved that the map has exactly one particle for each cell where one can start, and no others,
  each with the chosen launch and the chosen angle for flowers.

**Class counts add up to the selection.** It's proved that the selection is exactly the particles
that pass every brush and switch, that each class's count is right, and that they add up to its size.

- It's proved that each figure falls in just one bar of its histogram, that each bar's count of each
  class is right, and that the bars add up to the selected particles that have that figure.
  Turning counts into heights is only tested.
- It's proved that both shelves of the gallery come from the selection, and share no orbit. The first
  has one flower of each selected shape, or at least twelve shapes until all are asked for. The second
  has twelve different ones of the rest, or as many as there are, and leaves out none of their
  classes. Which examples are chosen is only tested.

**Narrowing a brush never adds a particle.** It's proved that moving a slider's thumb inward selects
no particle that wasn't selected, wherever the brush came from. It's proved that the end which isn't
moved stays exactly as it was, and that the other goes to its thumb's edge unless the thumbs meet.
That the page tells which thumb was moved is only tested.

**Borderline cases are marked.** It's proved that if a particle isn't marked, then changing either
its energy or its angular momentum by up to 0.0005 can't change its class. Changing both at once can.
It's proved that a marked particle is near a border: the class 0.0005 above its E or its L differs
from the class 0.0005 below, or else the peak is exactly 0.0005 above its E. The particle across the
border may have too little energy to start at the launch radius.

**A bound path is never drawn beyond its turning points,** whatever switches are on. The rule has
three parts.

1. It's proved that an orbiting particle has a closest approach, and a farthest reach if E < 1, and
   that each is within 0.00001 M of where the potential first stops it. Finer digits are only tested.
2. It's proved that every point of its path lies between those two, as does the moving dot's radius.
   That holds because each is clamped to them. That the points follow the true motion is only tested.
3. The straight lines that join the points are **checked on every call.** It's proved that a line
   which passes is wholly between the particle's own turning points, at the picture's scale and not
   counting its thickness. That goes for a close-up too, whose rim is proved never to be inside the
   closest approach. That no path fails is only tested, as is putting the rings and the points at the
   right places in the picture. To keep the lines outside the inner ring, a point next to it is drawn
   up to 0.002% too far out, and then rounded to a ten-millionth of the picture's radius.

**A close-up has the whole path, unbroken, and turns through the same angle.** This is proved only
in part, for the list of points that's to be drawn. Each point keeps its angle, and its radius or
10 M, whichever is less. The first and last stay first and last, and any added point is on the rim.

- That the picture shows them in order, at those angles and as one unbroken line, is only tested. So
  are the angles of the added points, placing the dot and the start mark, and leaving out a ring.
- The lines are checked on every call against the rim, as well as the turning points. Along the rim
  they can sag up to 0.04% inside it, but never inside the inner ring. Where the closest approach is
  over 9.999 M, they can be up to 0.002% outside the rim instead.
- It's proved that with Close-up on, a path is given the close-up's scale if one of its points is
  inside 9.99999 M, and keeps its own if none is inside 10 M. The words that say so are only tested.
- It's proved that at a path's own scale, as with Close-up off, no point is moved to the rim or added.
- That Close-up changes no class, mark, figure, count, clock or download is only tested.

**The brushes act on each particle's own figures.** It's proved that an orbit's closest approach is
within 0.0005 M of the true one, and that it has a rotation exactly when it's orbiting and not a tie.
The value of that rotation is only tested. Taking it as right, it's proved that an orbit is called a
flower exactly when it closes within the chosen angle, and with the fewest petals that do so.

**Every orbit in the periodic table is orbiting, and closes into its shape within 0.1°.** That its
calculated rotation closes is **checked on every call.**

- Given that, it's proved that a tile's orbit is orbiting at any launch, and is borderline just when
  the tile says so.
- It's proved that the search for a launch keeps the E, the L and the heading, and finds the nearest
  whole radius at which the particle can start, or none only if there isn't one. That choosing a tile
  moves the launch there is only tested.
- That no tile fails the check is only tested, as are finding its E and its turning points, and that
  typing its E gives the same flower. slow/every_tile.stet tries all 1,596,296 tiles.
- E is found in floats, to about 1e-15. So two tiles whose exact E is within 3e-17 of halfway have
  their tenth decimal rounded the other way: 6 petals, 17 turns at L = 3.62174, and 4 petals,
  15 turns at L = 3.80898.

**Each shape is a tile or is listed as missing, and never both.** It's proved that it's a tile just
when L is in its range, that the two lists add up to the number of shapes, and that the tiles are in
order of energy. The 36 shapes and their ranges are only tested, against a calculation to 60 digits.

## What's only tested

- Classes, turning points, rotations and whole paths are compared with a Runge-Kutta integration of
  the geodesic equation, for a spread of particles and launches. Rotations and flowers are also
  compared with Darwin's integral, across the bound orbits and just under the peak.
- The clock's radius is read back to its last digit, against that integration, for generated
  particles and steps of the slider, and for the widest orbits at the ends of their laps. Those that
  whirl the longest are compared with a calculation to 40 digits.
- The text of a path is read back, and each of its lines is measured against the turning points. That
  covers generated particles, the widest and the roundest orbits, and those beside the peak.
  Each is read back with Close-up on too, as are orbits that turn within a hair of the rim.
- Reading and writing an E of ten decimals is tested on generated energies. The figures of the
  hardest such orbits, and a table's energies, are compared with a calculation to 60 digits.
- A family's curve is compared with the rotations on either side of it, and is tested to stay inside
  zoomed maps. Page tests measure that no tag is over a path, and that the map's class names keep off
  the ring and the curve.
- The counts for several maps and brushes are compared with figures from a separate calculation.
- Page tests read back the counts, the charts, the paths, both tables and their CSVs. They try
  interrupted drags, stray touches, mistyped numbers, mangled links and small screens, and Back after
  each kind of control.
- Page tests drag on each chart and slider of a scrolled page, with each tab open, and measure that
  it stays still. Others measure that a brush changes the size of nothing above the charts.
- No test sees colors. One reads the style sheets, and checks that each white has a color for paper.

## Known limits

- On a wide orbit, the dot skips the whirls, and dragging the time slider can step backward.
- An E with over 15 digits before an exponent is misread.
- Rounding can hide why a tile can't be chosen, and can leave unmarked a flower that's within a hair
  of the angle.
- A screen reader gets bar numbers from the brushes' sliders, and a light high-contrast theme hides
  the dot.
- The potential's chart can have just one energy label.
- Sliding a whole brush snaps both of its ends to bars.

## The code

In site/src, physics/ has the particles and the proofs of their classes and turning points, model/
has the grid, the selection, the periodic table and links, and drawing/ turns those into shapes. None
of them has a var or a view. atlas.stet has the page's state, and the files beside it are its views.

It uses Stet's look, data table, zoomable, range slider, tabs, menus, dialog, tooltips, toasts and
icons. It leaves out these parts that might have fitted:

- extra/zoomable and extra/gestures aren't used on the map, where a drag brushes and a zoom makes
  new particles instead of enlarging a picture.
- extra/data_table isn't used for the periodic table, which is a shelf of pictures in a fixed order
  and a list with a sentence for each missing shape.
- extra/panes isn't used, since the panels reflow with a page that scrolls.
- widgets/shortcuts isn't used, since the only keys are Escape and the map's arrows.
