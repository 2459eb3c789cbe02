# Reviews

## 2027-01-09, at a805473

No class, mark, count or path was wrong. There are two small bugs, both in controls.

### What was tried

All of it ran on the built page in Chromium, with a separate calculation to 50 digits.

- Every row of the CSV, and the class counts, for nine maps (90,019 particles). They include the
  whole range, the finest grids at E = 1, L = 4 and at the last stable orbit, and both headings.
- About 6,500 chosen particles, with Close-up on and off, most of them next to the peak, to E = 1, to
  a circular orbit or to 10 M. Each had its figures, its rings, its angle and its lines measured.
- The energies of 154 tiles, at 13 values of L.
- About 520 random steps by mouse and keyboard. Each change was undone by Back and redone by Forward,
  and some were reloaded. Also mistyped numbers, mangled links, the table's sorting and pages, held
  keys, touch, and screens 320 and 390 px wide.

### Bugs

**1. On a wide orbit, dragging the time slider forward can send the particle back in time.**

- Input: open `?e=0.9999996938&l=4`, which is the ticket's 1 petal, 4 turns, in a window of 1400 by
  900. Drag the slider under the large picture slowly to the right, a pixel at a time, to its end.
- Right answer: the clock only goes forward, and stays at the end once it gets there, as it does on
  the first screen's orbit. The pointer never moves left.
- What it did: the slider's length jumped about under the pointer, between 141 and 184 px, and time
  went backward on 13 of the moves. Over the last stretch, its value on one pixel after another was
  1000, 857, 1000, 869, 1000, 881. So the clock flipped between "τ 1.31e10 M · r 12.0 M" and
  "τ 1.12e10 M · r 2094770.0 M", and the dot jumped with it.
- It does the same at 390 px wide, and with Close-up on. It does it slightly on `?e=0.9992&l=4`,
  which is a cell of the first map.

**2. An E with more than 15 digits before its exponent, and no point, is read as another number.**
Few people would type one.

- Input: type `9700000000000000e-15` as E, and then `9700000000000000e-16`.
- Right answer: the first is 9.7, so it's refused, since E runs from 0.8 to 1.4. The second is 0.97,
  so it's taken, as `97e-2` is.
- What it did: it took the first as 0.97 with no warning, and refused the second with "Energy has to
  be a number from 0.8 to 1.4."

### For the owner to decide

- **In a close-up, an orbit that stays beyond 10 M looks circular.** This is README.md's open
  question. The sight "Nearly Newton" runs from 32.386 to 144.523 M, and is drawn as a circle at
  10 M, which SPEC.md's last rule forbids if it's read literally. The large picture says "Rim: 10 M
  and beyond", but a tile has no such label, and three of that sight's five flowers are plain circles.
- **A wide orbit's dot skips the whirls that Close-up is there to show.** It moves at an even rate by
  the particle's own clock. In 8 seconds of play on 1 petal, 4 turns at L = 4, it was inside the rim
  in none of 481 frames. The same went for E = 0.9992, L = 4.
- **A particle can be unmarked within 0.0005 of a border, if it takes both E and L to get there.**
  README.md says so. From 6 M, E = 0.9429, L = 3.4641 falls with no mark, while E = 0.94284,
  L = 3.46455 orbits.
- **A tile that can't be chosen can seem to contradict itself.** At L = 3.47399, 1 petal, 4 turns
  says "It runs from 6 to 6.901 M, so it can't start at any whole radius from 6 to 40 M." It's right,
  as the closest approach is 6.0002 M, but the rounding hides why. L = 3.47828 and 3.53579 have one
  too.

## 2027-01-09, second review, at 29fbc5d

There are four more bugs, and only the first is more than small. No class or count was wrong. The
code hasn't changed since the review above, so its two bugs are still open.

### What was tried

This looked at what the first review didn't. All of it ran on the built page in Chromium, against a
separate calculation.

- About 500 drags, zooms, slider moves and switches, starting from seven of the sights. After each,
  the counts, the map's selected cells and marks, the heights of the selection's bars and the
  gallery's particles were read back.
- The clock, the moving dot and the chart of the potential, at six times each for about 800
  particles, and more closely for three orbits. A family's curve on 56 maps, for 34 of the shapes.
- Dragging at 17 window widths, and with the page scrolled. Typing a number and then pressing
  something else, by mouse and by touch. Keeping the table's order through other changes.
- Speed on the finest grids with every shape shown, the page served from a folder, the print styles,
  high contrast, and the values that the sliders give a screen reader.

### Bugs

**1. With the page scrolled down a little, brushing makes it jump, and can select the wrong range.**

- Input: open the first screen in a window of 1920 by 1080, and scroll down 100 px, which leaves the
  whole map in view. Drag on the map from L = 4.2, E = 0.976 to where L = 4.4, E = 0.992 is.
- Right answer: the map stays under the pointer, and the brush has E from 0.976 to 0.992, with
  357 particles. That's what the same drag gives when the page isn't scrolled.
- What it did: as the drag began, the page jumped to its top, so the map moved 100 px under the
  pointer. The brush came out as E from 0.976 to 1.0136, with 816 particles.
- At 1400 by 900 the page shakes instead. Scroll 100 px, and drag a pixel at a time from L = 4.6,
  E = 0.96, in the hatched part, to L = 4.55, E = 0.972. The page jumped 66 px down or up 38 times,
  and the brush ended at E = 0.9888 with 76 particles, where it should have none.
- It also jumped at 1920 by 950 and 1536 by 730, with the Table tab open, and on the energy
  histogram. It didn't with the periodic table open.

**2. Drawing a brush can throw away the table's order and its rows per page.**

- Input: open Table, sort by "Closest / M", and choose 100 rows per page. With the page at its top,
  drag on the map from L = 4.65, E = 0.952 to L = 3.9, E = 0.992.
- Right answer: 1,770 particles, still by closest approach and 100 to a page. That's what the same
  brush gives when it's drawn from the opposite corner.
- What it did: the table went back to "Turns per lap", descending, and 25 rows. Back didn't restore
  either. The same happens when a switch empties the selection for a moment, or after a look at Paths.
- In Paths, a drag from the hatched corner likewise undoes "Show all 18 shapes".

**3. Narrowing a brush by one end of its slider can move the other end, and select more.**

- Input: open the sight "Slingshots", whose closest approach is brushed from 3 to 4.5 M, with
  1,161 particles. Move that slider's left thumb one step to the right, by key or by mouse.
- Right answer: the brush still ends at 4.5 M, and raising its least value adds no particle.
- What it did: the brush became 3.437 to 4.525 M, and the selection grew to 1,199.

**4. On a wide orbit, the clock's radius is wrong in the digits that it shows.** It's about 0.1% out.

- Input: open `?e=0.9992&l=4`, which is a cell of the first map. On the time slider, press Home, and
  then the right arrow 58 times.
- Right answer: "τ 28495 M · r 1100.3 M". An integral for the time and a Runge-Kutta integration both
  give 1100.298 M.
- What it did: "τ 28495 M · r 1099.0 M". On the ticket's 1 petal, 4 turns (`?e=0.9999996938&l=4`),
  step 263 says "r 2787261.1 M", where it's 2789850 M. The length of a whole run was right on both.

### For the owner to decide

- **A screen reader gets bar numbers from the brushes' sliders.** With E brushed from 0.96 to 1,
  "Least energy" is 20 and "Greatest energy" is 71. "Proper time" is a step from 0 to 1000, and not τ.
- **The chart of the potential can have just one energy label,** and so no scale. On
  `?radius=7&e=0.9853967122&l=4.19651` it's "1". That was so for 12 of the 800 particles.
- **In a light high-contrast theme, the large picture's moving dot can't be seen,** since it's white
  on white. Most of the legend's swatches are blank too.
- **An orbit within a hair of the flower angle can go unmarked.** E = 0.98111, L = 3.86726 misses
  closing by 4.99997°, and isn't a flower at 5°. It was the only such cell on the maps that were tried.

## Since these reviews

The second review's four bugs are fixed, and so is the first review's close-up of an orbit that stays
beyond 10 M. Everything else above stands.
