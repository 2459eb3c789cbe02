# Reviews

## 2027-01-09, at a805473

No class, mark, count or path was wrong. There are two small bugs, both in controls.

### What was tried

All of it ran on the built page in Chromium, with a separate calculation to 50 digits.

- Every row of the CSV, and the class counts, for nine maps (90,019 particles). They include the
  whole range, the finest grids at E = 1, L = 4 and at the last stable orbit, and both headings.
- About 6,500 chosen particles, with Close-up on and off, most of them next to the peak, to E = 1, to
  a circular orbit or to 10 M. Each had its figures, its rings, its angle and its lines measured.
- The energies of 154 tiles, at 13 values of L.
- About 520 random steps by mouse and keyboard. Each change was undone by Back and redone by Forward,
  and some were reloaded. Also mistyped numbers, mangled links, the table's sorting and pages, held
  keys, touch, and screens 320 and 390 px wide.

### Bugs

**1. On a wide orbit, dragging the time slider forward can send the particle back in time.**

- Input: open `?e=0.9999996938&l=4`, which is the ticket's 1 petal, 4 turns, in a window of 1400 by
  900. Drag the slider under the large picture slowly to the right, a pixel at a time, to its end.
- Right answer: the clock only goes forward, and stays at the end once it gets there, as it does on
  the first screen's orbit. The pointer never moves left.
- What it did: the slider's length jumped about under the pointer, between 141 and 184 px, and time
  went backward on 13 of the moves. Over the last stretch, its value on one pixel after another was
  1000, 857, 1000, 869, 1000, 881. So the clock flipped between "τ 1.31e10 M · r 12.0 M" and
  "τ 1.12e10 M · r 2094770.0 M", and the dot jumped with it.
- It does the same at 390 px wide, and with Close-up on. It does it slightly on `?e=0.9992&l=4`,
  which is a cell of the first map.

**2. An E with more than 15 digits before its exponent, and no point, is read as another number.**
Few people would type one.

- Input: type `9700000000000000e-15` as E, and then `9700000000000000e-16`.
- Right answer: the first is 9.7, so it's refused, since E runs from 0.8 to 1.4. The second is 0.97,
  so it's taken, as `97e-2` is.
- What it did: it took the first as 0.97 with no warning, and refused the second with "Energy has to
  be a number from 0.8 to 1.4."

### For the owner to decide

- **In a close-up, an orbit that stays beyond 10 M looks circular.** This is README.md's open
  question. The sight "Nearly Newton" runs from 32.386 to 144.523 M, and is drawn as a circle at
  10 M, which SPEC.md's last rule forbids if it's read literally. The large picture says "Rim: 10 M
  and beyond", but a tile has no such label, and three of that sight's five flowers are plain circles.
- **A wide orbit's dot skips the whirls that Close-up is there to show.** It moves at an even rate by
  the particle's own clock. In 8 seconds of play on 1 petal, 4 turns at L = 4, it was inside the rim
  in none of 481 frames. The same went for E = 0.9992, L = 4.
- **A particle can be unmarked within 0.0005 of a border, if it takes both E and L to get there.**
  README.md says so. From 6 M, E = 0.9429, L = 3.4641 falls with no mark, while E = 0.94284,
  L = 3.46455 orbits.
- **A tile that can't be chosen can seem to contradict itself.** At L = 3.47399, 1 petal, 4 turns
  says "It runs from 6 to 6.901 M, so it can't start at any whole radius from 6 to 40 M." It's right,
  as the closest approach is 6.0002 M, but the rounding hides why. L = 3.47828 and 3.53579 have one
  too.
