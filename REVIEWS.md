# Reviews

## 2027-01-07, at a04bfaa
Four bugs, all in finding events, and none in passing over crossings.

Tried, from built programs that import the package:
- 300,000 springs with drawn records, changes and counts, against their known crossings. The marks
  were tied or a few floats apart, at four time scales, and from negative and late start times.
  Five were wrong, all in a condition that isn't smooth, as in bug 4.
- Straight flights through walls and thin slabs, with the same obstacle written in several ways, and
  with a trigger that records and then one that changes.
- Changes that set each other off, touching balls, a box that wraps round, and a dying bounce.
- 2,000 copies of 40 equations with 20 changes (1.4 s), and one copy with a million outputs and up to
  400,000 changes (0.5 s, and in proportion to the changes). There was no panic and no slow case.
- The gaps that README.md and NOTES.md name, which are listed at the end.

Every case below starts at time 0 with the default options, and `t` is the time.

### Bugs
**1. A copy flies through an obstacle whose condition levels off after its dip.**
- Input: `solve_with_events`, y' = 1 from y = 0, one output at 1000, and `:stop(:falling)`. The wall
  is from 200 to 201, and its condition is switched off once the copy is past it:
  `(y - 201.0).if_positive(Lanes.of(1.0), 200.0 - y)`. The same happens with the continuous
  `(200.0 - y).max((y - 201.0).min(Lanes.of(1.0)))`.
- Right: it stops at 200. The condition falls with a slope of 1 all the way to the wall, and turns
  once, so rule 6 covers it. README.md excuses only one that's level *until* it dips.
- Did: `:finished` at 1000, with no event. With the wall at each whole number from 1 to 900, the
  first form misses 826 and the second 799. `(200.0 - y).max(y - 201.0)` misses none.

**2. A crossing soon after a change is lost.**
- Input: `solve_with_changes`, for a ray that crosses a film 500 nm thick. The state is x and its
  speed v, from [0, 3e8], with x' = v, v' = 0 and one output at 1e-8. The trigger is
  `:change(:either)` on `(x - 1.0).abs() - 2.5e-7`. The change divides v by 1.5 if x is below 1, and
  otherwise multiplies it by 1.5.
- Right: two changes, going in and coming out, and a last speed of 3e8 (rule 7). The level turns
  once, and the dip is a billion roundings deep and billions of floats of time long, far above
  README.md's least hop. `:record(:either)` finds both crossings.
- Did: one change, and `:finished` at [2.33333325, 2e8]. A film 2 µm thick is right. It also happens
  at v = 1000, with an output at 2, for `(x - 1000.0).abs() - 1e-6` and the change's test at 1000.

**3. A copy that a later change puts back on its barrier falls through it.**
- Input: `solve_with_changes`, with the state [h, v, g] from [1, 0, 0], h' = v, v' = -9.81 g, g' = 0
  and one output at 20. There are three triggers:
  - `:change(:rising)` on `t - 1.0`, which takes 2 off h.
  - `:barrier(:falling)` on h, which sets g to 1.
  - `:change(:rising)` on `g - 0.5`, which sets h to 0.
- Right: all three fire at time 1, and leave the copy on the floor with gravity on. It then stalls
  as `:chattering`, and is never reported below the floor (rule 8).
- Did: all three fired, and then it was `:finished` at 20 with h = -1770.7, and no further event.

**4. One crossing makes its change twice, if its condition jumps and another change is a float away.**
- Input: `solve_with_changes`, for a spring x'' = -1.081 * 1.081 * x from [1, 0], with one output at
  20. Two triggers are `:change(:falling)`, on `x - 0.3` and on
  `(x - (0.1 + 0.2)).if_positive(Lanes.of(1.0), Lanes.of(-1.0))`. The change returns the state as it is.
- Right: x falls through 0.3 four times, so each trigger has four changes (rule 7).
- Did: the second has five, with two at 1.1712336336988733 and 1.1712336336988736. Of 10,000
  frequencies from 1 to 11, 673 give the two triggers different counts. So do 171 with a signed
  square root of `x - 3e-16` beside a plain x. With two linear conditions, none does.

### For the owner to decide
README.md or NOTES.md allows each of these, but a user could be hurt. The first five give no warning.
- **Counting turns of a steady rotation gives the wrong turn.** With θ' = 1 from 0.1, an output at
  100 and `:rising` on `sin θ`, 5 of the 15 crossings are found. A stop with a count of 3 is at 56.45
  and not 25.03, and one with a count of 9 never comes. Should a condition limit the step size?
- **A brief feature in a long step is missed.** With y' = 1 and an output at 100,
  `0.5 - exp(-(y - c)²)` stops only 34 of the 90 copies with c from 5 to 94. A pulse in the rates
  that lasts 1, at those same times, is missed by all 90. Only `max_step` helps.
- **A plain change lets a dying bounce through the floor.** A ball that's dropped from 0.5 and keeps
  0.8 of its speed is `:finished` at time 20, at a height of -1439. A barrier stalls it.
- **Touching balls pass through each other.** A Newton's cradle of three balls, with no gap and a
  plain change for each pair, loses the blow to the first ball on the first swing back, and is
  `:finished`. With barriers it stalls there as chattering. A gap of 1e-9 makes both right.
- **A rocket on its pad can be stopped at lift-off.** With h'' = max(t - c, 0) from rest and a stop
  on h falling, 71 of 1,000 with c from 1 to 11 don't finish.
- **A box that wraps round stalls at its first wall.** With `:change(:falling)` on x, which adds 1, and
  `:change(:rising)` on `x - 1`, which takes 1 off, each sets off the other, and the copy chatters.
- **A tank that drains stalls, and doesn't stop.** y' = -√y from 1, with a stop on y falling, is
  `:not_finite` at time 2.
