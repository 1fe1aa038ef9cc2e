# Reviews

## 2027-01-07, at a04bfaa
Four bugs, all in finding events, and none in passing over crossings.

Tried, from built programs that import the package:
- 300,000 springs with drawn records, changes and counts, against their known crossings. The marks
  were tied or a few floats apart, at four time scales, and from negative and late start times.
  Five were wrong, all in a condition that isn't smooth, as in bug 4.
- Straight flights through walls and thin slabs, with the same obstacle written in several ways, and
  with a trigger that records and then one that changes.
- Changes that set each other off, touching balls, a box that wraps round, and a dying bounce.
- 2,000 copies of 40 equations with 20 changes (1.4 s), and one copy with a million outputs and up to
  400,000 changes (0.5 s, and in proportion to the changes). There was no panic and no slow case.
- The gaps that README.md and NOTES.md name, which are listed at the end.

Every case below starts at time 0 with the default options, and `t` is the time.

### Bugs
**1. A copy flies through an obstacle whose condition levels off after its dip.**
- Input: `solve_with_events`, y' = 1 from y = 0, one output at 1000, and `:stop(:falling)`. The wall
  is from 200 to 201, and its condition is switched off once the copy is past it:
  `(y - 201.0).if_positive(Lanes.of(1.0), 200.0 - y)`. The same happens with the continuous
  `(200.0 - y).max((y - 201.0).min(Lanes.of(1.0)))`.
- Right: it stops at 200. The condition falls with a slope of 1 all the way to the wall, and turns
  once, so rule 6 covers it. README.md excuses only one that's level *until* it dips.
- Did: `:finished` at 1000, with no event. With the wall at each whole number from 1 to 900, the
  first form misses 826 and the second 799. `(200.0 - y).max(y - 201.0)` misses none.

**2. A crossing soon after a change is lost.**
- Input: `solve_with_changes`, for a ray that crosses a film 500 nm thick. The state is x and its
  speed v, from [0, 3e8], with x' = v, v' = 0 and one output at 1e-8. The trigger is
  `:change(:either)` on `(x - 1.0).abs() - 2.5e-7`. The change divides v by 1.5 if x is below 1, and
  otherwise multiplies it by 1.5.
- Right: two changes, going in and coming out, and a last speed of 3e8 (rule 7). The level turns
  once, and the dip is a billion roundings deep and billions of floats of time long, far above
  README.md's least hop. `:record(:either)` finds both crossings.
- Did: one change, and `:finished` at [2.33333325, 2e8]. A film 2 µm thick is right. It also happens
  at v = 1000, with an output at 2, for `(x - 1000.0).abs() - 1e-6` and the change's test at 1000.

**3. A copy that a later change puts back on its barrier falls through it.**
- Input: `solve_with_changes`, with the state [h, v, g] from [1, 0, 0], h' = v, v' = -9.81 g, g' = 0
  and one output at 20. There are three triggers:
  - `:change(:rising)` on `t - 1.0`, which takes 2 off h.
  - `:barrier(:falling)` on h, which sets g to 1.
  - `:change(:rising)` on `g - 0.5`, which sets h to 0.
- Right: all three fire at time 1, and leave the copy on the floor with gravity on. It then stalls
  as `:chattering`, and is never reported below the floor (rule 8).
- Did: all three fired, and then it was `:finished` at 20 with h = -1770.7, and no further event.

**4. One crossing makes its change twice, if its condition jumps and another change is a float away.**
- Input: `solve_with_changes`, for a spring x'' = -1.081 * 1.081 * x from [1, 0], with one output at
  20. Two triggers are `:change(:falling)`, on `x - 0.3` and on
  `(x - (0.1 + 0.2)).if_positive(Lanes.of(1.0), Lanes.of(-1.0))`. The change returns the state as it is.
- Right: x falls through 0.3 four times, so each trigger has four changes (rule 7).
- Did: the second has five, with two at 1.1712336336988733 and 1.1712336336988736. Of 10,000
  frequencies from 1 to 11, 673 give the two triggers different counts. So do 171 with a signed
  square root of `x - 3e-16` beside a plain x. With two linear conditions, none does.

### For the owner to decide
README.md or NOTES.md allows each of these, but a user could be hurt. The first five give no warning.
- **Counting turns of a steady rotation gives the wrong turn.** With θ' = 1 from 0.1, an output at
  100 and `:rising` on `sin θ`, 5 of the 15 crossings are found. A stop with a count of 3 is at 56.45
  and not 25.03, and one with a count of 9 never comes. Should a condition limit the step size?
- **A brief feature in a long step is missed.** With y' = 1 and an output at 100,
  `0.5 - exp(-(y - c)²)` stops only 34 of the 90 copies with c from 5 to 94. A pulse in the rates
  that lasts 1, at those same times, is missed by all 90. Only `max_step` helps.
- **A plain change lets a dying bounce through the floor.** A ball that's dropped from 0.5 and keeps
  0.8 of its speed is `:finished` at time 20, at a height of -1439. A barrier stalls it.
- **Touching balls pass through each other.** A Newton's cradle of three balls, with no gap and a
  plain change for each pair, loses the blow to the first ball on the first swing back, and is
  `:finished`. With barriers it stalls there as chattering. A gap of 1e-9 makes both right.
- **A rocket on its pad can be stopped at lift-off.** With h'' = max(t - c, 0) from rest and a stop
  on h falling, 71 of 1,000 with c from 1 to 11 don't finish.
- **A box that wraps round stalls at its first wall.** With `:change(:falling)` on x, which adds 1, and
  `:change(:rising)` on `x - 1`, which takes 1 off, each sets off the other, and the copy chatters.
- **A tank that drains stalls, and doesn't stop.** y' = -√y from 1, with a stop on y falling, is
  `:not_finite` at time 2.

## 2027-01-07, second review, at 761c294
Six more bugs. The first four give a wrong answer with no warning, and the last two a false stall.
The code hasn't changed since the review above, whose cases weren't run again.

Tried, from built programs that import the package:
- Ways for a modeler's function to mix copies, events at time 0 from an earlier start, conditions that
  leave zero slowly, and copies that slide along a barrier. The bugs are all in these.
- 40,000 pucks in a box with a round obstacle, from nanometers to megameters across, and from negative
  and late start times. None stalled, left its box or went through the obstacle.
- 90,000 springs with dry friction, at three tolerances. Each had its known number of turns.
- 1,000 dying bounces, with drag, high floors and late starts. No sample was below the floor. With a
  floor at 6.371e6, a start at 1.7e9 and 0.999 of the speed kept, 10 of 16 used up their tries.
- 1,000 copies of 200 equations (0.04 s), and 65,536 copies that stop early in 200,000 outputs (2.3 s).
  There was no panic.

Every case below starts at time 0 with the default options unless it says otherwise, and `t` is the time.

### Bugs
**1. The end of a chain of eight compartments is stopped as empty while it fills.**
- Input: `solve_with_events`, with y0' = -k y0 and yi' = k (y(i-1) - yi) for i from 1 to 7. It has
  k = 1, starts from [1, 0, 0, 0, 0, 0, 0, 0], and has one output at 5 and `:stop(:falling)` on y7.
- Right: it finishes with no event, since y7 is t⁷ exp(-t) / 5040, which is above zero for every t > 0.
  NOTES.md says that while a condition leaves a start at zero, a swing within a step counts only if
  it's well beyond the error of the interpolation. This one is nothing but that error.
- Did: `:stopped(0)` at 0.00058, with no sample. So did all 1,000 copies with k from 0.01 to 10. In a
  chain of ten, `:record(:falling)` lists three events for y7, and none for any other compartment.

**2. A function that calls `solve` gives every copy another copy's answer.**
- Input: `solve`, from y = 0 with one output at 1, for three copies whose parameter is 1, 2 and 3. The
  rate is an integral that the package itself works out, and it compiles:
  ```stet
  fn rates(_t: Lanes, _y: [Lanes; 1], p: [Lanes; 1]) -> [Lanes; 1] {
    outputs = [1.0]
    starts = [Start<1, 0> { state: [0.0], outputs }]
    inner = ensemble.solve(starts, (_, _, _) => [p[0]]) catch _ { return [Lanes.of(0.0)] }
    [Lanes.of(inner[0].last.state[0])]
  }
  ```
- Right: the copies end at 1, 2 and 3, or the program is refused. README.md says that "your functions
  can't mix copies", and rules 1 and 3 rest on that.
- Did: all three were `:finished` at 1. With the first copy's parameter at 5, all three end at 5, and
  with it at NaN, all three are `:finished` at 0.

**3. An event at time 0 comes just before it, so the sample at 0 is wrong or lost.**
- Input: `solve_with_changes`, y' = -0.1 y from y = 10 at time -48, with outputs at 0 and 24. The trigger
  is `:change(:rising)` on `t`, and adds a dose of 100.
- Right: the dose is at 0, and the sample at 0 is 0.0823, since a sample at a change's time is from
  before it. With a stop in place of the change, that sample is kept.
- Did: the dose was at -3.08e-33, and the sample at 0 was 100.0823. With a stop, there's no sample.
  That's so for 8 of the 1,000 whole start times from -1 to -1000. Of 1,000 starts before a dose on
  `t - 12.0`, none is wrong. From -191, with a stop on `t / 24.0` as well, the dose is made at the stop.

**4. A change that does nothing gives another condition a false event as it leaves zero.**
- Input: `solve_with_changes`, y' = 9 t⁸ from y = 0, with one output at 1. The triggers are
  `:change(:rising)` on `t - 0.08`, which returns the state as it is, and `:stop(:falling)` on y.
- Right: it finishes at y = 1, as it does if the first trigger only records. y is t⁹, and never
  falls. The rule is that of bug 1, and carrying on shouldn't add a crossing (rule 7).
- Did: `:stopped(1)` at 0.08, with y = -1.4e-10 and no sample. With the change at 0.01 it's stopped
  later, at 0.0702. Of 100 changes from 0.001 to 0.1, 42 give a false stop, and no record does.

**5. A copy that slides along a barrier stalls long before a bend, and misses its stop.**
- Input: `solve_with_changes`, for a puck [x, y, u, v] with no forces, from [0, 1, 1, -1], with outputs
  at 20, 40 and 100. A wall of slope m = 0.068 bends upward at x = 70. It's `:barrier(:falling)` on
  `y - m * x - (x - 70.0).max(Lanes.of(0.0))`, whose change sets v to `m * u`. The second trigger is
  `:stop(:rising)` on `x - 60.0`.
- Right: it slides along the wall and stops at 60, with two samples, and never reaches the bend. That's
  what it does with no bend. A copy that rests on a barrier carries on until something pushes it through.
- Did: stalled as `:chattering` at 29.11, with one sample. Of 1,000 slopes from 0.001 to 1, 33 stall
  before their stop.

**6. With `max_step`, a copy that slides along a straight barrier stalls with nothing pushing it.**
- Input: the puck of bug 5, with no bend, so that the wall is `y - m * x`. It has m = 0.1, and
  `max_step` is 0.01.
- Right: it stops at 60, as it does with no `max_step`, by the same rule.
- Did: a second event for the wall at 11.85, and then it stalled as `:chattering` at 14.06, with no
  sample. Of the 1,000 slopes, 854 stall before time 59, and 47 do with `max_step` at 0.1.

### For the owner to decide
README.md or NOTES.md allows each of these, but a user could be hurt. The first three give no warning.
- **A copy that starts a rounding past a barrier falls through it.** A ball starts at a height of 0.3,
  going down at 1, under a gravity of 9.81. With `:barrier(:falling)` on a floor at 0.3, it bounces. With
  the floor at `0.1 + 0.2`, it's `:finished` at time 10, at a height of -500, with no event. Should a
  start past a barrier be reported?
- **A copy that starts exactly on an `:either` barrier can leave through it.** That ball falls to -500
  with the floor at 0.3 too.
- **A plain decay is stopped as if it had run out.** y' = -k y from 1, with an output at 100 and a stop
  on y falling, stops for all 1,000 values of k from 1 to 11, and at 23.15 for k = 1. README.md warns
  of false events only for rates that switch on, and for rounding.
- **A rate that switches on at a Unix time stalls a copy that's at rest.** y' goes from 0 to 1 some
  seconds after a start from y = 0 at time 1.7e9. All 100 copies stall as `:step_too_small`, which says
  that they may be blowing up. From 1e8, 39 do, and from 1e7, none.
