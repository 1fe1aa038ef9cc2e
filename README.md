# ensemble
This Stet package solves the same small differential equation from many starting points at once, as
in a parameter sweep. Each of those is a *copy*, with its own state, parameters, step size and output
times. A copy can be stopped or changed when a condition of yours reaches zero, such as a ball's
height. The method is Dormand-Prince 5(4), with one copy in each SIMD lane, on every core.

## A first program
In a new folder, create package.stet with the line `stet 55`, and run
`stet add PATH_TO_THIS_FOLDER local/ensemble`. Then put this in main.stet, and run it with
`stet run main.stet`. It drops a ball on the Earth and on the Moon.

```stet
import local/ensemble { Lanes, Start }

// The state is a height and a speed, and the parameter is gravity.
fn fall(_time: Lanes, state: [Lanes; 2], parameters: [Lanes; 1]) -> [Lanes; 2] {
  [state[1], -parameters[0]]
}

fn main() {
  outputs = [1.0, 2.0, 60.0]
  starts = [9.81, 1.62].map(g => Start { state: [10.0, 0.0], parameters: [g], outputs })

  // Stop each copy when its height falls to zero.
  runs = ensemble.solve_with_events(starts, fall, [:stop(:falling)], (_, state, _) => [state[0]])
  for run in runs {
    match run.ending {
      :stopped(_) => Console.print("landed at {run.last.time.to_fixed(3)} s")
      :finished => Console.print("still falling")
      :stalled(why) => Console.print("stalled at {run.last.time} s: {why}")
    }

    for sample in run.samples { Console.print("  {sample.state[0].to_fixed(2)} m at {sample.time} s") }
  }
}
```
```text
landed at 1.428 s
  5.10 m at 1 s
landed at 3.514 s
  9.19 m at 1 s
  6.76 m at 2 s
```
Use `stet build` for real work, since `stet run` doesn't optimize. In this folder, demo/main.stet is a
larger example, which you can run with `stet build demo/main.stet -o tmp/demo && tmp/demo`.

Read the first few [limits](#limits) before you rely on an event, since some give no warning.

## The calls
| Call | What it does |
|-|-|
| `solve(starts, rates, options)` | It takes each copy forward to its last output time. |
| `solve_with_events(starts, rates, triggers, conditions, options, skips)` | It also records an event, or stops the copy, when a condition reaches zero. |
| `solve_with_changes(starts, rates, triggers, conditions, change, options, skips)` | It can also give the copy a new state there, and carry on. |

Each call returns a `Run` for each start, in order. You can leave out `options` and `skips`. A call
fails only for bad options or skips, for output times that go back or aren't finite, or if
`solve_with_events` is given a change or a barrier.

| Type | What it holds |
|-|-|
| `Start<n, p>` | It has a `state`, `parameters`, a `time` (0) and the `outputs`, which are the times to report. With no parameters, write `Start<2, 0> { state, outputs }`. |
| `Options<n>` | It has the tolerances `relative` (1e-6) and `absolute` (1e-9 for each component), `max_step` (none) and `max_tries` (a million). To set one, write `Options<2> { relative: 1e-9 }`. |
| `Trigger` | It's `:stop(direction)`, `:record(direction)`, `:change(direction)` or `:barrier(direction)`, for a condition that reaches zero while `:falling`, `:rising` or `:either`. |
| `Run<n>` | It has `samples` at the output times that were reached, the `events` and `changes`, the `last` point, the `ending`, and the counts of `accepted` and `rejected` steps. |
| `Change<n>` | It has the `condition` and `time` of an event whose change was made, and the state `before` and `after` it. |
| `Lanes` | It has one number from each of 8 copies. It offers `+ - * /`, `mul_add`, `abs`, `min`, `max`, `sqrt`, `exp`, `ln`, `sin`, `cos` and `if_positive`. `Lanes.of(x)` makes one from a float, and `map` and `map_with` apply your own function. |

A run ends as `:finished`, `:stopped` or `:stalled`. A stall ends only its own copy. Its reason is
`:step_too_small` (often a blow-up), `:not_finite`, `:too_many_tries` (often a stiff system) or
`:chattering` (see "Changes and barriers").

### Your functions
`rates` and `conditions` take the time, the state and the parameters, all as `Lanes`. No operation on
`Lanes` mixes copies, and none reads one lane. Your functions may be given any float, including NaN,
so what you pass to `map` mustn't panic.

A function that calls this package itself has to do it for each copy's own number, as in
`parameters[0].map(p => integral(p))`, or with `map_with` for two numbers. If the inner call's
functions use the outer call's `Lanes`, they would mix copies, and the program stops with a panic
that says so.

### Events
`conditions` returns a level for each trigger. An event is reported where that level is at zero or
just before it, so a landed ball is never below the floor. Events at one time go in the order of
their triggers.

A condition that comes toward zero and turns away once within a step is judged by its nearest
approach, however sharp the turn. So `distance - radius` finds a target that's far smaller than a
step. The condition may be constant afterwards, as when you switch it off behind a wall. A pass within
rounding of zero may go either way.

A condition may leave a start at zero very slowly, as the end of a long chain of compartments does.
The method's error isn't then taken for a crossing.

## Passing over crossings
`skips` has a count for each trigger, of the crossings to pass over before it fires. Each is 0 unless
you give them.

```stet
import local/ensemble { Lanes, Start }

// The state is a position and its speed, and the parameter is the angular frequency.
fn spring(_time: Lanes, state: [Lanes; 2], parameters: [Lanes; 1]) -> [Lanes; 2] {
  [state[1], -parameters[0] * parameters[0] * state[0]]
}

fn main() {
  outputs = [100.0]
  starts = [1.0, 2.0].map(w => Start { state: [1.0, 0.0], parameters: [w], outputs })

  // Stop each copy the tenth time that its position falls through zero.
  runs =
    ensemble.solve_with_events(starts, spring, [:stop(:falling)], (_, y, _) => [y[0]], skips: [9])
  for run in runs { Console.print("stopped at {run.last.time.to_fixed(3)} s") }
}
```
```text
stopped at 58.119 s
stopped at 29.060 s
```
A crossing is whatever would be an event without the count, so only the watched direction counts.
Each copy counts its own crossings, for each trigger, over its whole run. After that, the trigger
fires at every crossing.

A crossing that's passed over isn't listed, and stops or changes nothing. Until the trigger fires, the
steps and samples are those of a run in which it only records, to the last bit.

A negative count is refused, as `:bad_skip` with its trigger's position. So is any count but 0 for a
barrier, since the copy would go through it. Use a plain change for that.

## Changes and barriers
A change gives its copy a new state, and the copy carries on. Your function is given the position of
the trigger that fired. A barrier is a change that has to keep the copy on the side it came from.

```stet
import local/ensemble { Lanes, Start }

// The state is a height, a speed, a switch for gravity and a count of bounces. The last two have a
// rate of zero, so only a change moves them.
fn fall(_time: Lanes, state: [Lanes; 4], _parameters: [Lanes; 1]) -> [Lanes; 4] {
  [state[1], -9.81 * state[2], Lanes.of(0.0), Lanes.of(0.0)]
}

// The parameter is the part of its speed that the ball keeps. Below 0.5 m/s, it comes to rest.
fn bounce(_condition: Int, _time: Lanes, state: [Lanes; 4], parameters: [Lanes; 1]) -> [Lanes; 4] {
  rebound = -parameters[0] * state[1]
  is_moving = (rebound - 0.5).if_positive(Lanes.of(1.0), Lanes.of(0.0))
  [state[0], is_moving * rebound, is_moving, state[3] + 1.0]
}

fn main() {
  outputs = [30.0]
  starts =
    [0.5, 0.8].map(kept => Start { state: [10.0, 0.0, 1.0, 0.0], parameters: [kept], outputs })
  runs =
    ensemble.solve_with_changes(starts, fall, [:barrier(:falling)], (_, y, _) => [y[0]], bounce)
  for run in runs {
    first = run.changes[0]
    Console.print("from {first.before[1].to_fixed(1)} to {first.after[1].to_fixed(1)} m/s")
    Console.print("  {run.ending} after {run.last.state[3]} bounces")
  }
}
```
```text
from -14.0 to 7.0 m/s
  finished after 5 bounces
from -14.0 to 11.2 m/s
  finished after 15 bounces
```
- The copy goes on as a new one would from that time and state, and nothing is reported from the rest
  of the interrupted step. The step counts and `max_tries` cover the whole run.
- A sample at a change's time is from before it, and the last point is from after it.
- A condition that has just fired has no event for leaving zero, whichever way it goes.
- Each of the events at one time has the state that the changes before it have left. If one is a
  stop, none of their changes is made. If the changes carry another condition to or across zero in its
  direction, that's a further event, which is listed after them.
- A copy stalls as `:chattering` if one change would fire twice at one time, or if it would go through
  a barrier. A change that gives an infinity or a NaN stalls it as `:not_finite`.
- A copy that rests or slides on a barrier carries on until something pushes it through.

## Limits
The likeliest come first. A crossing that's missed isn't counted by `skips`, and takes its copy through
a barrier.

1. **A long step can miss a crossing, or a brief pulse in the rates.** Steps get very long while the
   state is simple, and a condition doesn't shorten them. So a condition can lose crossings if it turns
   more than once in a step, or stays nearly level until it dips, unless it's linear in the time and the
   state. A steady rotation that's watched by its sine loses most of its turns. Set `max_step` below the
   length of a pulse, or the time between a condition's turns, and give each obstacle its own condition.
2. **A stiff system uses up its tries,** since this method doesn't suit one. Raise `max_tries` if it's
   only mildly stiff.
3. **A copy stalls if its rates or conditions aren't defined a little past its event.** A tank with
   y' = -√y stalls as `:not_finite` when it empties, and doesn't stop. Write
   `y.max(Lanes.of(0.0)).sqrt()`.
4. **A decay below the absolute tolerance can be stopped as empty.** A dip across zero that's only the
   method's error is an event, so y' = -y from 1 is stopped at time 23 by a stop on y falling. Put the
   mark well beyond that tolerance: `y - 1e-6` stops it when it's nearly gone, and `y + 1e-6` never does.
5. **A dying bounce falls through a plain change, and stalls at a barrier.** Use a barrier, and have its
   change bring a slow copy to rest, as the example above does. A hop is too small to follow once it's no
   higher than about 32 roundings of the state (7e-13 for a floor at 100), plus 8 times as far as the copy
   moves in one float of time. So is one that's over within about 32 floats of time, or 1e-20 of the first
   step. If its condition jumps, so is one that's over within a millionth of that step, unless the jump
   is to about the level that it then keeps.
6. **Balls that touch, and a box that wraps round, need a small gap.** Without one, the balls of a
   Newton's cradle can pass through each other, or stall if they have barriers. Each wall of the box sets
   off the other, and the copy stalls. Leave a gap of about 1e-9, as in `x + 1e-9` and `x - 1.0 - 1e-9`.
7. **A barrier doesn't hold a copy that starts past it,** however slightly, and doesn't report it. A ball
   at a height of 0.3 falls through a floor at `0.1 + 0.2`, and is `:finished`. A copy that starts exactly
   on an `:either` barrier may leave it either way, with no event. Start the copy a little to its own
   side, and give the barrier its direction.
8. **Rates that switch on partway can give a false event,** if a condition is at or very near zero then.
   So can a chain of squared rates, and a condition that stays within its own rounding of zero for a
   whole step. A rocket that waits on its pad may be stopped at lift-off. Put the floor lower by well
   over the absolute tolerance, as in `height + 1e-6`, or start that copy when it lifts.
9. **A small swing that starts at exactly zero can lose crossings,** even if its condition is linear.
   That's when it swings by under about a thousandth of its state. A ripple of 0.1 on a state that starts
   at 300 can lose all of its crossings of 300. Set `max_step` to about a tenth of its period.
10. **A copy can stall on a curved barrier** as it slides, since the method's own error can carry it
    through. Let the state be the distance along the barrier and the height above it. On any barrier, a
    sliding copy may drift to either side by a rounding or so in each step, and a later hop has to be
    higher than that drift.
11. **A copy that lifts off a barrier can have a sample past it, or stall.** That's the method's own
    error, when the copy lifts very gently or as a force switches on. Have the change leave a resting
    copy above the barrier by more than the tolerance.
12. **A rate that switches on at a Unix time can stall a copy at rest,** as `:step_too_small`. Floats
    near 1.7e9 are too far apart for the short steps that the switch needs. Measure time from the start
    of the run.
13. **A slow condition's event for leaving zero can be late after a change.** The condition has to
    outgrow the error of the state at that change, and has no such event if it stays that small. Watch a
    mark that's above the absolute tolerance.
14. **An event at time 0 can come just before it,** by about 1e-33, if its copy starts earlier. A sample
    at 0 is then from after the change, or is lost to the stop, and a change can be made although a stop
    is also due at 0. Shift the times so that no event is at exactly 0.
15. **A condition that jumps can fire twice for one crossing,** if another change is within a float or
    so of it. So can one that's infinitely steep there, such as a signed square root. Write it to pass
    smoothly through zero, as `x - mark` does.
16. **A barrier doesn't hold a copy that a later change puts back exactly on it.** That's when one change
    carries the copy past the barrier, the barrier's own change leaves it there, and a third puts it back,
    all at one time. It can then fall through with no event. Put it back a little above, such as by 1e-9.
17. **A brief mixing of copies can go unnoticed,** since the refusal of an inner call is a spot check. An
    inner `change` is checked every time. Inner rates and conditions are tried at the first start, at the
    last copy's end, and on one copy's step in every 16 tries, or in each of the first 64 if there are at
    most 8 copies. A use of the outer `Lanes` that only matters in between gives every copy the same
    copy's answer. Always make an inner call within `map` or `map_with`.

## Speed
bench/sweeps.stet runs three parameter sweeps, and reads every result. These are milliseconds for a
whole sweep, on a shared Xeon whose times vary by a quarter or more.

| | AVX-512, 4 cores | 1 core | AVX2, 4 cores | 1 core | Peak memory |
|-|-:|-:|-:|-:|-:|
| 50,000 Lorenz systems, 100 outputs | 180 | 640 | 240 | 680 | 186 MB |
| 200,000 projectiles, 2 events | 110 | 300 | 115 | 310 | 152 MB |
| 20,000 driven pendulums, 1 event | 170 | 640 | 280 | 1,050 | 19 MB |

Most of that memory is the results. A plain run, one copy at a time, takes about 100 ns for a step
of the Lorenz system, where the first row takes 5 to 18.

- A call with more than 32 copies is shared among the cores. Set `STET_CORES` to use fewer.
- The conditions are read six times in a step, and dozens more when one has a nearest approach. One
  that begins a first step at zero is read a few more times, or about 30 if it rests there.
- Each system of equations is compiled into its own loop, which adds about 10 s to a build.
- bench/neurons.stet resets 20,000 neurons about 150 times each. That takes 300 ms on 4 cores and
  900 on one, where calling again by hand takes 750 and 1,200.
- `solve_with_changes` doesn't gather a few very slow copies into one block, as the other calls do.
- `solve_with_changes` keeps 16 bytes for each crossing that a copy passes over, until its next change
  or its end. `solve_with_events` keeps nothing, and doesn't locate them.
- bench/odd.stet times tiny and unusual loads, and bench/main.stet times plain runs.

## What's proved, and what's tested
The proofs are about calls that return. They cover the systems in this folder's programs, and any
functions at a few sample sizes from 1 to 16 equations. Stet doesn't prove all sizes at once.

No proof says that a crossing is found. What's proved of stops, changes and counts is about the
crossings that were found, so it doesn't rule out a copy going through an obstacle or a barrier.

These are proved of `solve` and `solve_with_events`, whose claims are in ensemble.stet:
- A call fails just when its times, options or skips are bad, or a trigger is a change or a barrier.
  Otherwise there's a run for each start.
- A run's events are in order. If any of them is a stop, the run ends at the first of those. A run
  that stopped has no later sample or event, and its samples are at its first few output times.
- Any other run has a sample for each of its output times up to its last point, and no others. If
  that isn't all of them, it's marked as stalled.
- Whatever the other copies do, a copy's count of accepted steps is what the same number of tries
  would give it alone. So is its last point, unless it stopped.
- Each sample is the start itself, or is on the curve of one of those steps, within its span. That
  step ends at a finite state, and each component's estimated error is within its tolerance. That
  bounds the estimate for one step, and not how far a sample is from the true solution.

These are proved of `solve_with_changes`:
- A call fails just when its times, options or skips are bad. Otherwise there's a run for each start.
- A run has a sample for each of its output times up to its last point, and no others. If that isn't
  all of them, it's marked as stalled or stopped. If a stop is among its events, it's marked as
  stopped, and ends at that time with no later event.
- Each sample follows from the latest of the run's `changes` that's earlier, or else from its start.
  It's that point itself, or is on the curve of a step that a new copy would take from there alone,
  and that step is within the tolerance as above.

The last two rely on a check in every call, which panics if a stop or a change is located earlier than
the one before it, or leaves an output time with no sample.

A copy "alone" follows the one-at-a-time method in solo.stet. What's said above of a copy's steps and
its samples' states assumes that your functions don't mix lanes. It's proved that no operation on
`Lanes` does. An inner call can, as described under "Your functions". That it's refused is only tested
(test/nesting.sh), and so is that there's no other way (test/mixing.sh).

These are proved of single parts of the solver, and not of a whole call. Those parts treat a change as
a stop, and what follows it as a new copy:
- A step is accepted only if its new state is finite and each component's estimated error is within
  its tolerance. Only an accepted step changes a copy's time, state or accepted count.
- Only an accepted step gives its copy an event. Each event that's noted is added to its own run,
  and a copy takes no step after the one in which a stop is noted.
- Cutting a run at its stop keeps every sample and event up to it, once each. That includes the
  stop itself, provided that its time isn't NaN.
- Within one step, or at one change, just the first few crossings to be found are marked to be passed
  over: as many as that copy has left for that trigger. Its count goes down by that many.
- Moving a copy to another lane keeps it whole, and leaves the others alone.

The rest is only tested:
- The method's weights, error estimate, curve and choice of step size are only tested, since the proofs
  share those formulas with the code. They're checked against closed-form answers, the method's order of
  convergence, and a plain one-at-a-time run that shares no code (tests/plain.stet).
- Tests check that no event is missed or made up, that each has the right time and state, and that they
  don't depend on other copies. Passes by a target are checked against known crossings, for drawn shapes,
  sizes and places in a step (tests/obstacles.tests). So are thin films (tests/brief_hops.tests), and
  conditions that leave zero slowly (tests/slow_starts.tests).
- Tests check that a run which is marked as stopped has a stop among its events. For
  `solve_with_events`, they also check that it has a sample for every output time before the stop.
- Tests check that each crossing makes its change exactly once, with your function's result, and that no
  barrier is passed. They also cover the order of events, the last point's state, the step counts and
  chattering. They use known answers, crossings that lie within rounding of each other, calling again by
  hand, and plain runs of drawn triggers (tests/matching_changes.tests). Sliding is checked for drawn
  walls, forces and pushes (tests/sliding.tests).
- Tests check that over a whole run, a count of k makes a trigger first fire at its crossing k + 1, and
  that the run is that of a recording trigger until then. That includes counting a step's crossings in
  order of time, and keeping a count through a change. They use known answers
  (tests/passing_over.tests), and recording runs and plain runs with drawn counts.
- Tests check that a copy ends on the same try as it would alone, and so that its total step counts
  match. The proofs would allow a stall that comes too soon, or gives the wrong reason.
- Whole runs match the plain ones to the last bit. The scripts in test/ check that of the built vector
  code too, with and without AVX-512, on copies that are healthy, blow up, meet a NaN, stall or change.
- The loops aren't proved to end.

Array indexes and counters that aren't proved safe are checked at run time.

The terms and lemmas that the claims use are in solo.stet and proofs/, and `stet doc FILE --code`
prints a file without its proofs. `stet test --scripts` runs all the tests. A full `stet prove` takes
about 20 minutes, so while you work, prove one function with `stet prove ensemble.stet NAME`.
