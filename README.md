# ensemble
Advances thousands of copies of a small differential equation, one in each SIMD lane, on every core.
Each copy has its own start, parameters, step size, output times and events. The method is
Dormand-Prince 5(4).

Add it to a Stet program with `stet add PATH_TO_THIS_FOLDER local/ensemble`.

```stet
import local/ensemble { Lanes, Start }

// The state is a height and a speed, and the parameter is gravity.
fn fall(_time: Lanes, state: [Lanes; 2], parameters: [Lanes; 1]) -> [Lanes; 2] {
  [state[1], -parameters[0]]
}

fn main() {
  outputs = [1.0, 2.0, 60.0]
  starts = [9.81, 1.62].map(g => Start { state: [10.0, 0.0], parameters: [g], outputs })

  // Stop each copy when its height falls to zero.
  runs = ensemble.solve_with_events(starts, fall, [:stop(:falling)], (_, state, _) => [state[0]])
  for run in runs {
    match run.ending {
      :stopped(_) => Console.print("landed at {run.last.time.to_fixed(3)} s")
      :finished => Console.print("still falling")
      :stalled(why) => Console.print("stalled at {run.last.time} s: {why}")
    }

    for sample in run.samples { Console.print("  {sample.state[0].to_fixed(2)} m at {sample.time} s") }
  }
}
```
```text
landed at 1.428 s
  5.10 m at 1 s
landed at 3.514 s
  9.19 m at 1 s
  6.76 m at 2 s
```
demo/main.stet is a larger example: `stet build demo/main.stet -o tmp/demo && tmp/demo`.

## The calls
`solve(starts, rates, options)`,
`solve_with_events(starts, rates, triggers, conditions, options, skips)` and
`solve_with_changes(starts, rates, triggers, conditions, change, options, skips)` return a `Run` for
each start, in order. You can leave out `options` and `skips`. They fail only for bad times, options
or skips, or if `solve_with_events` is given a change or a barrier.

| Type | What it holds |
|-|-|
| `Start<n, p>` | `state`, `parameters`, `time` (0) and `outputs`. The copy runs forward to its last output time. With no parameters, write `Start<2, 0> { state, outputs }`. |
| `Options<n>` | The tolerances `relative` (1e-6) and `absolute` (1e-9 for each component), `max_step` (none) and `max_tries` (a million). Leave it out, or write `Options<2> { relative: 1e-9 }`. |
| `Trigger` | `:stop(direction)`, `:record(direction)`, `:change(direction)` or `:barrier(direction)`, for a condition that reaches zero while `:falling`, `:rising` or `:either`. |
| `Run<n>` | `samples` at the output times that were reached, `events`, `changes`, the `last` point, the `ending`, and the counts of `accepted` and `rejected` steps. |
| `Change<n>` | The `condition` and `time` of an event whose change was made, and the state `before` and `after` it. |
| `Lanes` | One number from each of 8 copies. It has `+ - * /`, `mul_add`, `abs`, `min`, `max`, `sqrt`, `exp`, `ln`, `sin`, `cos` and `if_positive`. `Lanes.of(x)` makes one from a float, and `map` and `map_with` apply your own function. |

- **No operation on `Lanes` mixes copies,** and none reads one lane. Your functions may be given any
  float, including NaN, so what you pass to `map` mustn't panic.
- **A function that calls this package has to do it for each copy's own number,** as in
  `parameters[0].map(p => integral(p))`, or with `map_with` for two. If the inner call's functions
  use the outer call's `Lanes`, they would mix copies, and the program stops with a panic that says so.
- **That refusal is a spot check, so don't rely on it.** An inner `change` is checked every time. Inner
  rates and conditions are tried at the first start, at the last copy's end, and on one copy's step in
  every 16 tries, or in each of the first 64 if there are at most 8 copies. So a use that only
  matters in between, such as a brief pulse, is missed, and gives every copy the same copy's answer.
  It can't be refused at build time, since a sound function may capture a `Lanes.of(9.81)`.
- **A stall ends only its own copy.** The reason is `:step_too_small` (often a blow-up),
  `:not_finite`, `:too_many_tries` (often a stiff system, which this method doesn't suit) or
  `:chattering` (see below).
- **An event is reported at zero or just before it,** so a landed ball is never below the floor.
  The rates and conditions have to be defined a little past it, as in
  `height.max(Lanes.of(0.0)).sqrt()`, or the copy stalls as it gets there.
- **A condition that comes toward zero and turns away once within a step is judged by its nearest
  approach,** however sharp the turn. So `distance - radius` finds a target that's far smaller than
  a step. The condition may be constant afterwards, as when you switch it off behind a wall. A pass
  within rounding of zero may go either way.
- **A condition that turns more than once in a step, or stays nearly level until it dips, can still
  need `max_step`,** unless it's linear in the time and the state. Steps get very long while the
  state is simple, as in a straight flight, so give each obstacle its own condition.
- **A condition may leave a start at zero very slowly,** as the end of a long chain of compartments
  does. The method's error isn't then taken for a crossing. After a change, it has to outgrow that
  error before it counts as having left.
- **Rates that switch on partway can still give a false event,** if a condition is at or very near
  zero then, and so can a chain of squared rates. Those can carry the computed state steadily the
  wrong way. A rocket that waits on its pad may be stopped at lift-off, so put the floor a little
  lower, well beyond the absolute tolerance, as in `height + 1e-6`. Or start that copy when it lifts.
  Rounding can give one too, if a condition stays within its own rounding of zero for a whole step.

## Passing over crossings
`skips` has a count for each trigger, of the crossings to pass over before it fires. Each is 0 unless
you give them.

```stet
import local/ensemble { Lanes, Start }

// The state is a position and its speed, and the parameter is the angular frequency.
fn spring(_time: Lanes, state: [Lanes; 2], parameters: [Lanes; 1]) -> [Lanes; 2] {
  [state[1], -parameters[0] * parameters[0] * state[0]]
}

fn main() {
  outputs = [100.0]
  starts = [1.0, 2.0].map(w => Start { state: [1.0, 0.0], parameters: [w], outputs })

  // Stop each copy the tenth time that its position falls through zero.
  runs =
    ensemble.solve_with_events(starts, spring, [:stop(:falling)], (_, y, _) => [y[0]], skips: [9])
  for run in runs { Console.print("stopped at {run.last.time.to_fixed(3)} s") }
}
```
```text
stopped at 58.119 s
stopped at 29.060 s
```
- **A crossing is whatever would be an event without the count,** so only the watched direction
  counts. One that's missed, by the limits above, isn't counted.
- **Each copy counts its own crossings,** for each trigger, over its whole run. After that, the
  trigger fires at every crossing.
- **A crossing that's passed over isn't listed, and stops or changes nothing.** Until the trigger
  fires, the steps and samples are those of a run in which it only records, to the last bit.
- **A negative count is refused,** as `:bad_skip` with its trigger's position. So is any count but 0
  for a barrier, since the copy would go through it. Use a plain change for that.

## Changes and barriers
A change gives its copy a new state, and the copy carries on. Your function is given the position of
the trigger that fired. A barrier is a change that has to keep the copy on the side it came from.

```stet
import local/ensemble { Lanes, Start }

// The state is a height, a speed, a switch for gravity and a count of bounces. The last two have a
// rate of zero, so only a change moves them.
fn fall(_time: Lanes, state: [Lanes; 4], _parameters: [Lanes; 1]) -> [Lanes; 4] {
  [state[1], -9.81 * state[2], Lanes.of(0.0), Lanes.of(0.0)]
}

// The parameter is the part of its speed that the ball keeps. Below 0.5 m/s, it comes to rest.
fn bounce(_condition: Int, _time: Lanes, state: [Lanes; 4], parameters: [Lanes; 1]) -> [Lanes; 4] {
  rebound = -parameters[0] * state[1]
  is_moving = (rebound - 0.5).if_positive(Lanes.of(1.0), Lanes.of(0.0))
  [state[0], is_moving * rebound, is_moving, state[3] + 1.0]
}

fn main() {
  outputs = [30.0]
  starts =
    [0.5, 0.8].map(kept => Start { state: [10.0, 0.0, 1.0, 0.0], parameters: [kept], outputs })
  runs =
    ensemble.solve_with_changes(starts, fall, [:barrier(:falling)], (_, y, _) => [y[0]], bounce)
  for run in runs {
    first = run.changes[0]
    Console.print("from {first.before[1].to_fixed(1)} to {first.after[1].to_fixed(1)} m/s")
    Console.print("  {run.ending} after {run.last.state[3]} bounces")
  }
}
```
```text
from -14.0 to 7.0 m/s
  finished after 5 bounces
from -14.0 to 11.2 m/s
  finished after 15 bounces
```
- **The copy goes on as a new one would** from that time and state, and nothing is reported from the
  rest of the interrupted step. The step counts and `max_tries` cover the whole run.
- **A sample at a change's time is from before it,** and the last point is from after it.
- **A condition that has just fired has no event for leaving zero,** whichever way it goes.
- **Events at one time go in the order of their triggers,** each with the state that the changes
  before it have left. If one is a stop, none of their changes is made. If the changes carry another
  condition to or across zero in its direction, that's a further event, listed after them.
- **A copy stalls as `:chattering`** if one change would fire twice at one time, or if it would go
  through a barrier. A change that gives an infinity or a NaN stalls it as `:not_finite`.
- **A copy that rests or slides on a barrier carries on** until something pushes it through. While it
  slides, it may drift to either side by a rounding or so in each step, and a later hop has to be
  higher than that drift. On a curved barrier the method's own error can carry it through, and then
  it stalls. So for those, let the state be the distance along the barrier and the height above it.
- **A hop is too small to follow** once it's no higher than about 32 roundings of the state (7e-13
  for a floor at 100), plus 8 times the gap by which its bounce was located short of zero. That gap
  is about as far as the copy moves in one float of time. So is a hop that's over within about 32
  floats of time, or 1e-20 of the first step. At a barrier the copy then stalls, and at a plain change
  it falls through. A hop that's over within a millionth of that step can't be told from rounding if
  its condition jumps, unless the jump is to about the level that it then keeps.
- **A copy that starts past a barrier isn't held by it, or reported,** however slightly past it is. A
  ball at a height of 0.3 falls through a floor at `0.1 + 0.2`, and is `:finished`.
- **A copy that starts exactly on an `:either` barrier may leave it either way,** with no event. So
  give a barrier its direction, or start the copy a little to one side.
- **The limits on finding events hold for barriers too.** A dip that's missed goes through one. And
  in the steps that lift a copy off a barrier, very gently or as a force switches on, the method's
  own error can put a sample past it, or stall the copy. To avoid that, have the change leave a
  resting copy above the barrier by more than the tolerance.

## Speed
bench/sweeps.stet runs three parameter sweeps, and reads every result. These are milliseconds for a
whole sweep, on a shared Xeon whose times vary by a quarter or more.

| | AVX-512, 4 cores | 1 core | AVX2, 4 cores | 1 core | Peak memory |
|-|-:|-:|-:|-:|-:|
| 50,000 Lorenz systems, 100 outputs | 180 | 640 | 240 | 680 | 186 MB |
| 200,000 projectiles, 2 events | 110 | 300 | 115 | 310 | 152 MB |
| 20,000 driven pendulums, 1 event | 170 | 640 | 280 | 1,050 | 19 MB |

Most of that memory is the results. A plain run, one copy at a time, takes about 100 ns for a step
of the Lorenz system, where the first row takes 5 to 18.

- A call with more than 32 copies is shared among the cores. Set `STET_CORES` to use fewer.
- The conditions are read six times in a step, and dozens more when one has a nearest approach. One
  that begins a first step at zero is read a few more times, or about 30 if it rests there.
- Each system of equations is compiled into its own loop, which adds about 10 s to a build.
- bench/neurons.stet resets 20,000 neurons about 150 times each. That takes 300 ms on 4 cores and
  900 on one, where calling again by hand takes 750 and 1,200.
- `solve_with_changes` doesn't gather a few very slow copies into one block, as the other calls do.
- `solve_with_changes` keeps 16 bytes for each crossing that a copy passes over, until its next change
  or its end. `solve_with_events` keeps nothing, and doesn't locate them.
- bench/odd.stet times tiny and unusual loads, and bench/main.stet times plain runs.

## What's proved, and what's tested
The proofs are about calls that return. They cover the systems in this folder's programs, and any
functions at a few sample sizes from 1 to 16 equations. Stet doesn't prove all sizes at once.

No proof says that a crossing is found. What's proved of stops, changes and counts is about the
crossings that were found, so it doesn't rule out a copy going through an obstacle or a barrier.

Proved of `solve` and `solve_with_events`, whose claims are in ensemble.stet:
- A call fails just when its times, options or skips are bad, or a trigger is a change or a barrier.
  Otherwise there's a run for each start.
- A run's events are in order. If any of them is a stop, the run ends at the first of those. A run
  that stopped has no later sample or event, and its samples are at its first few output times.
- Any other run has a sample for each of its output times up to its last point, and no others. If
  that isn't all of them, it's marked as stalled.
- Whatever the other copies do, a copy's count of accepted steps is what the same number of tries
  would give it alone. So is its last point, unless it stopped.
- Each sample is the start itself, or is on the curve of one of those steps, within its span. That
  step ends at a finite state, and each component's estimated error is within its tolerance. That
  bounds the estimate for one step, and not how far a sample is from the true solution.

Proved of `solve_with_changes`:
- A call fails just when its times, options or skips are bad. Otherwise there's a run for each start.
- A run has a sample for each of its output times up to its last point, and no others. If that isn't
  all of them, it's marked as stalled or stopped. If a stop is among its events, it's marked as
  stopped, and ends at that time with no later event.
- Each sample follows from the latest of the run's `changes` that's earlier, or else from its start.
  It's that point itself, or is on the curve of a step that a new copy would take from there alone,
  and that step is within the tolerance as above.

The last two rely on a check in every call, which panics if a stop or a change is located earlier than
the one before it, or leaves an output time with no sample.

A copy "alone" follows the one-at-a-time method in solo.stet. What's said above of a copy's steps and
its samples' states assumes that your functions don't mix lanes. It's proved that no operation on
`Lanes` does. An inner call can, as described under "The calls". That it's refused is only tested
(test/nesting.sh), and so is that there's no other way (test/mixing.sh).

Proved of single parts of the solver, and not of a whole call. These parts treat a change as a stop,
and what follows it as a new copy:
- A step is accepted only if its new state is finite and each component's estimated error is within
  its tolerance. Only an accepted step changes a copy's time, state or accepted count.
- Only an accepted step gives its copy an event. Each event that's noted is added to its own run,
  and a copy takes no step after the one in which a stop is noted.
- Cutting a run at its stop keeps every sample and event up to it, once each. That includes the
  stop itself, provided that its time isn't NaN.
- Within one step, or at one change, just the first few crossings to be found are marked to be passed
  over: as many as that copy has left for that trigger. Its count goes down by that many.
- Moving a copy to another lane keeps it whole, and leaves the others alone.

Only tested:
- The method itself: its weights, error estimate, curve and choice of step size. The proofs share
  those formulas with the code. They're checked against closed-form answers, the method's order of
  convergence, and a plain one-at-a-time run that shares no code (tests/plain.stet).
- Finding and locating events: that none is missed or made up, that each has the right time and
  state, and that they don't depend on other copies. Passes by a target are checked against known
  crossings, for drawn shapes, sizes and places in a step (tests/obstacles.tests). So are thin films
  (tests/brief_hops.tests), and conditions that leave zero slowly (tests/slow_starts.tests).
- That a run which is marked as stopped has a stop among its events. For `solve_with_events`, also
  that it has a sample for every output time before the stop.
- The rest of what changes do: that each crossing makes its change exactly once, with your
  function's result, the order of events, the last point's state, the step counts, chattering, and
  that no barrier is passed. These are checked against known answers, with crossings that lie within
  rounding of each other, against calling again by hand, and against plain runs of drawn triggers
  (tests/matching_changes.tests). Sliding is checked for drawn walls, forces and pushes (tests/sliding.tests).
- That over a whole run, a count of k makes a trigger first fire at its crossing k + 1, and that the
  run is that of a recording trigger until then. That includes counting a step's crossings in order
  of time, and keeping a count through a change. These are checked against known answers
  (tests/passing_over.tests), and against recording runs and plain runs with drawn counts.
- That a copy ends on the same try as it would alone, and so that its total step counts match. The
  proofs would allow a stall that comes too soon, or gives the wrong reason.
- Whole runs match the plain ones to the last bit. The scripts in test/ check that of the built
  vector code too, with and without AVX-512, on copies that are healthy, blow up, meet a NaN, stall
  or change.
- That the loops end.

Array indexes and counters that aren't proved safe are checked at run time.

The terms and lemmas that the claims use are in solo.stet and proofs/, and `stet doc FILE --code`
prints a file without its proofs. A full `stet prove` takes about 15 minutes, so while you work,
prove one function with `stet prove ensemble.stet NAME`.
