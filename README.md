# ensemble
Advances thousands of copies of a small differential equation, one in each SIMD lane, on every core.
Each copy has its own start, parameters, step size, output times and events. The method is
Dormand-Prince 5(4).

Add it to a Stet program with `stet add PATH_TO_THIS_FOLDER local/ensemble`.

```stet
import local/ensemble { Lanes, Start }

// The state is a height and a speed, and the parameter is gravity.
fn fall(_time: Lanes, state: [Lanes; 2], parameters: [Lanes; 1]) -> [Lanes; 2] {
  [state[1], -parameters[0]]
}

fn main() {
  outputs = [1.0, 2.0, 60.0]
  starts = [9.81, 1.62].map(g => Start { state: [10.0, 0.0], parameters: [g], outputs })

  // Stop each copy when its height falls to zero.
  runs = ensemble.solve_with_events(starts, fall, [:stop(:falling)], (_, state, _) => [state[0]])
  for run in runs {
    match run.ending {
      :stopped(_) => Console.print("landed at {run.last.time.to_fixed(3)} s")
      :finished => Console.print("still falling")
      :stalled(why) => Console.print("stalled at {run.last.time} s: {why}")
    }

    for sample in run.samples { Console.print("  {sample.state[0].to_fixed(2)} m at {sample.time} s") }
  }
}
```
```text
landed at 1.428 s
  5.10 m at 1 s
landed at 3.514 s
  9.19 m at 1 s
  6.76 m at 2 s
```
demo/main.stet is a larger example: `stet build demo/main.stet -o tmp/demo && tmp/demo`.

## The calls
`solve(starts, rates, options)` and `solve_with_events(starts, rates, triggers, conditions, options)`
return a `Run` for each start, in order. They fail only for bad times or options.

| Type | What it holds |
|-|-|
| `Start<n, p>` | `state`, `parameters`, `time` (0) and `outputs`. The copy runs forward to its last output time. With no parameters, write `Start<2, 0> { state, outputs }`. |
| `Options<n>` | The tolerances `relative` (1e-6) and `absolute` (1e-9 for each component), `max_step` (none) and `max_tries` (a million). Leave it out, or write `Options<2> { relative: 1e-9 }`. |
| `Trigger` | `:stop(direction)` or `:record(direction)`, for a condition that reaches zero while `:falling`, `:rising` or `:either`. |
| `Run<n>` | `samples` at the output times that were reached, `events`, the `last` point, the `ending`, and the counts of `accepted` and `rejected` steps. |
| `Lanes` | One number from each of 8 copies. It has `+ - * /`, `mul_add`, `abs`, `min`, `max`, `sqrt`, `exp`, `ln`, `sin`, `cos` and `if_positive`. `Lanes.of(x)` makes one from a float, and `map` and `map_with` apply your own function. |

- **Your functions can't mix copies,** since `Lanes` has no way to read one lane. They may be given
  any float, including NaN, so what you pass to `map` mustn't panic.
- **A stall ends only its own copy.** The reason is `:step_too_small` (often a blow-up),
  `:not_finite` or `:too_many_tries` (often a stiff system, which this method doesn't suit).
- **An event is reported at zero or just before it,** so a landed ball is never below the floor.
  The rates and conditions have to be defined a little past it, as in
  `height.max(Lanes.of(0.0)).sqrt()`, or the copy stalls as it gets there.
- **A condition that crosses zero and comes back within a step is found,** if it's linear in the
  time and the state, or smooth over a step. For one that changes much faster than the state does,
  set `max_step`.

## Speed
bench/sweeps.stet runs three parameter sweeps, and reads every result. These are milliseconds for a
whole sweep, on a shared Xeon whose times vary by a quarter or more.

| | AVX-512, 4 cores | 1 core | AVX2, 4 cores | 1 core | Peak memory |
|-|-:|-:|-:|-:|-:|
| 50,000 Lorenz systems, 100 outputs | 180 | 640 | 240 | 680 | 186 MB |
| 200,000 projectiles, 2 events | 110 | 300 | 115 | 310 | 152 MB |
| 20,000 driven pendulums, 1 event | 170 | 640 | 280 | 1,050 | 19 MB |

Most of that memory is the results. A plain run, one copy at a time, takes about 100 ns for a step
of the Lorenz system, where the first row takes 5 to 18.

- A call with more than 32 copies is shared among the cores. Set `STET_CORES` to use fewer.
- Each system of equations is compiled into its own loop, which adds about 10 s to a build.
- bench/odd.stet times tiny and unusual loads, and bench/main.stet times plain runs.

## What's proved, and what's tested
Proved, for the sizes of system that the programs here use (2 to 4 equations, and 12):
- When the solver moves copies on, a copy's time, state and accepted count change only if its step
  was judged acceptable. Looking for NaNs in the conditions never makes a step acceptable.
- A run with a stopping event ends at the earliest one. No later sample or event is left in it, and
  no earlier sample is dropped.

Only tested:
- The judgment itself: a step is acceptable only if its new state is finite and each component's
  estimated error is within its tolerance. control.stet has this as two `tested` claims.
- The loop that joins those pieces, moving copies between lanes and cores, the error estimate, and
  finding and locating events. They're checked against closed-form answers and the method's order
  of convergence.
- Step counts, endings, samples and events match a plain one-at-a-time run (tests/plain.stet) to the
  last bit. The scripts in test/ check that of the built vector code too, on one core and on all.
- A copy's results are the same alone as among others, including ones that blow up.
- That the loops end.

Array indexes and counters that aren't proved safe are checked at run time.
