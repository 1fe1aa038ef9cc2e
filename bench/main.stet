// Times 20,000 copies of the Lorenz system against plain runs, and checks that they agree. It also
// checks loads with events, against plain runs or what's known of their answers.

import ensemble { Lanes, Options, Run, Start, Trigger }
import /tests/plain

const copies = 20_000

fn lorenz(_t: Lanes, y: [Lanes; 3], p: [Lanes; 1]) -> [Lanes; 3] {
  [10.0 * (y[1] - y[0]), y[0] * (p[0] - y[2]) - y[1], y[0] * y[1] - (8.0 / 3.0) * y[2]]
}

fn plain_lorenz(_t: F64, y: [F64; 3], p: [F64; 1]) -> [F64; 3] {
  [10.0 * (y[1] - y[0]), y[0] * (p[0] - y[2]) - y[1], y[0] * y[1] - (8.0 / 3.0) * y[2]]
}

// Prints the best of three times.
fn timed<n>(name: Str, work: fn() -> List<Run<n>> fails ensemble.Problem) -> List<Run<n>> {
  var runs = List<Run<n>>(), best = F64.infinity()
  for _ in 0..3 {
    began = Clock.monotonic()
    runs = work()
    best = min(best, (Clock.monotonic() - began).float_seconds())
  }

  tries = runs.sum(run => run.accepted + run.rejected)
  each_try = (best * 1e9 / F64(tries)).to_fixed(1)
  Console.print(
    "{name.pad_end(28)} {(best * 1e3).to_fixed(1).pad_start(6)} ms  {each_try} ns a step"
  )
  runs
}

fn does_lorenz_agree(output_count: Size) -> Bool {
  outputs = List.filled_by(output_count, i => 10.0 * F64(i + 1) / F64(output_count))
  var starts = List<Start<3, 1>>()
  for i in 0..copies {
    starts.push(Start {
      state: [1.0, 1.0, 1.0],
      parameters: [50.0 * F64(i) / F64(copies)],
      outputs,
    })
  }

  name = "Lorenz, {output_count.with_noun("output", "outputs")}"
  fast = timed(name, () => ensemble.solve(starts, lorenz))
  slow = timed(
    "{name}, plain",
    () => starts.map(start => plain.solve(start, plain_lorenz, Options<3> {})),
  )
  fast == slow
}

// Each copy crosses a plane about 13 times.
fn are_crossings_on_plane() -> Bool {
  outputs = [10.0]
  var starts = List<Start<3, 1>>()
  for i in 0..copies {
    starts.push(Start { state: [1.0, 1.0, 1.0 + F64(i) * 1e-3], parameters: [28.0], outputs })
  }

  runs = timed(
    "Lorenz, recording crossings",
    () => ensemble.solve_with_events(starts, lorenz, [:record(:rising)], (_, y, _) => [
      y[2] - 27.0,
    ]),
  )
  runs.all(
    run => not run.events.is_empty()
      and run.events.all(event => event.state[2].is_near(27.0, 1e-11))
  )
}

// These have sines, two kinds of event, a start at zero, and a few slow copies in each share.
fn do_pendulums_agree() -> Bool {
  (brief, long) = ([1.0, 2.0, 5.0], [1.0, 30.0, 200.0])
  starts = List.filled_by(copies, i => Start {
    state: [3.0 * F64(i) / F64(copies), 0.0],
    parameters: [0.1 * F64(i % 17)],
    outputs: if i % 100 == 0 { long } else { brief },
  })

  triggers: [Trigger; 2] = [:record(:either), :stop(:falling)]
  fast = timed(
    "Pendulums, with events",
    () => ensemble.solve_with_events(
      starts,
      (t, y, p) => [y[1], p[0] * t.cos() - 0.5 * y[1] - y[0].sin()],
      triggers,
      (_, y, _) => [y[1], y[0] + 1.5],
    ),
  )
  slow = timed(
    "Pendulums, plain",
    () => starts.map(
      start => plain.solve_with_events(
        start,
        (t, y, p) => [y[1], p[0] * t.cos() - 0.5 * y[1] - y[0].sin()],
        triggers,
        (_, y, _) => [y[1], y[0] + 1.5],
        Options<2> {},
      )
    ),
  )
  fast == slow
    and fast.any(run => run.ending == :stopped(1))
    and fast.any(run => run.accepted > 500)
}

// These runs take a few steps each, so most of the time goes on starting and stopping them.
fn do_balls_land() -> Bool {
  outputs = [1000.0]
  var starts = List<Start<2, 0>>()
  for i in 0..copies { starts.push(Start { state: [F64(i + 1), 0.0], outputs }) }

  runs = timed(
    "Falling balls, stopping",
    () => ensemble.solve_with_events(
      starts,
      (_, y, _) => [y[1], Lanes.of(-2.0)],
      [:stop(:falling)],
      (_, y, _) => [y[0]],
    ),
  )
  for i, run in runs {
    if not run.last.time.is_near(F64(i + 1).sqrt(), 1e-10) { return false }
  }

  true
}

// Each ball's target is on its path or beside it, and is far smaller than a step.
fn do_hits_agree() -> Bool {
  outputs = [3.0, 5.0, 6.0]
  starts = List.filled_by(copies, i => {
    time = 1.0 + 4.0 * F64(i) / F64(copies)
    parameters = [20.0 * time, (30.0 - 5.0 * time) * time + F64(i % 2)]
    Start { state: [0.0, 0.0, 30.0], parameters, outputs }
  })

  triggers: [Trigger; 1] = [:stop(:falling)]
  fast = timed(
    "Small targets, stopping",
    () => ensemble.solve_with_events(
      starts,
      (_, y, _) => [Lanes.of(20.0), y[2], Lanes.of(-10.0)],
      triggers,
      (_, y, p) => [((y[0] - p[0]) * (y[0] - p[0]) + (y[1] - p[1]) * (y[1] - p[1])).sqrt() - 0.5],
    ),
  )
  for i, run in fast {
    slow = plain.solve_with_events(
      starts[i],
      (_, y, _) => [20.0, y[2], -10.0],
      triggers,
      (_, y, p) => [((y[0] - p[0]) * (y[0] - p[0]) + (y[1] - p[1]) * (y[1] - p[1])).sqrt() - 0.5],
      Options<3> {},
    )
    if run != slow or (run.ending == :stopped(0)) != (i % 2 == 0) { return false }
  }

  true
}

fn main() -> u8 {
  if does_lorenz_agree(1)
      and does_lorenz_agree(100)
      and are_crossings_on_plane()
      and do_pendulums_agree()
      and do_balls_land()
      and do_hits_agree() {
    return 0
  }

  Log.line("the last runs were wrong")
  1
}
