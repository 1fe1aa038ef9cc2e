// Compares whole runs with plain ones: the step counts, the endings, and every bit of every state.

import ensemble { Direction, Lanes, Options, Run, Start, Trigger, solve, solve_with_events }
import random
import ./helpers { StopOrRecord }
import ./plain

// A driven van der Pol oscillator. It's stiff when p[0] is large, and blows up when p[0] < 0.
fn rates(t: Lanes, y: [Lanes; 2], p: [Lanes; 1]) -> [Lanes; 2] {
  [y[1], p[0] * (1.0 - y[0] * y[0]) * y[1] - y[0] + t.sin()]
}

fn plain_rates(t: F64, y: [F64; 2], p: [F64; 1]) -> [F64; 2] {
  [y[1], p[0] * (1.0 - y[0] * y[0]) * y[1] - y[0] + t.sin()]
}

// Unlike `==`, this finds a NaN equal to itself. A float prints with all of its precision.
fn shown(run: Run<2>) -> Text { "{run}" }

fn expect_plain_runs(starts: [Start<2, 1>], options: Options<2>) -> List<Run<2>> {
  runs = solve(starts, rates, options)
  expect runs.size == starts.size
  for i, run in runs {
    expect shown(run) == shown(plain.solve(starts[i], plain_rates, options))
  }

  runs
}

test "a mixed ensemble matches plain runs" {
  var rng = random.new(1)
  times = List.filled_by(150, i => List.filled_by(i % 9, _ => 6.0 * rng.float()).sorted())
  var starts = List<Start<2, 1>>()
  for i, outputs in times {
    state = [6.0 * rng.float() - 3.0, rng.float()]
    starts.push(Start { state, parameters: [[0.1, 3.0, 20.0, 1e4, -2.0][i % 5]], outputs })
  }

  runs = expect_plain_runs(starts, Options<2> { relative: each(1e-3, 1e-6), max_tries: 1500 })

  // Otherwise the comparison would show little.
  expect runs.count(run => run.ending == :finished and run.rejected > 0) > 30
  expect runs.any(run => run.ending == :stalled(:too_many_tries))
  expect runs.any(run => run.ending == :stalled(:step_too_small))
}

data Drawn { state: [F64; 2], damping: F64, time: i16, gaps: [u8; 3] }

test "generated copies match plain runs" (drawn: List<Drawn>, digits: u8, is_capped: Bool) {
  times =
    drawn.map(each => List.filled_by(3, j => F64(each.time) + F64(each.gaps[j]) / 64.0).sorted())
  var starts = List<Start<2, 1>>()
  for i, Drawn { state, damping, time, .. } in drawn {
    starts.push(Start { state, parameters: [damping], time: F64(time), outputs: times[i] })
  }

  relative = 0.1.powi(digits % 12)
  max_step = if is_capped { 0.1 } else { F64.infinity() }
  _ = expect_plain_runs(starts, Options<2> {
    relative,
    absolute: [1e-9, 1e-4],
    max_step,
    max_tries: 60,
  })
}

test "a copy that blows up changes no other, whichever lane it's in" {
  outputs = [0.5, 1.0, 2.0]
  var starts = List<Start<2, 1>>()
  for i in 0..20 {
    starts.push(Start { state: [2.0, F64(i + 1)], parameters: [1.0], outputs })
  }

  options = Options<2> { max_tries: 500 }
  before = solve(starts, rates, options)

  bad = each(0, 7, 8, 15, 16, 19)
  starts[bad].parameters = [each(-5.0, -1e300, 1e9, F64.nan(), F64.infinity())]
  for i, run in solve(starts, rates, options) {
    expect if i == bad { run.ending is :stalled(_) } else { shown(run) == shown(before[i]) }
  }
}

const triggers: [Trigger; 3] = [:record(:either), :stop(:falling), :record(:rising)]

fn conditions(t: Lanes, y: [Lanes; 2], p: [Lanes; 1]) -> [Lanes; 3] {
  [y[1], y[0] + 0.5 * p[0] + 1.0, y[0] * y[1] - (5.0 * t).cos()]
}

fn plain_conditions(t: F64, y: [F64; 2], p: [F64; 1]) -> [F64; 3] {
  [y[1], y[0] + 0.5 * p[0] + 1.0, y[0] * y[1] - (5.0 * t).cos()]
}

test "runs with events take the plain runs' steps, and find the same events" {
  var rng = random.new(2)
  outputs = List.filled_by(30, i => 0.25 * F64(i))
  starts = List.filled_by(60, _ => Start {
    state: [2.0 * rng.float(), rng.float()],
    parameters: [4.0 * rng.float()],
    outputs,
  })

  runs = solve_with_events(starts, rates, triggers, conditions)
  expect 10 < runs.count(run => run.ending == :stopped(1)) < 50

  for i, run in runs {
    expected = plain.solve_with_events(
      starts[i],
      plain_rates,
      triggers,
      plain_conditions,
      Options<2> {},
      :by_looking,
    )
    expect Run { ..run, events: expected.events, last: expected.last } == expected
    expect run.last.time.is_near(expected.last.time, 1e-12)
    expect run.events.size == expected.events.size
    for j, event in run.events {
      expect event.condition == expected.events[j].condition
      expect event.time.is_near(expected.events[j].time, 1e-12)
      expect event.state[1].is_near(expected.events[j].state[1], 1e-10)
    }
  }
}

fn expect_plain_events(
  starts: [Start<2, 1>],
  chosen: [Trigger; 3],
  options: Options<2>,
  skips: [Int; 3] = [0; 3],
) -> List<Run<2>> {
  runs = solve_with_events(starts, rates, chosen, conditions, options, skips)
  expect runs.size == starts.size
  for i, run in runs {
    expect shown(run) == shown(
      plain.solve_with_events(
        starts[i],
        plain_rates,
        chosen,
        plain_conditions,
        options,
        skips: skips,
      )
    )
  }

  runs
}

test "events match plain runs to the last bit, from a start at zero too" {
  var rng = random.new(3)
  outputs = List.filled_by(30, i => 0.25 * F64(i))
  starts = List.filled_by(80, i => Start {
    state: [2.0 * rng.float(), F64(i % 3 - 1) * rng.float()],
    parameters: [4.0 * rng.float()],
    outputs,
  })

  chosen = each(triggers, [:record(:falling), :record(:rising), :record(:either)])
  runs = expect_plain_events(starts, chosen, Options<2> { relative: each(1e-1, 1e-5) })
  expect runs.sum(run => run.events.size) > 300
}

test "generated copies find the plain runs' events" (
  drawn: List<Drawn>,
  chosen: [StopOrRecord; 3],
  digits: u8,
) {
  times =
    drawn.map(each => List.filled_by(3, j => F64(each.time) + F64(each.gaps[j]) / 64.0).sorted())
  var starts = List<Start<2, 1>>()
  for i, Drawn { state, damping, time, .. } in drawn {
    starts.push(Start { state, parameters: [damping], time: F64(time), outputs: times[i] })
  }

  _ = expect_plain_events(starts, [chosen[0], chosen[1], chosen[2]], Options<2> {
    relative: 0.1.powi(digits % 8),
    max_tries: 30,
  })
}

type Skip = Int where 0 <= it <= 4

test "generated counts pass over the plain runs' crossings" (
  chosen: [StopOrRecord; 3],
  skips: [Skip; 3],
  seed: u16,
  digits: u8,
) {
  var rng = random.new(seed)
  outputs = [1.0, 4.0, 9.0]
  starts = List.filled_by(10, i => Start {
    state: [4.0 * rng.float() - 2.0, F64(i % 3 - 1) * rng.float()],
    parameters: [rng.float()],
    outputs,
  })

  options = Options<2> { relative: 0.1.powi(1 + digits % 4), max_tries: 30 }
  _ = expect_plain_events(starts, [chosen[0], chosen[1], chosen[2]], options, [
    skips[0],
    skips[1],
    skips[2],
  ])
}

test "with events too, a copy's run is the same alone as among any others" (drawn: List<Drawn>) {
  outputs = [0.1, 1.0, 4.0]
  var starts = List<Start<2, 1>>()
  for i in 0..18 {
    starts.push(Start { state: [0.1 * F64(i) - 1.0, -1.0], parameters: [0.2], outputs })
  }

  for Drawn { state, damping, gaps, .. } in drawn.first_items(20) {
    starts.insert(gaps[0] % 18, Start { state, parameters: [damping], outputs })
  }

  options = Options<2> { relative: 1e-3, max_tries: 12 }
  for i, run in solve_with_events(starts, rates, triggers, conditions, options) {
    expect shown(run)
      == shown(solve_with_events([starts[i]], rates, triggers, conditions, options)[0])
    expect run.samples.map(sample => sample.time) == outputs.filter(time => time <= run.last.time)
    expect run.events.all(event => event.time <= run.last.time)
  }
}

test "an event at a subnormal time doesn't depend on the searches beside it" {
  extreme = Start {
    state: [7.743361050431797e-11, -4.441129014154095e301],
    parameters: [0.0],
    outputs: [4.0],
  }

  starts = [extreme] + List.filled_by(18, i => Start {
    ..extreme,
    state: [0.1 * F64(i) - 1.0, -1.0],
    parameters: [0.2],
  })

  options = Options<2> { relative: 1e-3, max_tries: 12 }
  alone = solve_with_events([extreme], rates, triggers, conditions, options)[0]
  expect alone.events[0].time.is_near(1.74355688e-312, 1e-319)
  expect solve_with_events(starts, rates, triggers, conditions, options)[0] == alone
}

test "slow copies among many quick ones match plain runs" {
  // Every share has a few, so they're handed back, and there are too many for one block.
  (brief, long) = ([0.01], [0.5, 1.0, 2.5, 3.0])
  starts = List.filled_by(300, i => Start {
    state: [2.0 - 0.003 * F64(i), F64(i % 3 - 1)],
    parameters: [[1.0, -2.0, 300.0, 0.1][i % 4]],
    outputs: if i % 7 == 3 { long } else { brief },
  })

  options = Options<2> { max_step: 0.03, max_tries: 130 }
  runs = if each(false, true) {
    expect_plain_events(starts, triggers, options)
  } else {
    expect_plain_runs(starts, options)
  }

  slow = runs.filter(run => run.accepted + run.rejected > 60)
  expect slow.size > 32
  expect slow.any(run => run.ending == :stalled(:too_many_tries))
  expect slow.any(run => run.ending == :finished)
}

test "levels that lift off or hop in their first step match plain runs" {
  // The rate is `(a + b t) t^power`. A negative `b` brings the level back, at a time near `a`.
  outputs = [1.0]
  starts = List.filled_by(100, i => Start {
    state: [0.0],
    parameters: [1e-6 * F64(i + 1), [1.0, -1.0, -3.0][i % 3], F64(i % 8)],
    outputs,
  })

  chosen: [Trigger; 1] = [:record(each(Direction.all))]
  runs = solve_with_events(
    starts,
    (t, _, p) => [(p[0] + p[1] * t) * t.map_with(p[2], (x, power) => x.pow(power))],
    chosen,
    (_, y, _) => y,
  )
  for i, run in runs {
    expected = plain.solve_with_events(
      starts[i],
      (t, _, p) => [(p[0] + p[1] * t) * t.pow(p[2])],
      chosen,
      (_, y, _) => y,
      Options<1> {},
    )
    expect run == expected
  }
}

test "sharp passes match plain runs, beside copies that miss or blow up" {
  // Each level has a corner, where the state passes a mark. The second starts at zero.
  var rng = random.new(4)
  outputs = [1.0, 3.0, 6.0]
  starts = List.filled_by(150, i => Start {
    state: [2.0 * rng.float() - 1.0, rng.float()],
    parameters: [[0.1, 0.5, 3.0, -2.0][i % 4]],
    outputs,
  })

  chosen: [Trigger; 3] = [:record(:either), :record(:falling), :stop(:rising)]
  options = Options<2> { relative: each(1e-2, 1e-5), max_tries: 200 }
  runs = solve_with_events(
    starts,
    rates,
    chosen,
    (t, y, _) => [
      (y[0] - 0.5).abs() - 1e-3,
      t * (y[1].abs().sqrt() - 0.01),
      1e-4 - (y[0] + 1.0).abs(),
    ],
    options,
  )
  for i, run in runs {
    expected = plain.solve_with_events(
      starts[i],
      plain_rates,
      chosen,
      (t, y, _) => [
        (y[0] - 0.5).abs() - 1e-3,
        t * (y[1].abs().sqrt() - 0.01),
        1e-4 - (y[0] + 1.0).abs(),
      ],
      options,
    )
    expect shown(run) == shown(expected)
  }

  expect runs.sum(run => run.events.size) > 300
  expect runs.any(run => run.ending is :stopped(_)) and runs.any(run => run.ending is :stalled(_))
}

test "levels that are constant after a dip match plain runs" {
  outputs = [100.0]
  starts = List.filled_by(99, i => Start { state: [0.0], parameters: [F64(i + 1)], outputs })
  chosen: [Trigger; 2] = [:record(:either), :record(:either)]
  runs = solve_with_events(starts, (t, _, _) => [1.0 + 0.02 * t], chosen, (_, y, p) => {
    past = y[0] - 2.0 * p[0]
    [(past - 0.1).if_positive(Lanes.of(1.0), -past), (-past).max(past.min(Lanes.of(1.0))) - 0.01]
  })

  for i, run in runs {
    expected = plain.solve_with_events(
      starts[i],
      (t, _, _) => [1.0 + 0.02 * t],
      chosen,
      (_, y, p) => {
        past = y[0] - 2.0 * p[0]
        [if past - 0.1 > 0.0 { 1.0 } else { -past }, max(-past, min(past, 1.0)) - 0.01]
      },
      Options<1> {},
    )
    expect run == expected and run.events.size == 4
  }
}

test "brief hops match plain runs, from a start at zero and from a change" {
  // The film is from 1 to the parameter, and every other copy starts on its face.
  outputs = [3.0]
  starts = List.filled_by(60, i => Start {
    state: [F64(i % 2), 1.0],
    parameters: [1.0 + 0.55.powi(i)],
    outputs,
  })

  chosen: [Trigger; 1] = [:change(each(Direction.all))]
  runs = ensemble.solve_with_changes(
    starts,
    (_, y, _) => [y[1], -0.1 * y[1]],
    chosen,
    (_, y, p) => [(1.0 - y[0]).max(y[0] - p[0])],
    (_, _, y, _) => [y[0], 0.75 * y[1]],
  )
  for i, run in runs {
    expected = plain.solve_with_changes(
      starts[i],
      (_, y, _) => [y[1], -0.1 * y[1]],
      chosen,
      (_, y, p) => [max(1.0 - y[0], y[0] - p[0])],
      (_, _, y, _) => [y[0], 0.75 * y[1]],
      Options<2> {},
    )
    expect run == expected
  }
}

// Each component drains into the next. The first is fed like a power of time.
fn fed_chain(t: F64, y: [F64; 9], power: F64) -> [F64; 9] {
  var slopes = y
  for i in 0..9 {
    slopes[i] = (if i == 0 { t.pow(power) } else { y[i - 1] }) - y[i]
  }

  slopes
}

test "slow levels match plain runs, through changes that leave them or move them" {
  // The parameters are the power, the time of the change, and what it multiplies the state by.
  outputs = [1.5]
  starts = List.filled_by(68, i => Start {
    state: [0.0; 9],
    parameters: [F64(i % 17), 0.87.powi(i), [1.0, 0.5, -1.0, 0.0][i % 4]],
    outputs,
  })

  way = Trigger.record(each(Direction.all))
  chosen: [Trigger; 4] = [way, way, way, :change(:rising)]
  runs = ensemble.solve_with_changes(
    starts,
    (t, y, p) => {
      var slopes = y
      for i in 0..9 {
        slopes[i] = (if i == 0 { t.map_with(p[0], (x, k) => x.pow(k)) } else { y[i - 1] }) - y[i]
      }

      slopes
    },
    chosen,
    (t, y, p) => [y[1], y[7], y[8], t - p[1]],
    (_, _, y, p) => {
      var scaled = y
      for i in 0..9 { scaled[i] = y[i] * p[2] }
      scaled
    },
  )
  for i, run in runs {
    expected = plain.solve_with_changes(
      starts[i],
      (t, y, p) => fed_chain(t, y, p[0]),
      chosen,
      (t, y, p) => [y[1], y[7], y[8], t - p[1]],
      (_, _, y, p) => {
        var scaled = y
        for edit x in scaled { x *= p[2] }
        scaled
      },
      Options<9> {},
    )
    expect run == expected
  }
}

test "pucks that slide to a bend match plain runs" {
  // The second trigger is a change that does nothing, partway along.
  outputs = [20.0]
  starts = List.filled_by(20, i => Start {
    state: [0.0, 1.0, 1.0, -1.0],
    parameters: [0.043 * F64(i + 1)],
    outputs,
  })

  chosen: [Trigger; 2] = [:barrier(:falling), :change(:rising)]
  options = Options<4> { max_step: each(0.03, 100.0) }
  runs = ensemble.solve_with_changes(
    starts,
    (_, y, _) => [y[2], y[3], Lanes.of(0.0), Lanes.of(0.0)],
    chosen,
    (t, y, p) => [y[1] - p[0] * y[0] - (y[0] - 15.0).max(Lanes.of(0.0)), t - 14.0],
    (_, _, y, p) => [y[0], y[1], y[2], p[0] * y[2]],
    options,
  )
  for i, run in runs {
    expected = plain.solve_with_changes(
      starts[i],
      (_, y, _) => [y[2], y[3], 0.0, 0.0],
      chosen,
      (t, y, p) => [y[1] - p[0] * y[0] - max(y[0] - 15.0, 0.0), t - 14.0],
      (_, _, y, p) => [y[0], y[1], y[2], p[0] * y[2]],
      options,
    )
    expect run == expected and run.changes.size == 2
  }
}
