// Checks built vector code on copies that blow up, meet a NaN, stall or change, mixed in with
// healthy ones. The scripts in test/ run it, since `stet test` only runs vector code a lane at a
// time.

import ensemble { Ending, Lanes, Options, Run, Start, Trigger }
import random
import ./kicked_balls
import ./plain

// No rate depends on the last component, so it can overflow while its error stays finite.
fn rates(t: Lanes, y: [Lanes; 3], p: [Lanes; 1]) -> [Lanes; 3] {
  [p[0] * y[0] * y[0], 0.01 * (100.0 - t).sqrt() - y[0] * y[1], y[1]]
}

fn plain_rates(t: F64, y: [F64; 3], p: [F64; 1]) -> [F64; 3] {
  [p[0] * y[0] * y[0], 0.01 * (100.0 - t).sqrt() - y[0] * y[1], y[1]]
}

// This is zero when the last component is 4, and NaN when it's below -5.
fn conditions(_t: Lanes, y: [Lanes; 3], _p: [Lanes; 1]) -> [Lanes; 1] {
  [(y[2] + 5.0).sqrt() - 3.0]
}

fn plain_conditions(_t: F64, y: [F64; 3], _p: [F64; 1]) -> [F64; 1] { [(y[2] + 5.0).sqrt() - 3.0] }

const triggers: [Trigger; 1] = [:stop(:rising)]

// Each kind's start, and how it ends when the condition is watched.
table Kind        | time: F64 | state: [F64; 3]            | growth: F64 | ending: Ending {
  healthy         | 0.0       | [1.0, 1.0, 0.0]            | -1.0        | :finished
  stops           | 0.0       | [1.0, 9.0, 0.0]            | -1.0        | :stopped(0)
  blows_up        | 0.0       | [1.0, 1.0, 0.0]            | 1.0         | :stalled(:step_too_small)
  stiff           | 0.0       | [1e6, 1.0, 0.0]            | 0.0         | :stalled(:too_many_tries)
  rate_overflows  | 0.0       | [-50.0, 1e300, 9.0]        | 0.0         | :stalled(:not_finite)
  state_overflows | 99.0      | [0.0, 1e305, 1.7976e308]   | 0.0         | :stalled(:not_finite)
  rate_turns_nan  | 99.0      | [1.0, 1.0, 0.0]            | -1.0        | :stalled(:not_finite)
  level_turns_nan | 0.0       | [1.0, -9.0, 0.0]           | -1.0        | :stalled(:not_finite)
  nan_parameter   | 0.0       | [1.0, 1.0, 0.0]            | F64.nan()   | :stalled(:not_finite)
  infinite_start  | 0.0       | [1.0, 1.0, F64.infinity()] | -1.0        | :stalled(:not_finite)
}

fn Kind.unwatched_ending(self) -> Ending {
  if self is :stops | :level_turns_nan { :finished } else { @ending }
}

const early = [0.0, 0.25, 0.5, 3.0]
const late = [99.0, 99.5, 102.0]

// No two copies are quite alike, so that one can't pass with another's results.
fn start_of(kind: Kind, scale: F64) -> Start<3, 1> {
  [x, y, z] = kind.state
  outputs = if kind.time == 0.0 { early[..] } else { late[..] }
  Start { state: [x, y * scale, z], parameters: [kind.growth * scale], time: kind.time, outputs }
}

// Unlike `==`, text finds a NaN equal to itself. A float prints with all of its precision.
fn is_right(kind: Kind, run: Run<3>, expected: Run<3>, ending: Ending) -> Bool {
  if "{run}" == "{expected}" and run.ending == ending { return true }

  Console.print(
    "A copy of the kind {kind} should end {ending}.\n  built: {run}\n  plain: {expected}"
  )
  false
}

// About one copy in `rarity` is of a random kind, and the rest are healthy.
fn do_copies_agree(count: Size, rarity: Int, options: Options<3>) -> Bool {
  var rng = random.new(count), kinds = List<Kind>(), starts = List<Start<3, 1>>()
  for _ in 0..count {
    kind: Kind = if rng.below(rarity) == 0 { Kind.all[rng.below(Kind.all.size)] } else { :healthy }
    kinds.push(kind)
    starts.push(start_of(kind, 1.0 + rng.float()))
  }

  for i, run in ensemble.solve(starts, rates, options) {
    expected = plain.solve(starts[i], plain_rates, options)
    if not is_right(kinds[i], run, expected, kinds[i].unwatched_ending()) { return false }
  }

  for i, run in ensemble.solve_with_events(starts, rates, triggers, conditions, options) {
    expected = plain.solve_with_events(starts[i], plain_rates, triggers, plain_conditions, options)
    if not is_right(kinds[i], run, expected, kinds[i].ending) { return false }
  }

  true
}

// Of these, some bounce and finish, some chatter, and some are changed to a NaN.
fn do_changes_agree(count: Size, triggers_used: [Trigger; 4], skips: [Int; 4] = [0; 4]) -> Bool {
  (starts, options) = (kicked_balls.balls(count, count), Options<3> { max_tries: 300 })
  for i, run in kicked_balls.solve(starts, triggers_used, options, skips) {
    expected = kicked_balls.solve_plainly(starts[i], triggers_used, options, skips)
    if "{run}" != "{expected}" {
      Console.print("Ball {i} differs.\n  built: {run}\n  plain: {expected}")
      return false
    }
  }

  true
}

fn main() -> u8 {
  with_a_stop: [Trigger; 4] = [
    :change(:either),
    :change(:rising),
    :stop(:rising),
    :barrier(:either),
  ]
  if not (do_changes_agree(5000, kicked_balls.usual_triggers)
      and do_changes_agree(2000, with_a_stop)) {
    return 1
  }

  if not do_changes_agree(2000, with_a_stop, [1, 0, 2, 0]) { return 1 }

  // These are one block, many blocks, and so few slow copies that they stall in the second round.
  for (count, rarity) in [(29, 1), (2000, 1), (5000, 5)] {
    for relative in [1e-3, 1e-6] {
      if not do_copies_agree(count, rarity, Options<3> { relative, max_tries: 1000 }) { return 1 }
    }
  }

  0
}
