// A copy that only slides along a barrier carries on, and one that's pushed through it stalls.

import ensemble { Lanes, Options, Run, Start, solve_with_changes }
import ./helpers { conditions_of, glide }
import ./pucks { wrong_slopes }

test "a puck slides along a straight barrier to its stop, however short its steps" {
  set_time_limit(120s)
  expect wrong_slopes(10, 1000.0, each(0.01, 0.1)) == []
}

test "a sliding puck stalls where its wall bends" {
  set_time_limit(120s)
  expect wrong_slopes(10, 50.0, each(0.01, F64.infinity())) == []
}

test "a sliding puck reaches a stop that's before a bend, even within one step" {
  expect wrong_slopes(1000, 70.0, F64.infinity()) == []
}

test "a puck that's turned along a slanting wall slides on, whatever the rounding" {
  outputs = [1000.0]
  starts = List.filled_by(100, i => Start {
    state: [0.0, 1.0, 1.0, -1.0],
    parameters: [0.1 + 0.037 * F64(i)],
    outputs,
  })

  runs = solve_with_changes(
    starts,
    glide<1>,
    [:barrier(:falling)],
    (_, y, p) => [y[1] - p[0] * y[0]],
    (_, _, y, p) => [y[0], y[1], y[2], p[0] * y[2]],
    Options<4> { max_step: each(F64.infinity(), 10.0) },
  )
  for run in runs { expect run.ending == :finished and run.events.size == 1 }
}

// What acts along the wall. The spring and gravity both turn a puck back.
type Force = coasting | gravity | drag | spring

type Place = Int where -3 <= it <= 3
type Steps = Int where 1 <= it <= 300

// A puck that lands on a sloping wall and slides for about 10 units, in at least this many steps.
data Slider { force: Force, place: Place, steps: Steps, seed: u8 }

const sample_times = [2.0, 4.0, 6.0, 8.0, 10.0]

// The state is x, y, their speeds, and a switch for the force. The parameters are the wall's slope,
// and the place where the puck starts. At the time 5 it gains the speed `push` into the wall.
fn Slider.runs(self, push: F64) -> List<Run<5>> {
  x = F64(@place.sign()) * 5.0.powi(@place.abs())
  starts = List.filled_by(4, i => {
    slope = (F64(@seed) + 0.25 * F64(i) - 100.3) / 70.0
    Start {
      state: [x, slope * x + 0.1, 1.0, slope - 1.0, 0.0],
      parameters: [slope, x],
      outputs: sample_times,
    }
  })

  solve_with_changes(
    starts,
    (_, y, p) => {
      along = y[4] * match @force {
        :coasting => Lanes.of(0.0)
        :gravity => Lanes.of(-0.3)
        :drag => -0.2 * y[2]
        :spring => p[1] - y[0]
      }

      [y[2], y[3], along, p[0] * along, Lanes.of(0.0)]
    },
    [:barrier(:falling), :change(:rising)],
    (t, y, p) => [y[1] - p[0] * y[0], t - 5.0],
    (c, _, y, p) => [
      y[0],
      y[1],
      y[2],
      if c == 0 { p[0] * y[2] } else { y[3] - Lanes.of(push) },
      Lanes.of(1.0),
    ],
    Options<5> { max_step: 10.0 / F64(@steps) },
  )
}

test "a puck slides on, wherever it is and whatever acts along its wall" (slider: Slider) {
  set_time_limit(120s)
  for run in slider.runs(0.0) {
    expect run.ending == :finished and conditions_of(run) == [0, 1]
  }
}

type Gentleness = Int where 0 <= it <= 9

test "a sliding puck stalls when it's pushed, however gently" (slider: Slider, digits: Gentleness) {
  set_time_limit(120s)
  push = 0.1.powi(digits)
  for run in slider.runs(push) {
    expect run.ending == :stalled(:chattering) and conditions_of(run) == [0, 1]
    expect 5.0 <= run.last.time <= 5.0 + 1e-10 / push
  }
}

test "a puck slides on through the origin, where its state has no rounding of its own" {
  // Gravity brings these back through it, within one long step.
  for run in (Slider { force: :gravity, place: 0, steps: 2, seed: 182 }).runs(0.0) {
    expect run.ending == :finished and run.events.size == 2
  }
}
