// A level that sets off from zero may turn and be back across it very soon.

import ensemble { Direction, Lanes, Start, Trigger, solve_with_changes, solve_with_events }
import ./helpers { conditions_of, glide }

// The state is a position and its speed.
fn coast<p>(_t: Lanes, y: [Lanes; 2], _p: [Lanes; p]) -> [Lanes; 2] { [y[1], Lanes.of(0.0)] }

test "a ray is slowed going into a thin film, and has its speed back coming out" {
  outputs = [1e-8]
  starts =
    List.filled_by(1000, i => Start { state: [0.0, 3e8], parameters: [2e-9 * F64(i + 1)], outputs })
  runs = solve_with_changes(
    starts,
    coast<1>,
    [:change(:either)],
    (_, y, p) => [(y[0] - 1.0).abs() - 0.5 * p[0]],
    (_, _, y, _) => [y[0], (1.0 - y[0]).if_positive(y[1] / Lanes.of(1.5), 1.5 * y[1])],
  )
  for i, run in runs {
    expect run.ending == :finished and run.changes.size == 2 and run.last.state[1] == 3e8
    expect run.last.state[0].is_near(3.0 - 0.5 * starts[i].parameters[0], 1e-12)
  }
}

// A level that's below zero in a film. The last three are constant behind it.
type Shape = cone | bowl | cusp | lopsided | capped | switched | spent

// The parameters are the film's two faces.
fn film_level(shape: Shape, x: Lanes, faces: [Lanes; 2]) -> Lanes {
  (ahead, behind) = (faces[0] - x, x - faces[1])
  match shape {
    :cone => ahead.max(behind)
    :bowl => -ahead * behind
    :cusp => ahead.max(behind).map(level => level.sign() * level.abs().sqrt())
    :lopsided => ahead.max(0.1 * behind)
    :capped => ahead.max(behind.min(faces[1] - faces[0]))
    :switched => behind.if_positive(Lanes.of(1.0), ahead)
    :spent => ahead.max(behind.min(Lanes.of(0.0)))
  }
}

type Thinness = Int where 1 <= it <= 11
type Decade = Int where -8 <= it <= 8

// Returns copies that reach their films after going `distance`, which takes them as long as `wait`.
fn rays(distance: F64, wait: F64, thinness: Thinness, outputs: [F64]) -> List<Start<2, 2>> {
  List.filled_by(9, i => {
    face = 1.0 + 0.37 * F64(i)
    Start {
      state: [face - distance, 1.0 / wait],
      parameters: [face, face + F64(i + 1) * 0.1.powi(thinness + 1)],
      outputs,
    }
  })
}

test "each face of a film makes its change once, however thin the film is and whatever its shape" (
  thinness: Thinness,
  decade: Decade,
  is_negated: Bool,
) {
  (shape, wait, sign) = (each(Shape.all), 10.0.powi(decade), if is_negated { -1.0 } else { 1.0 })
  outputs = [5.0 * wait]
  starts = rays(1.0, wait, thinness, outputs)
  runs = solve_with_changes(
    starts,
    coast<2>,
    [:change(:either)],
    (_, y, p) => [Lanes.of(sign) * film_level(shape, y[0], p)],
    (_, _, y, _) => [y[0], 0.75 * y[1]],
  )
  for i, run in runs {
    expect run.ending == :finished and run.changes.size == 2
    for j, change in run.changes {
      expect change.before[0].is_near(starts[i].parameters[j], 1e-14)
    }
  }
}

test "each face of a film makes its change once, if each has a trigger of its own" (
  thinness: Thinness,
  decade: Decade,
) {
  (shape, wait) = (each(Shape.all), 10.0.powi(decade))
  outputs = [5.0 * wait]
  starts = rays(1.0, wait, thinness, outputs)
  runs = solve_with_changes(
    starts,
    coast<2>,
    [:change(:falling), :change(:rising), :record(:either)],
    (_, y, p) => [film_level(shape, y[0], p); 3],
    (_, _, y, _) => [y[0], 0.75 * y[1]],
  )
  for i, run in runs {
    expect conditions_of(run) == [0, 2, 1, 2]
    for j, change in run.changes {
      expect change.before[0].is_near(starts[i].parameters[j], 1e-14)
    }
  }
}

test "a copy that starts on a film's face has its true crossings" (
  thinness: Thinness,
  decade: Decade,
  direction: Direction,
) {
  (shape, wait) = (each(Shape.all), 10.0.powi(decade))
  outputs = [5.0 * wait]
  starts = rays(0.0, wait, thinness, outputs)
  runs = solve_with_events(starts, coast<2>, [Trigger.record(direction)], (_, y, p) => [
    film_level(shape, y[0], p),
  ])
  for i, run in runs {
    face = starts[i].parameters[if direction == :falling { 0 } else { 1 }]
    expect run.events.size == 1 and run.events[0].state[0].is_near(face, 1e-14)
  }
}

test "rounding that's hidden in a condition's formula isn't taken for a hop" {
  // Each copy bounces off a hillside near the origin, where the state has little rounding itself.
  (outputs, shift) = ([0.01], each(1.0, 1000.0))
  starts = List.filled_by(420, i => {
    slope = (shift + F64(i)).cos()
    heading = 1.0.atan2(-slope) + 0.14 * F64(i % 21 - 10)
    Start {
      state: [1e-3 * heading.cos(), 1e-3 * heading.sin(), -heading.cos(), -heading.sin()],
      parameters: [shift + F64(i), slope],
      outputs,
    }
  })

  runs = solve_with_changes(
    starts,
    glide<2>,
    [:barrier(:falling)],
    (_, y, p) => [y[1] - ((y[0] + p[0]).sin() - p[0].sin())],
    (_, _, y, _) => [y[0], y[1], -y[2], -y[3]],
  )
  for run in runs { expect run.ending == :finished and run.events.size == 1 }
}
