// Fires 3,000 balls through the air, and finds the angle that carries each kind the farthest.

import ensemble { Lanes, Run, Start, Trigger }

const speed = 50.0  // In meters a second.
const angle_count = 1000
const balls = [("iron", 0.0005), ("baseball", 0.006), ("tennis", 0.02)]  // With drag per meter.

// The state is the distance, the height, and the speed along each. The parameter is the drag.
fn flight(_time: Lanes, state: [Lanes; 4], parameters: [Lanes; 1]) -> [Lanes; 4] {
  [_, _, forward, up] = state
  slowing = parameters[0] * (forward * forward + up * up).sqrt()
  [forward, up, -slowing * forward, -slowing * up - 9.81]
}

// Stop when the height falls to zero, and note when the upward speed does.
const triggers: [Trigger; 2] = [:stop(:falling), :record(:falling)]

fn conditions(_time: Lanes, state: [Lanes; 4], _parameters: [Lanes; 1]) -> [Lanes; 2] {
  [state[1], state[3]]
}

fn degrees(index: Int) -> F64 { 90.0 * F64(index + 1) / F64(angle_count) }

fn fire(drag: F64) -> List<Run<4>> {
  outputs = [1.0, 60.0]
  var starts = List<Start<4, 1>>()
  for i in 0..angle_count {
    angle = degrees(i).to_radians()
    state = [0.0, 0.0, speed * angle.cos(), speed * angle.sin()]
    starts.push(Start { state, parameters: [drag], outputs })
  }

  ensemble.solve_with_events(starts, flight, triggers, conditions)
}

fn main() {
  for (name, drag) in balls {
    runs = fire(drag)
    for i, run in runs {
      if run.ending is :stalled(why) { Log.line("copy {i} stalled at {run.last.time} s: {why}") }
    }

    best = runs.find_max_by(run => run.last.state[0]) else panic("there's a run for each angle")
    run = runs[best]
    (range, top) = (run.last.state[0], run.events[0].state[1])
    Console.print(
      "{name}: {range.to_fixed(1)} m at {degrees(best).to_fixed(1)}°, peaking at {top.to_fixed(1)} m"
    )
  }
}
