// Ends a run at its first stopping event.
//
// The block reports a whole step's samples before the step's events are located, and it locates
// events in no set order. This is the one place that sorts them and drops what came too late.

import ./ensemble { Event, Point, Run, Trigger }

internal fn cut_at_stop<n>(edit run: Run<n>, triggers: [Trigger]) {
  run.events.sort_by(event => (event.time, event.condition))
  stop = run.events.first_where(event => is_stop(event, triggers)) else return
  (condition, last) = (stop.condition, Point { time: stop.time, state: stop.state })

  run.samples.retain(sample => sample.time <= last.time)
  run.events.retain(event => event.time <= last.time)
  run.last = last
  run.ending = :stopped(condition)
}

fn is_stop<n>(event: Event<n>, triggers: [Trigger]) -> Bool {
  triggers[event.condition] is :stop(_)
}
