// Ends a run at its first stopping event.
//
// The block reports a whole step's samples before the step's events are located, and it locates
// events in no set order. This is the one place that sorts them and drops what came too late.

import ./ensemble { Event, Point, Run, Trigger }

internal fn cut_at_stop<n>(edit run: Run<n>, triggers: [Trigger]) {
  // A run with a stopping event ends at one. Any other run ends as it did.
  claim if (old run.events).any(event => is_stop(event, triggers)) {
    run.ending is :stopped(c)
      and (any event in old run.events {
        is_stop(event, triggers)
          and event.condition == c
          and identical(run.last, Point { time: event.time, state: event.state })
      })
  } else {
    run.ending == old run.ending
      and identical(run.last, old run.last)
      and identical(run.samples, old run.samples)
  }

  // Nothing is left that's later than any stopping event.
  claim every stop in old run.events {
    if is_stop(stop, triggers) {
      not (run.last.time > stop.time)
        and run.samples.all(sample => not (sample.time > stop.time))
        and run.events.all(event => not (event.time > stop.time))
    }
  }

  // No earlier sample is lost.
  claim every sample in old run.samples {
    if sample.time <= run.last.time {
      any kept in run.samples { identical(kept, sample) }
    }
  }

  run.events.sort_by(event => (event.time, event.condition))
  stop = run.events.first_where(event => triggers[event.condition] is :stop(_)) else return
  (condition, last) = (stop.condition, Point { time: stop.time, state: stop.state })

  run.samples.retain(sample => sample.time <= last.time)
  run.events.retain(event => event.time <= last.time)
  run.last = last
  run.ending = :stopped(condition)
}

spec fn is_stop<n>(event: Event<n>, triggers: [Trigger]) -> Bool {
  triggers.get(event.condition) is some(trigger) and trigger is :stop(_)
}
