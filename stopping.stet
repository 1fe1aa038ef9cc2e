// Ends a run at its first stopping event.
//
// The block reports a whole step's samples before the step's events are located, and it locates
// events in no set order. This is the one place that sorts them and drops what came too late.

import ./ensemble { Event, Point, Run, Trigger }

internal fn cut_at_stop<n>(edit run: Run<n>, triggers: [Trigger]) {
  // A run with a stopping event ends at one. Any other run ends as it did.
  claim if (old run.events).any(event => is_stop(event, triggers)) {
    run.ending is :stopped(c)
      and (any event in old run.events {
        is_stop(event, triggers)
          and event.condition == c
          and identical(run.last, Point { time: event.time, state: event.state })
      })
  } else {
    run.ending == old run.ending
      and identical(run.last, old run.last)
      and identical(run.samples, old run.samples)
  }

  // Nothing is left that's later than any stopping event.
  claim every stop in old run.events {
    if is_stop(stop, triggers) {
      not (run.last.time > stop.time)
        and run.samples.all(sample => not (sample.time > stop.time))
        and run.events.all(event => not (event.time > stop.time))
    }
  }

  // The samples up to the stop are left as they were, and the events up to it are all kept, once
  // each. With no stop, that's every event.
  claim if (old run.events).any(event => is_stop(event, triggers)) {
    identical(run.samples, (old run.samples).filter(sample => sample.time <= run.last.time))
      and is_permutation(run.events, (old run.events).filter(event => event.time <= run.last.time))
  } else {
    is_permutation(run.events, old run.events)
  }

  // The stop itself is kept, unless its time is NaN.
  claim if (old run.events).any(event => is_stop(event, triggers) and not event.time.is_nan()) {
    run.events.any(event => is_stop(event, triggers))
  }

  claim is_cut(run, triggers)
  claim is_cut_from(old run, run, triggers)

  run.events.sort_by(event => (event.time, event.condition))
  prove is_in_order(run.events)

  stop = run.events.first_where(event => triggers[event.condition] is :stop(_)) else return
  (condition, last) = (stop.condition, Point { time: stop.time, state: stop.state })

  proof earlier_events_stay_in_order(run.events, last.time)
  run.samples.retain(sample => sample.time <= last.time)
  run.events.retain(event => event.time <= last.time)
  run.last = last
  run.ending = :stopped(condition)
}

// The run's events are in order. If any of them stops it, it ends at the first of those, and
// reports nothing later.
internal spec fn is_cut<n>(run: Run<n>, triggers: [Trigger]) -> Bool {
  opaque
  is_in_order(run.events)
    and if run.events.first_where(event => is_stop(event, triggers)) is some(stop) {
      run.ending == :stopped(stop.condition)
        and identical(run.last, Point { time: stop.time, state: stop.state })
        and run.samples.all(sample => sample.time <= stop.time)
        and run.events.all(event => event.time <= stop.time)
    } else {
      true
    }
}

// What a cut does to a run's samples, counts and ending.
internal spec fn is_cut_from<n>(before: Run<n>, after: Run<n>, triggers: [Trigger]) -> Bool {
  if is_stopped(before, triggers) {
    after.ending is :stopped(c)
      and 0 <= c < triggers.size
      and has_nothing_late(after)
      and identical(after.samples, before.samples.filter(sample => sample.time <= after.last.time))
      and (after.accepted, after.rejected) == (before.accepted, before.rejected)
  } else {
    identical(after, Run { ..before, events: after.events }) and not is_stopped(after, triggers)
  }
}

internal spec fn is_stopped<n>(run: Run<n>, triggers: [Trigger]) -> Bool {
  run.events.any(event => is_stop(event, triggers))
}

internal spec fn has_nothing_late<n>(run: Run<n>) -> Bool {
  run.samples.all(sample => sample.time <= run.last.time)
    and run.events.all(event => event.time <= run.last.time)
}

// Events go by time, and those at one time by their triggers.
spec fn is_in_order<n>(events: [Event<n>]) -> Bool {
  every j in 0..events.size {
    every i in 0..j {
      not (events[i].time > events[j].time)
        and (events[i].time != events[j].time or events[i].condition <= events[j].condition)
    }
  }
}

proof fn earlier_events_stay_in_order<n>(events: [Event<n>], time: F64) {
  require is_in_order(events)
  claim is_in_order(events.filter(event => event.time <= time))

  if events.size > 0 {
    earlier_events_stay_in_order(events[..events.size - 1], time)
  }
}

internal spec fn is_stop<n>(event: Event<n>, triggers: [Trigger]) -> Bool {
  triggers.get(event.condition) is some(trigger) and trigger is :stop(_)
}

internal spec fn has_stop(conditions: [Int], triggers: [Trigger]) -> Bool {
  conditions.any(c => triggers.get(c) is some(trigger) and trigger is :stop(_))
}
