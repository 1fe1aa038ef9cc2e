// The terms that changing.stet's claims use.

part of changing

// The run has only gained events and changes at its last time, and a new state there.
spec fn is_same_moment<n>(before: Run<n>, after: Run<n>) -> Bool {
  adds_changes(before, after) and adds_events(before.events, after.events, before.last.time)
}

// Apart from its events, the run has only gained changes at its last time. Its last point is from
// after the latest of those.
internal spec fn adds_changes<n>(before: Run<n>, after: Run<n>) -> Bool {
  identical(after, Run { ..before, events: after.events, changes: after.changes, last: after.last })
    and identical(after.last.time, before.last.time)
    and before.changes.size <= after.changes.size
    and (every j, made in after.changes {
      if j < before.changes.size {
        identical(made, before.changes[j])
      } else {
        identical(made.time, before.last.time)
      }
    })
    and if after.changes.size > before.changes.size {
      identical(after.last.state, after.changes[after.changes.size - 1].after)
    } else {
      identical(after.last.state, before.last.state)
    }
}

spec fn adds_events<n>(before: [Event<n>], after: [Event<n>], time: F64) -> Bool {
  before.size <= after.size and every j, event in after {
    if j < before.size { identical(event, before[j]) } else { identical(event.time, time) }
  }
}

// None of the events from `first` on is a stop.
spec fn has_no_stop_from<n>(events: [Event<n>], first: Int, triggers: [Trigger]) -> Bool {
  every j, event in events { j < first or not stopping.is_stop(event, triggers) }
}

// No event is later than the run's last point, and a stop among them ended the run there.
internal spec fn ends_at_stop<n>(run: Run<n>, is_stopped: Bool, triggers: [Trigger]) -> Bool {
  every event in run.events {
    event.time <= run.last.time
      and (not stopping.is_stop(event, triggers) or (is_stopped and event.time == run.last.time))
  }
}

spec fn is_stopping<e>(fired: [Bool; e], triggers: [Trigger; e]) -> Bool {
  any c in 0..e { fired[c] and triggers[c] is :stop(_) }
}
