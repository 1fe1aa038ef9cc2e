// What happens to a plain run at a change, and how it watches a condition that has just fired.

import ensemble { Change, Ending, Event, Point, Run, Trigger }
import ./plain_approach
import ./plain_watch { Found, Leaving, Reading }

// What a run knows of one condition.
pub data Status {
  leaving: Leaving? = none,
  slack: F64? = none,  // It has this while it's still at the zero where it fired.
  noise: F64 = 0.0,    // The most rounding that it's had at a step's start, while it was there.
  side: F64 = 0.0,     // The sign that a barrier has to keep.
}

// One condition through one step.
pub data Scan {
  was: Status,
  first: Reading,
  is_lifting: Bool = false,
  departure: Reading? = none,
  found: List<Found> = [],
  breach: F64? = none,  // The time at which it goes through its barrier.
}

fn is_zeroish(level: F64, slack: F64, doubt: F64) -> Bool {
  level.abs() <= 8.0 * (slack + doubt) and level.abs() < F64.infinity()
}

fn Status.counts_as_zero(self, level: F64, doubt: F64) -> Bool {
  is_zeroish(level, @slack else 0.0, max(doubt, @noise))
}

fn is_off_zero(at: Reading, status: Status, doubt_at: fn(F64) -> F64) -> Bool {
  not (status.counts_as_zero(at.level, 0.0) or status.counts_as_zero(at.level, doubt_at(at.time)))
}

// Bisects until the level is nearly zero at the later bound, and then steps back from the earlier.
fn breach_bound(start: F64, through: Reading, status: Status, level_at: fn(F64) -> F64) -> F64 {
  var early = start, late = through.time, round = 0
  while round < 60 and not status.counts_as_zero(level_at(late) / 256.0, 0.0) {
    middle = early + 0.5 * (late - early)
    level = level_at(middle)
    if level.sign() != through.level.sign() or status.counts_as_zero(level, 0.0) {
      early = middle
    } else {
      late = middle
    }

    round += 1
  }

  max(start, early - (late - early))
}

// Returns how far a level moves when each component is a few floats off, apart from any jumps.
pub fn rounding<n>(at: Point<n>, level: fn(Point<n>) -> F64) -> F64 {
  var total = 0.0
  for i in 0..n {
    var near = copy at, far = copy at
    near.state[i] *= 1.0 + 4.0 * F64.epsilon()
    far.state[i] *= 1.0 + 1e-9
    (small, large) = ((level(near) - level(at)).abs(), (level(far) - level(at)).abs())
    if large > 4.0 * small { total += small }
  }

  total
}

// Scans a step of a condition that's still at the zero where it fired.
pub fn scan_from_zero(
  checks: [Reading],
  is_first_step: Bool,
  trigger: Trigger,
  edit status: Status,
  level_at: fn(F64) -> F64,
  doubt_at: fn(F64) -> F64,
) -> Scan {
  (start, end) = (checks[0].time, checks[4].time)
  slack = status.slack else panic("it's at zero")
  if not (is_first_step or checks.all(check => check.level == checks[0].level)) {
    status.noise = max(status.noise, doubt_at(start))
  }

  fractions = [20, 17, 14, 11, 8, 5].map(k => 1.0 / F64(1 << k)) + plain_watch.turns(checks)
  earliest = start + max(16.0 * F64.epsilon() * start.abs(), F64.smallest_normal())
  inner = checks[1..4].map(check => check.time) + fractions.map(x => start + (end - start) * x)
  var scan = Scan { was: status, first: checks[0] }, latest: Reading? = none
  var readings = (inner.filter(time => earliest <= time < end).sorted() + [end])
    .map(time => Reading { time, level: level_at(time) })
    .filter(at => not at.level.is_nan())
  if is_first_step {
    first = readings.first_where(at => is_off_zero(at, status, doubt_at)) else checks[4]
    top = plain_approach.hop(checks, first, level_at, at => is_off_zero(at, status, doubt_at))
    if top is some(reading) {
      readings = [reading] + readings.filter(at => at.time >= first.time)
    }
  }

  for here in readings {
    (time, is_clear) = (here.time, is_off_zero(here, scan.was, doubt_at))
    if latest is some(before) {
      if not (is_clear or time == end or here.level.sign() == before.level.sign()) { continue }
      if plain_watch.is_event(trigger, before.level, here.level, false) {
        scan.found.push(plain_watch.found(before, here, level_at))
      }
    } else if not is_clear {
      continue
    } else if here.level * status.side < 0.0 {
      bound = breach_bound(start, here, status, level_at)
      scan.breach = plain_watch.found(Reading { time: bound, level: 0.0 }, here, level_at).time
      return scan
    } else {
      scan.departure = here
    }

    latest = here
    leaving: Leaving? = if here.level == 0.0 { none } else { Leaving { way: here.level.sign() } }
    status = Status { side: status.side, leaving }
  }

  // A level that stays at zero may drift by its rounding in each step.
  if latest is none {
    status.slack = (checks[4].level.abs() / 8.0).clamp(slack, slack + status.noise / 8.0)
    scan.was = status
  }

  scan
}

// Returns how many more crossings a condition has to pass over, after those that are `listed`.
fn left_of<n>(c: Int, skips: [Int], listed: [Event<n>]) -> Int {
  if skips[c] == 0 {
    0
  } else {
    max(skips[c] - listed.count(event => event.condition == c), 0)
  }
}

// Returns what each trigger does at its next crossing. Until its count is used up, it only records.
fn acting<n>(triggers: [Trigger], skips: [Int], listed: [Event<n>]) -> List<Trigger> {
  List.filled_by(triggers.size, c => match triggers[c] {
    :stop(way) | :change(way) if left_of(c, skips, listed) > 0 => Trigger.record(way)
    else => triggers[c]
  })
}

// Returns the time of the first stop or change in a step, which follows the `listed` crossings.
pub fn interruption<n>(
  scans: [Scan],
  triggers: [Trigger],
  skips: [Int],
  listed: [Event<n>],
) -> F64? {
  var times = scans.filter_map(scan => scan.breach)
  for c, scan in scans {
    if triggers[c] is not :record(_) and scan.found.get(left_of(c, skips, listed)) is some(found) {
      times.push(found.time)
    }
  }

  times.min()
}

fn is_change(trigger: Trigger) -> Bool { trigger is :change(_) | :barrier(_) }

fn side_of(trigger: Trigger, before: F64) -> F64 {
  match trigger {
    :barrier(:falling) => 1.0
    :barrier(:rising) => -1.0
    :barrier(:either) => before.sign()
    else => 0.0
  }
}

// Returns what's known of a leaving level once it's at `level`, with no event.
fn moved_to(leaving: Leaving?, level: F64) -> Leaving? {
  was = try leaving
  if was.doubts(level) { return was }
  if was.way != 0.0 and not (was.way * level > 0.0) { return none }
  Leaving { way: level.sign(), error: was.error }
}

// Returns a condition's status at a time within its step, and whether it fires then. `fired_at` is
// its latest event since the copy was last started, which was at `began`.
fn status_at(
  scan: Scan,
  trigger: Trigger,
  here: Reading,
  doubt: F64,
  fired_at: F64?,
  began: F64,
) -> (Status, Bool) {
  var status = Status { side: scan.was.side }
  departure = if scan.departure is some(left) and left.time <= here.time {
    scan.departure
  } else {
    none
  }

  if scan.was.slack is not none and departure is none {
    return (
      if here.time == began or scan.was.counts_as_zero(here.level, doubt) {
        scan.was
      } else {
        status
      },
      false,
    )
  }

  crossing = scan.found.last_where(found => found.before.time <= here.time)
  var leaving = scan.was.leaving
  first = Reading {
    ..scan.first,
    level: leaving.map(was => was.takes_as(scan.first.level)) else scan.first.level,
  }

  known = crossing?.before else departure else first
  is_counted = fired_at is some(time) and time >= known.time
  if is_counted and leaving is some(was) {
    way = crossing.map(found => found.after.level.sign()) else 0.0
    leaving = if way == 0.0 { none } else { Leaving { way, error: was.error } }
  }

  is_fresh = leaving?.way == 0.0 and known.level == 0.0
  is_unsure = leaving is some(was) and was.doubts(here.level)
  fires = fired_at == here.time
    or (not is_counted
      and not is_unsure
      and plain_watch.is_event(trigger, known.level, here.level, is_fresh))

  var blur = 0.0
  if crossing is some(Found { before, after, .. }) {
    (span, drop) = (after.time - before.time, (after.level - before.level).abs())
    if span > 0.0 and drop.is_finite() {
      blur = drop * (2.0 * F64.epsilon() * (here.time.abs() + span) / span)
    }
  }

  if (fires or is_counted) and is_zeroish(here.level, blur, doubt) {
    status.slack = here.level.abs()
  } else if fires {
    status.slack = 0.0
  }

  if status.slack is none {
    status.leaving = moved_to(leaving, here.level)
  } else {
    status.noise = doubt
  }

  if fires and status.side == 0.0 { status.side = side_of(trigger, known.level) }
  (status, fires)
}

// Handles the events at the run's last point, which come off the end of its list. The events from
// `first_event` on are those since `began`. Returns how the run ends, if it does.
pub fn interrupt<n, e>(
  edit run: Run<n>,
  edit statuses: [Status; e],
  scans: [Scan],
  began: F64,
  first_event: Int,
  triggers: [Trigger; e],
  skips: [Int; e],
  levels: readonly fn(Point<n>) -> [F64; e],
  change: fn(Int, Point<n>) -> [F64; n],
) -> Ending? {
  (arrival, recent) = (run.last, copy run.events[first_event..])
  var group = recent.filter(event => event.time == arrival.time).map(event => event.condition)
  acts = acting(triggers, skips, run.events[..run.events.size - group.size])
  if group.first_where(c => acts[c] is :stop(_)) is some(c) { return :stopped(c) }

  run.events.truncate(run.events.size - group.size)
  group.clear()
  for c, scan in scans {
    here = Reading { time: arrival.time, level: levels(arrival)[c] }
    fired_at = recent.last_where(event => event.condition == c)?.time
    (status, fires) =
      status_at(scan, triggers[c], here, rounding(arrival, at => levels(at)[c]), fired_at, began)
    statuses[c] = status
    if fires { group.push(c) }
  }

  (event_count, change_count) = (run.events.size, run.changes.size)
  ending = cascade(edit run, group, edit statuses, triggers, skips, levels, change)
  if run.changes.size == change_count { return ending else :stalled(:chattering) }
  if ending == :stalled(:not_finite) { return ending }

  for c, status in statuses {
    if is_past(status, run.last, at => levels(at)[c]) {
      run.last = arrival
      run.changes.truncate(change_count)
      run.events.truncate(event_count)
      run.events += group.map(each => Event {
        condition: each,
        time: arrival.time,
        state: arrival.state,
      })

      return :stalled(:chattering)
    }
  }

  ending
}

fn is_past<n>(status: Status, at: Point<n>, level: fn(Point<n>) -> F64) -> Bool {
  level(at) * status.side < 0.0 and not status.counts_as_zero(level(at), rounding(at, level))
}

// Lists a group of events and makes their changes, and then does the same for those they set off.
fn cascade<n, e>(
  edit run: Run<n>,
  first_group: [Int],
  edit statuses: [Status; e],
  triggers: [Trigger; e],
  skips: [Int; e],
  levels: readonly fn(Point<n>) -> [F64; e],
  change: fn(Int, Point<n>) -> [F64; n],
) -> Ending? {
  var group = copy first_group
  while not group.is_empty() {
    (time, before) = (run.last.time, levels(run.last))
    acts = acting(triggers, skips, run.events)
    stop = group.first_where(c => acts[c] is :stop(_))
    for c in group {
      if stop is none and run.changes.any(made => made.time == time and made.condition == c) {
        return :stalled(:chattering)
      }

      run.events.push(Event { condition: c, time, state: run.last.state })
      if stop is none and is_change(acts[c]) {
        after = change(c, run.last)
        run.changes.push(Change { condition: c, time, before: run.last.state, after })
        run.last.state = after
        if after.any(x => not x.is_finite()) { return :stalled(:not_finite) }
      }
    }

    if stop is some(c) { return :stopped(c) }

    var next = List<Int>()
    for c, level in levels(run.last) {
      was = copy statuses[c]
      is_unsure = was.leaving is some(known) and known.doubts(before[c]) and known.doubts(level)
      if level == before[c] or is_unsure { continue }

      from = was.leaving.map(known => known.takes_as(before[c])) else before[c]
      doubt = rounding(run.last, at => levels(at)[c])
      is_zero = was.counts_as_zero(level, doubt)
      fires = not (group.has(c) and is_change(acts[c]))
        and if was.slack is none {
          plain_watch.is_event(triggers[c], from, level, was.leaving?.way == 0.0)
        } else {
          level * was.side < 0.0 and not is_zero
        }

      stays = is_zero and (was.slack is not none or fires or group.has(c))
      slack: F64? = if stays { was.slack else 0.0 } else { none }
      side = if fires and was.side == 0.0 { side_of(triggers[c], from) } else { was.side }
      leaving = if stays or fires { none } else { moved_to(was.leaving, level) }
      noise = if not stays { 0.0 } else if was.slack is none { doubt } else { was.noise }
      statuses[c] = Status { leaving, slack, noise, side }
      if fires { next.push(c) }
    }

    group = next
  }

  none
}
