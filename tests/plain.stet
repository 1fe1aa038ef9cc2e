// A plain run of one copy, with ordinary floats. The package has to match it to the last bit.
// It shares only the package's types, so that one slip can't change both.

import ensemble { Ending, Event, Options, Point, Run, Stall, Start, Trigger }
import ./plain_change { Scan, Status }
import ./plain_watch { Found, Leaving, Reading }

const nodes = [0.0, 0.2, 0.3, 0.8, 8.0 / 9.0, 1.0, 1.0]

const tableau = [
  [0.0, 0.0, 0.0, 0.0, 0.0, 0.0, 0.0],
  [0.2, 0.0, 0.0, 0.0, 0.0, 0.0, 0.0],
  [0.075, 0.225, 0.0, 0.0, 0.0, 0.0, 0.0],
  [44.0 / 45.0, -56.0 / 15.0, 32.0 / 9.0, 0.0, 0.0, 0.0, 0.0],
  [19372.0 / 6561.0, -25360.0 / 2187.0, 64448.0 / 6561.0, -212.0 / 729.0, 0.0, 0.0, 0.0],
  [9017.0 / 3168.0, -355.0 / 33.0, 46732.0 / 5247.0, 49.0 / 176.0, -5103.0 / 18656.0, 0.0, 0.0],
  [35.0 / 384.0, 0.0, 500.0 / 1113.0, 125.0 / 192.0, -2187.0 / 6784.0, 11.0 / 84.0, 0.0],
]

const error_row = [
  71.0 / 57600.0,
  0.0,
  -71.0 / 16695.0,
  71.0 / 1920.0,
  -17253.0 / 339200.0,
  22.0 / 525.0,
  -0.025,
]

// The curve's terms are divided by this, so that they don't overflow.
const headroom = 512.0

const dense_row = [
  -12715105075.0 / 11282082432.0 / headroom,
  0.0,
  87487479700.0 / 32700410799.0 / headroom,
  -10690763975.0 / 1880347072.0 / headroom,
  701980252875.0 / 199316789632.0 / headroom,
  -1453857185.0 / 822651844.0 / headroom,
  69997945.0 / 29380423.0 / headroom,
]

type Step<n> { from: Point<n>, to: Point<n>, slopes: [[F64; n]; 7] }

// How to find events: by the package's own rules, or in a slow way that owes nothing to them.
pub type Search = by_rules | by_looking

pub fn solve<n, p>(
  start: Start<n, p>,
  rates: fn(F64, [F64; n], [F64; p]) -> [F64; n],
  options: Options<n>,
) -> Run<n> {
  solve_with_events(start, rates, [], (t, _, _) => [t; 0], options)
}

pub fn solve_with_events<n, p, e>(
  start: Start<n, p>,
  rates: fn(F64, [F64; n], [F64; p]) -> [F64; n],
  triggers: [Trigger; e],
  conditions: readonly fn(F64, [F64; n], [F64; p]) -> [F64; e],
  options: Options<n>,
  search: Search = :by_rules,
  skips: [Int; e] = [0; e],
) -> Run<n> {
  solve_with_changes(start, rates, triggers, conditions, (_, _, y, _) => y, options, search, skips)
}

pub fn solve_with_changes<n, p, e>(
  start: Start<n, p>,
  rates: fn(F64, [F64; n], [F64; p]) -> [F64; n],
  triggers: [Trigger; e],
  conditions: readonly fn(F64, [F64; n], [F64; p]) -> [F64; e],
  change: fn(Int, F64, [F64; n], [F64; p]) -> [F64; n],
  options: Options<n>,
  search: Search = :by_rules,
  skips: [Int; e] = [0; e],
) -> Run<n> {
  var run = with_every_crossing(start, rates, triggers, conditions, change, options, search, skips)
  for c, skip in skips {
    for _ in 0..skip {
      first = run.events.find_where(event => event.condition == c) else break
      _ = run.events.remove(first)
    }
  }

  run
}

// Returns a run that also lists the crossings that it passed over, as if they were recorded.
fn with_every_crossing<n, p, e>(
  start: Start<n, p>,
  rates: fn(F64, [F64; n], [F64; p]) -> [F64; n],
  triggers: [Trigger; e],
  conditions: readonly fn(F64, [F64; n], [F64; p]) -> [F64; e],
  change: fn(Int, F64, [F64; n], [F64; p]) -> [F64; n],
  options: Options<n>,
  search: Search,
  skips: [Int; e],
) -> Run<n> {
  here = Point { time: start.time, state: start.state }
  samples = start.outputs.filter(time => time == start.time).map(_ => here)
  var run = Run { samples, events: [], last: here, ending: :finished, accepted: 0, rejected: 0 }
  var statuses = [Status {}; e]
  for c, level in conditions(start.time, start.state, start.parameters) {
    if level == 0.0 { statuses[c].leaving = Leaving {} }
  }

  loop {
    if set_off(
      edit run,
      edit statuses,
      start.outputs,
      (t, y) => rates(t, y, start.parameters),
      triggers,
      at => conditions(at.time, at.state, start.parameters),
      (c, at) => change(c, at.time, at.state, start.parameters),
      options,
      search,
      skips,
    ) is some(ending) {
      return Run { ..run, ending }
    }

    if run.accepted + run.rejected == options.max_tries and run.samples.size < start.outputs.size {
      return Run { ..run, ending: :stalled(:too_many_tries) }
    }
  }
}

// Steps a copy on from its run's last point, as if it were new. Returns how the run ends, or none
// after a change. It's `simd` only so that `mul_add` is one instruction, which keeps the benchmark
// fair.
simd fn set_off<n, e>(
  edit run: Run<n>,
  edit statuses: [Status; e],
  outputs: [F64],
  rates: fn(F64, [F64; n]) -> [F64; n],
  triggers: [Trigger; e],
  levels: readonly fn(Point<n>) -> [F64; e],
  change: fn(Int, Point<n>) -> [F64; n],
  options: Options<n>,
  search: Search,
  skips: [Int; e],
) -> Ending? {
  (here, first_event) = (run.last, run.events.size)
  end = outputs.last() else here.time
  var pace = first_pace(here, end, options, rates, levels) else return :stalled(:not_finite)
  while run.last.time < end {
    step = pace.next_step(edit run, options, rates, levels) catch why { return :stalled(why) }
    run.last = step.to
    if e > 0 {
      var scans = match search {
        :by_rules =>
          step.scans_by_rules(step.from.time == here.time, triggers, edit statuses, rates, levels)
        :by_looking => step.scans_by_looking(triggers, levels)
      }

      cut = plain_change.interruption(scans, triggers, skips, run.events)
      if cut is some(at) { run.last = step.point_at(at) }
      step.add_events(edit run, scans, first_event)
      if cut is not none {
        step.add_samples(edit run, outputs)
        step.spread_errors(edit scans, options, rates, levels)
        return plain_change.interrupt(
          edit run,
          edit statuses,
          scans,
          here.time,
          first_event,
          triggers,
          skips,
          levels,
          change,
        )
      }
    }

    step.add_samples(edit run, outputs)
  }

  :finished
}

// What one try hands to the next: the rates at its start, its size, and the most that may grow by.
type Pace<n> { end: F64, slope: [F64; n], size: F64, growth: F64 }

// Returns none if a copy can't start from here.
inline fn first_pace<n, e>(
  from: Point<n>,
  end: F64,
  options: Options<n>,
  rates: fn(F64, [F64; n]) -> [F64; n],
  levels: fn(Point<n>) -> [F64; e],
) -> Pace<n>? {
  slope = rates(from.time, from.state)
  if has_nan(levels(from)) or not (is_finite(from.state) and is_finite(slope)) { return none }
  Pace { end, slope, size: first_step(from, slope, end, options, rates), growth: 10.0 }
}

// Tries steps from a run's last point until one is accepted, and counts them.
inline fn Pace.next_step<n, e>(
  edit self,
  edit run: Run<n>,
  options: Options<n>,
  rates: fn(F64, [F64; n]) -> [F64; n],
  levels: fn(Point<n>) -> [F64; e],
) -> Step<n> {
  time = run.last.time
  shortest = time + max(16.0 * F64.epsilon() * time.abs(), F64.smallest_normal())
  loop {
    if run.accepted + run.rejected == options.max_tries { fail Stall.too_many_tries }

    until = min(max(time + min(@size, options.max_step), shortest), @end)
    step = take_step(run.last, @slope, until, rates)
    meets_nan = e > 0 and step.meets_nan(levels)
    (is_within, ratio) = if meets_nan { (false, F64.infinity()) } else { judge(step, options) }
    @size = (until - time) * (0.9 * root(ratio)).clamp(0.2, @growth)
    @growth = if is_within { 10.0 } else { 1.0 }
    if is_within {
      run.accepted += 1
      @slope = step.slopes[6]
      return step
    }

    run.rejected += 1
    if until <= shortest {
      fail if ratio.is_finite() { Stall.step_too_small } else { Stall.not_finite }
    }
  }
}

// Adds a sample for each output time up to the run's last point.
inline fn Step.add_samples<n>(self, edit run: Run<n>, outputs: [F64]) {
  while outputs.get(run.samples.size) is some(output) and output <= run.last.time {
    run.samples.push(@point_at(output))
  }
}

// Lists what was found up to the run's last point, and sorts the events from `first_event` on.
inline fn Step.add_events<n>(self, edit run: Run<n>, scans: [Scan], first_event: Int) {
  for c, scan in scans {
    for found in scan.found.filter(found => found.time <= run.last.time) {
      run.events.push(Event { condition: c, time: found.time, state: @point_at(found.time).state })
    }
  }

  run.events[first_event..].sort_by(event => (event.time, event.condition))
}

// A copy that starts again from this step's curve passes its error on to the levels that are
// lifting.
fn Step.spread_errors<n, e>(
  self,
  edit scans: [Scan],
  options: Options<n>,
  rates: fn(F64, [F64; n]) -> [F64; n],
  levels: fn(Point<n>) -> [F64; e],
) {
  for c, edit scan in scans {
    if scan.is_lifting and edit scan.was.leaving is some(known) {
      known.error = max(known.error, @spread_error(options, rates, at => levels(at)[c]))
    }
  }
}

fn is_finite<n>(values: [F64; n]) -> Bool { values.all(x => x.is_finite()) }
fn has_nan<n>(values: [F64; n]) -> Bool { values.any(x => x.is_nan()) }

// The method's estimate of x^(-1/5).
fn root(x: F64) -> F64 {
  F64.from_bits((u64(0x4cb8_a8c1) << 32) - (x.bits() >> 32) * 858_993_459)
}

inline fn take_step<n>(
  from: Point<n>,
  slope: [F64; n],
  until: F64,
  rates: fn(F64, [F64; n]) -> [F64; n],
) -> Step<n> {
  h = until - from.time
  var slopes = [slope; 7], state = from.state
  for stage in 1..7 {
    for i in 0..n {
      state[i] = h.mul_add(weigh(tableau[stage], slopes, i), from.state[i])
    }

    time = if nodes[stage] == 1.0 { until } else { from.time + h * nodes[stage] }
    slopes[stage] = rates(time, state)
  }

  Step { from, to: Point { time: until, state }, slopes }
}

inline fn weigh<n>(row: [F64; 7], slopes: [[F64; n]; 7], i: Int) -> F64 {
  var sum = row[0] * slopes[0][i]
  for j in 1..7 {
    if row[j] != 0.0 { sum = slopes[j][i].mul_add(row[j], sum) }
  }

  sum
}

// Returns whether every error is within its tolerance, and the worst ratio of the two.
inline fn judge<n>(step: Step<n>, options: Options<n>) -> (Bool, F64) {
  var is_within = true, worst = 0.0
  for i in 0..n {
    error = ((step.to.time - step.from.time) * weigh(error_row, step.slopes, i)).abs()
    if not (error.is_finite() and step.to.state[i].is_finite()) { return (false, F64.infinity()) }

    size = max(step.from.state[i].abs(), step.to.state[i].abs())
    tolerance = size.mul_add(options.relative, options.absolute[i])
    if error > tolerance { is_within = false }
    worst = max(worst, error / tolerance)
  }

  (is_within, worst)
}

inline fn Step.point_at<n>(self, time: F64) -> Point<n> {
  if time == @to.time { return @to }

  h = @to.time - @from.time
  s = (time - @from.time) / h
  var state = @from.state
  for i in 0..n {
    change = @to.state[i] / headroom - @from.state[i] / headroom
    second = h * (@slopes[0][i] / headroom) - change
    third = change - h * (@slopes[6][i] / headroom) - second
    fourth = h * weigh(dense_row, @slopes, i)
    inner = (1.0 - s).mul_add(s.mul_add((1.0 - s).mul_add(fourth, third), second), change)
    state[i] = (s * headroom).mul_add(inner, @from.state[i])
  }

  Point { time, state }
}

fn Step.meets_nan<n, e>(self, levels: fn(Point<n>) -> [F64; e]) -> Bool {
  times = plain_watch.check_times(@from.time, @to.time)
  times[1..].any(time => has_nan(levels(@point_at(time))))
}

fn Step.scans_by_rules<n, e>(
  self,
  is_first_step: Bool,
  triggers: [Trigger; e],
  edit statuses: [Status; e],
  rates: fn(F64, [F64; n]) -> [F64; n],
  levels: readonly fn(Point<n>) -> [F64; e],
) -> List<Scan> {
  var scans = List<Scan>()
  for c, trigger in triggers {
    var checks = plain_watch.check_times(@from.time, @to.time)
      .map(time => Reading { time, level: levels(@point_at(time))[c] })
    checks[0].level = levels(@from)[c]
    was = copy statuses[c]
    if was.slack is none {
      found = plain_watch.events_in(
        checks,
        is_first_step,
        trigger,
        edit statuses[c].leaving,
        time => levels(@point_at(time))[c],
        time => @doubt_at(time, rates, at => levels(at)[c]),
        () => levels(@rough_end())[c],
      )
      is_lifting = was.leaving is some(known) and known.is_lifting(checks)
      scans.push(Scan { was, first: checks[0], is_lifting, found })
    } else {
      scans.push(
        plain_change.scan_from_zero(
          checks,
          is_first_step,
          trigger,
          edit statuses[c],
          time => levels(@point_at(time))[c],
          time => plain_change.rounding(@point_at(time), at => levels(at)[c])
            + (
              levels(take_step(@from, @slopes[0], time, rates).to)[c] - levels(@point_at(time))[c]
            ).abs(),
        )
      )
    }
  }

  scans
}

// Compares a level on the curve with the one that a shorter step ends at, and with those that are
// a few floats away in each component.
fn Step.doubt_at<n>(
  self,
  time: F64,
  rates: fn(F64, [F64; n]) -> [F64; n],
  level: fn(Point<n>) -> F64,
) -> F64 {
  here = @point_at(time)
  var doubt = (level(take_step(@from, @slopes[0], time, rates).to) - level(here)).abs()
  for i in 0..n {
    var near = copy here
    near.state[i] *= 1.0 + 4.0 * F64.epsilon()
    doubt += (level(near) - level(here)).abs()
  }

  doubt
}

// Returns the step's end by the result of lower order.
fn Step.rough_end<n>(self) -> Point<n> {
  var end = copy @to
  for i in 0..n {
    end.state[i] -= (@to.time - @from.time) * weigh(error_row, @slopes, i)
  }

  end
}

// Returns how far a level moves if each component is off by as much as the worst of those that the
// curve can't follow, or by its tolerance if that's less. It leaves out any jumps.
fn Step.spread_error<n>(
  self,
  options: Options<n>,
  rates: fn(F64, [F64; n]) -> [F64; n],
  level: fn(Point<n>) -> F64,
) -> F64 {
  here = @point_at(plain_watch.check_times(@from.time, @to.time)[1])
  better = take_step(@from, @slopes[0], here.time, rates).to.state
  var worst = 0.0, total = 0.0
  for i in 0..n {
    off = (here.state[i] - better[i]).abs()
    if 16.0 * off > (better[i] - @from.state[i]).abs() { worst = max(worst, off) }
  }

  for i in 0..n {
    nudge = min(worst, options.absolute[i] + options.relative * here.state[i].abs())
    var near = copy here, far = copy here
    near.state[i] += nudge
    far.state[i] += 1000.0 * nudge
    (small, large) = ((level(near) - level(here)).abs(), (level(far) - level(here)).abs())
    if large > 4.0 * small { total += small }
  }

  total
}

// Looks at 64 places in the step, and bisects. It isn't for changes, or for conditions that start
// at zero or that become NaN.
fn Step.scans_by_looking<n, e>(
  self,
  triggers: [Trigger; e],
  levels: fn(Point<n>) -> [F64; e],
) -> List<Scan> {
  var scans = List<Scan>()
  for c, trigger in triggers {
    first = Reading { time: @from.time, level: levels(@from)[c] }
    var found = List<Found>()
    direction = match trigger {
      :stop(way) | :record(way) | :change(way) | :barrier(way) => way
    }

    for look in 0..64 {
      var low = @time_at(look), high = @time_at(look + 1)
      side = levels(@point_at(low))[c].sign()
      is_watched = (side > 0.0 and direction != :rising) or (side < 0.0 and direction != :falling)
      if not is_watched or side * levels(@point_at(high))[c] > 0.0 { continue }

      for _ in 0..60 {
        middle = 0.5 * (low + high)
        if side * levels(@point_at(middle))[c] > 0.0 { low = middle } else { high = middle }
      }

      before = Reading { time: low, level: side }
      found.push(Found { before, after: Reading { time: high, level: -side }, time: high })
    }

    scans.push(Scan { was: Status {}, first, found })
  }

  scans
}

fn Step.time_at<n>(self, look: Int) -> F64 {
  if look == 64 { @to.time } else { @from.time + (@to.time - @from.time) * F64(look) / 64.0 }
}

fn first_step<n>(
  from: Point<n>,
  slope: [F64; n],
  end: F64,
  options: Options<n>,
  rates: fn(F64, [F64; n]) -> [F64; n],
) -> F64 {
  (size, speed) = (norm(from.state, from.state, options), norm(slope, from.state, options))
  guess = if size > 1e-5 and speed > 1e-5 { 0.01 * size / speed } else { 1e-6 }
  probe = guess.min_ignoring_nan(end - from.time)

  var state = from.state
  for i in 0..n { state[i] = probe.mul_add(slope[i], state[i]) }
  var change = rates(from.time + probe, state)
  for i in 0..n { change[i] -= slope[i] }
  steepness = speed.max_ignoring_nan(norm(change, from.state, options) / probe)
  min(100.0 * probe, root(100.0 * steepness))
}

fn norm<n>(values: [F64; n], state: [F64; n], options: Options<n>) -> F64 {
  var worst = 0.0
  for i in 0..n {
    tolerance = state[i].abs().mul_add(options.relative, options.absolute[i])
    worst = worst.max_ignoring_nan(values[i].abs() / tolerance)
  }

  worst
}
