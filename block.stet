// Keeps a block of lanes busy. Each pass tries one step in every lane, and a lane whose copy has
// ended takes the next one, so a slow copy holds up only itself.
//
// Idle lanes are computed too, and `busy` masks them out of everything that's reported.

import masks
import cpu/simd512
import ./control
import ./ensemble { Ending, Options, Point, Run, Stall, Start, Trigger }
import ./events { Reading, Searches, Watch }
import ./lanes { Lane, Lanes, Mask, all_lanes, column, set_column, width }
import ./method { Curve, Front, Trial }
import ./stopping

type Block<n, p, e> {
  busy: Mask,           // The lanes that hold a copy.
  index: [Int; width],  // Each copy's position in the starts and the runs.
  front: Front<n>,
  parameters: [Lanes; p],
  watch: Watch<e>,
  end: Lanes,
  next_output: Lanes,
  step: Lanes,
  growth_limit: Lanes,
  accepted: [Int; width],
  tries: [Int; width],
}

// Takes each start to its end. `runs` has a blank run for each.
internal simd fn run_all<n, p, e>(
  starts: [Start<n, p>],
  edit runs: [Run<n>],
  options: Options<n>,
  triggers: [Trigger; e],
  rates: pure fn(Lanes, [Lanes; n], [Lanes; p]) -> [Lanes; n] uses nothing,
  conditions: pure fn(Lanes, [Lanes; n], [Lanes; p]) -> [Lanes; e] uses nothing,
) {
  simd512.enable()
  var begun = 0, block = Block<n, p, e>.idle(), waiting = Block<n, p, e>.idle()
  var searches = Searches<n, p>(), readings = List<Reading>()

  loop {
    // Copies are prepared a block at a time, since that needs the rates too.
    while block.busy != all_lanes and (waiting.busy != 0 or begun < starts.size) {
      if waiting.busy == 0 {
        waiting.prepare(starts, begun, edit runs, options, rates, conditions)
        begun += width
      } else {
        block.take_from(edit waiting)
      }
    }

    if block.busy == 0 { break }

    until = Lanes.by(
      k => control.step_end(
        block.front.time.lane[k],
        block.step.lane[k],
        options.max_step,
        block.end.lane[k],
      )
    )
    trial = method.try_step(block.front, until, (t, y) => rates(t, y, block.parameters))
    var ratio = control.error_ratio(trial, options), stopped: Mask = 0
    if e > 0 {
      curve = trial.curve()
      checks =
        events.check_step(curve, block.watch.levels, (t, y) => conditions(t, y, block.parameters))
      ratio = checks.with_nans_rejected(ratio)
      stopped = block.watch.scan(
        checks,
        block.accepted_lanes(ratio),
        triggers,
        edit readings,
        time => conditions(time, curve.at(time), block.parameters),
        crossing => {
          searches.add(crossing, block.index[crossing.lane], curve, block.parameters)
          if searches.is_full() { searches.finish(edit runs, conditions) }
        },
      )
    }

    accepted = block.accepted_lanes(ratio)
    stuck = block.busy & ~accepted & lanes.matching(k => block.is_shortest(k, until))
    block.report_outputs(accepted, trial, starts, edit runs)
    block.advance(trial, ratio)

    spent = lanes.matching(k => block.tries[k] >= options.max_tries)
    var ended = stopped | stuck | (block.busy & (spent | lanes.matching(k => block.is_at_end(k))))
    while ended != 0 {
      k = lanes.take_first(edit ended)

      // `cut_at_stop` names a stop, once the events are located.
      is_done = block.is_at_end(k) or lanes.has(stopped, k)
      ending: Ending = if is_done {
        :finished
      } else {
        :stalled(stall(lanes.has(stuck, k), ratio.lane[k].is_finite()))
      }

      block.retire(k, ending, edit runs)
    }
  }

  if e > 0 {
    searches.finish(edit runs, conditions)
    for edit run in runs { stopping.cut_at_stop(edit run, triggers) }
  }
}

table stall(is_stuck: Bool, is_finite: Bool) -> Stall {
  false | _     => :too_many_tries
  true  | true  => :step_too_small
  true  | false => :not_finite
}

inline fn Block.idle<n, p, e>() -> Block<n, p, e> {
  zero = Lanes.of(0.0)
  Block {
    busy: 0,
    index: [0; width],
    front: Front { time: zero, state: [zero; n], rate: [zero; n] },
    parameters: [zero; p],
    watch: Watch { levels: [zero; e], leaving: [0; e] },
    end: zero,
    next_output: zero,
    step: zero,
    growth_limit: zero,
    accepted: [0; width],
    tries: [0; width],
  }
}

// Fills an idle block with the copies from `first` on, and begins their runs. A copy
// that has nowhere to go, or can't start, ends here and leaves its lane idle.
inline fn Block.prepare<n, p, e>(
  edit self,
  starts: [Start<n, p>],
  first: Int,
  edit runs: [Run<n>],
  options: Options<n>,
  rates: pure fn(Lanes, [Lanes; n], [Lanes; p]) -> [Lanes; n] uses nothing,
  conditions: pure fn(Lanes, [Lanes; n], [Lanes; p]) -> [Lanes; e] uses nothing,
) {
  count = min(width, starts.size - first)
  for k in 0..count {
    start = starts[first + k]
    @index[k] = first + k
    @front.time.lane[k] = start.time
    @end.lane[k] = start.outputs.last() else start.time
    set_column(edit @front.state, k, start.state)
    set_column(edit @parameters, k, start.parameters)
  }

  @front.rate = rates(@front.time, @front.state, @parameters)
  @watch.levels = conditions(@front.time, @front.state, @parameters)
  @step = control.first_step(@front, @end, options, (t, y) => rates(t, y, @parameters))

  for k in 0..count {
    start = starts[first + k]
    var run = begin_run(start)
    @next_output.lane[k] = next_output(start, run)
    has_nan = column(@watch.levels, k).any(level => level.is_nan())
    if has_nan or not (are_finite(start.state) and are_finite(column(@front.rate, k))) {
      run.ending = :stalled(:not_finite)
    } else if not @is_at_end(k) {
      @busy |= lanes.only(k)
    }

    runs[first + k] = run
  }
}

inline fn are_finite<n>(values: [F64; n]) -> Bool { values.all(x => x.is_finite()) }

inline fn begin_run<n, p>(start: Start<n, p>) -> Run<n> {
  last = Point { time: start.time, state: start.state }
  var samples = List<Point<n>>()
  samples.reserve(start.outputs.size)
  while start.outputs.get(samples.size) == start.time { samples.push(last) }
  Run { samples, events: [], last, ending: :finished, accepted: 0, rejected: 0 }
}

inline fn next_output<n, p>(start: Start<n, p>, run: Run<n>) -> F64 {
  start.outputs.get(run.samples.size) else F64.infinity()
}

// Moves the first waiting copy to the first idle lane.
inline fn Block.take_from<n, p, e>(edit self, edit waiting: Block<n, p, e>) {
  from = lanes.take_first(edit waiting.busy)
  k = masks.first_set_bit(~@busy)
  @busy |= lanes.only(k)
  @index[k] = waiting.index[from]
  @front.time.lane[k] = waiting.front.time.lane[from]
  set_column(edit @front.state, k, column(waiting.front.state, from))
  set_column(edit @front.rate, k, column(waiting.front.rate, from))
  set_column(edit @parameters, k, column(waiting.parameters, from))
  @watch.begin(k, column(waiting.watch.levels, from))
  @end.lane[k] = waiting.end.lane[from]
  @next_output.lane[k] = waiting.next_output.lane[from]
  @step.lane[k] = waiting.step.lane[from]
  @growth_limit.lane[k] = control.max_growth
  @accepted[k] = 0
  @tries[k] = 0
}

inline fn Block.accepted_lanes<n, p, e>(self, ratio: Lanes) -> Mask {
  @busy & lanes.matching(k => ratio.lane[k] <= 1.0)
}

inline fn Block.is_at_end<n, p, e>(self, k: Lane) -> Bool { @front.time.lane[k] == @end.lane[k] }

// Says whether there's no shorter step to try than the one that ends at `until`.
inline fn Block.is_shortest<n, p, e>(self, k: Lane, until: Lanes) -> Bool {
  time = @front.time.lane[k]
  until.lane[k] <= time + control.min_step(time)
}

// Records the state at each output time that an accepted step covers.
inline fn Block.report_outputs<n, p, e>(
  edit self,
  accepted: Mask,
  trial: Trial<n>,
  starts: [Start<n, p>],
  edit runs: [Run<n>],
) {
  var due = accepted & lanes.matching(k => @next_output.lane[k] <= trial.to.time.lane[k])
  if due == 0 { return }

  curve = trial.curve()
  while due != 0 {
    states = curve.at(@next_output)
    var left = due
    due = 0
    while left != 0 {
      k = lanes.take_first(edit left)
      edit run = runs[@index[k]]
      run.samples.push(Point { time: @next_output.lane[k], state: column(states, k) })
      next = next_output(starts[@index[k]], run)
      @next_output.lane[k] = next
      due |= u64(next <= curve.end.lane[k]) << k
    }
  }
}

// Moves each lane whose step is within the tolerance, and leaves the others to try a shorter one.
inline fn Block.advance<n, p, e>(edit self, trial: Trial<n>, ratio: Lanes) {
  claim every k in 0..width {
    if ratio.lane[k] <= 1.0 {
      @accepted[k] == (old self).accepted[k] + 1 and is_same_place(@front, trial.to, k)
    } else {
      @accepted[k] == (old self).accepted[k] and is_same_place(@front, (old self).front, k)
    }
  }

  @step = Lanes.by(
    k => control.next_step(
      trial.to.time.lane[k] - @front.time.lane[k],
      ratio.lane[k],
      @growth_limit.lane[k],
    )
  )

  // A step that has just been cut down would likely be rejected again if it grew at once.
  @growth_limit = if_accepted(ratio, Lanes.of(control.max_growth), Lanes.of(1.0))
  @front.time = if_accepted(ratio, trial.to.time, @front.time)
  @front.state = rows_if_accepted(ratio, trial.to.state, @front.state)
  @front.rate = rows_if_accepted(ratio, trial.to.rate, @front.rate)

  for k in 0..width {
    @accepted[k] += Int(ratio.lane[k] <= 1.0)
    @tries[k] += 1
  }
}

spec fn is_same_place<n>(a: Front<n>, b: Front<n>, k: Int) -> Bool {
  identical(a.time.lane[k], b.time.lane[k])
    and every i in 0..n { identical(a.state[i].lane[k], b.state[i].lane[k]) }
}

inline fn if_accepted(ratio: Lanes, then: Lanes, otherwise: Lanes) -> Lanes {
  claim is_chosen(result, ratio, then, otherwise)

  Lanes.by(k => if ratio.lane[k] <= 1.0 { then.lane[k] } else { otherwise.lane[k] })
}

inline fn rows_if_accepted<n>(ratio: Lanes, then: [Lanes; n], otherwise: [Lanes; n]) -> [Lanes; n] {
  claim every i in 0..n { is_chosen(result[i], ratio, then[i], otherwise[i]) }

  var rows = otherwise
  for i in 0..n { rows[i] = if_accepted(ratio, then[i], otherwise[i]) }

  rows
}

spec fn is_chosen(row: Lanes, ratio: Lanes, then: Lanes, otherwise: Lanes) -> Bool {
  every k in 0..width {
    identical(row.lane[k], if ratio.lane[k] <= 1.0 { then.lane[k] } else { otherwise.lane[k] })
  }
}

inline fn Block.retire<n, p, e>(edit self, k: Lane, ending: Ending, edit runs: [Run<n>]) {
  edit run = runs[@index[k]]
  run.last = Point { time: @front.time.lane[k], state: column(@front.state, k) }
  run.ending = ending
  run.accepted = @accepted[k]
  run.rejected = @tries[k] - @accepted[k]
  @busy &= ~lanes.only(k)
  @end.lane[k] = @front.time.lane[k]  // This makes the idle lane's steps empty.
}
