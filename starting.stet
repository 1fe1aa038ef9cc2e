// Gets copies ready for their first steps. That needs the rates, so it's done a batch at a time.

part proofs/starting

import ./control
import ./ensemble { Options, Point, Run, Start }
import ./lanes { Lane, Lanes, alone, column, is_lanewise, set_column, width }
import ./past { RunKind }
import ./solo
import ./standing { Standing }

// All that a block needs to know of a copy, between two of its steps.
internal data Member<n, p, e> {
  index: Int,  // Its position in the starts and the runs.
  time: F64,
  step_end: F64,
  state: [F64; n],
  rate: [F64; n],
  parameters: [F64; p],
  levels: [F64; e],
  standings: [Standing; e],
  skips: [Int; e],  // How many more crossings of each trigger it has to pass over.
  end: F64,
  next_output: F64,
  growth_limit: F64,
  accepted: F64,
  tries: Int,
  earlier_tries: Size,  // Those before its latest change, which `tries` leaves out.
}

// The copies that haven't had a step yet.
internal type Queue<n, p, e> {
  internal readonly taken: Size,  // How many have left it.
  time: Lanes,
  step_end: Lanes,
  state: [Lanes; n],
  rate: [Lanes; n],
  parameters: [Lanes; p],
  levels: [Lanes; e],
  end: Lanes,
}

internal inline fn Queue.new<n, p, e>(taken: Size) -> Queue<n, p, e> {
  zero = Lanes.of(0.0)
  Queue {
    taken,
    time: zero,
    step_end: zero,
    state: [zero; n],
    rate: [zero; n],
    parameters: [zero; p],
    levels: [zero; e],
    end: zero,
  }
}

internal inline fn Queue.has_more<n, p, e>(self, starts: [Start<n, p>]) -> Bool {
  @taken < starts.size
}

// Begins the next copy's run, and returns the copy. If it has nowhere to go, or can't start, its
// run ends here and there's none.
internal inline fn Queue.next<n, p, e>(
  edit self,
  starts: [Start<n, p>],
  edit runs: [Run<n>],
  kind: RunKind<e>,
  options: Options<n>,
  rates: pure fn(Lanes, [Lanes; n], [Lanes; p]) -> [Lanes; n] uses nothing,
  conditions: pure fn(Lanes, [Lanes; n], [Lanes; p]) -> [Lanes; e] uses nothing,
) -> Member<n, p, e>? {
  spec own = starts[old @taken]
  spec is_ready = (old self).is_prepared(starts, options, rates, conditions)
    and solo.is_forward(own)
    and is_blank((old runs)[old @taken])

  claim @taken == old @taken + 1 and @taken <= starts.size
  claim if (old self).is_prepared(starts, options, rates, conditions) {
    @is_prepared(starts, options, rates, conditions)
  }

  claim every i in 0..runs.size { i == old @taken or identical(runs[i], (old runs)[i]) }
  claim old @taken < runs.size and identical(runs[old @taken].events, (old runs)[old @taken].events)

  // The copy starts as it would alone.
  claim if is_ready {
    if result is some(member) {
      member.index == old @taken
        and solo.is_under_way(member, runs[old @taken].samples, own, options, rates, conditions)
    } else {
      solo.is_over(runs[old @taken], false, own, options, rates, conditions)
    }
  }

  index = @taken
  k = @next_lane(starts, options, rates, conditions)
  start = starts[index]
  edit run = runs[index]
  begin(edit run, start)
  is_finite = can_start(start.state, column(@rate, k), column(@levels, k))
  if not is_finite { run.ending = :stalled(:not_finite) }

  if is_finite and start.outputs.get(run.samples.size) is some(next_output) {
    member = @member(k, start, kind, index, next_output)

    // A copy that has had no tries is at the start of its course.
    proof if is_ready {
      solo.start_is_sound(member, run, start, options, rates, conditions)
    }

    return member
  }

  proof if is_ready {
    solo.early_end_is_sound(run, start, options, rates, conditions)
  }

  none
}

// Takes the next copy off the queue, and returns the lane that it's in.
inline fn Queue.next_lane<n, p, e>(
  edit self,
  starts: [Start<n, p>],
  options: Options<n>,
  rates: pure fn(Lanes, [Lanes; n], [Lanes; p]) -> [Lanes; n] uses nothing,
  conditions: pure fn(Lanes, [Lanes; n], [Lanes; p]) -> [Lanes; e] uses nothing,
) -> Lane {
  require @has_more(starts)
  claim @taken == old @taken + 1
  claim if (old self).is_prepared(starts, options, rates, conditions) {
    @is_prepared(starts, options, rates, conditions)
      and @holds(result, starts[old @taken], options, rates, conditions)
  }

  k: Lane = @taken % width
  if k == 0 { @prepare(starts[@taken..], options, rates, conditions) }
  @taken += 1
  k
}

inline fn Queue.member<n, p, e>(
  self,
  k: Lane,
  start: Start<n, p>,
  kind: RunKind<e>,
  index: Int,
  next_output: F64,
) -> Member<n, p, e> {
  claim result.index == index and identical(result.next_output, next_output)
  claim @gives(k, result, start)

  levels = column(@levels, k)
  (skips, earlier_tries) = match kind {
    :whole(counts) => (counts, 0)
    :legs(pasts) => (pasts[index].skips, pasts[index].tries)
  }

  // Only a copy's first leg is a new start for a level that's at zero.
  var standings = [Standing.ordinary; e]
  for c in 0..e {
    standings[c] = if earlier_tries > 0 {
      kind.pasts()[index].standings[c]
    } else {
      standing.at_start(levels[c])
    }
  }

  Member {
    index,
    time: start.time,
    step_end: @step_end.lane[k],
    state: start.state,
    rate: column(@rate, k),
    parameters: start.parameters,
    levels,
    standings,
    skips,
    end: @end.lane[k],
    next_output,
    growth_limit: control.max_growth,
    accepted: 0.0,
    tries: 0,
    earlier_tries,
  }
}

// Puts a run at its start, with a sample for each output at that time.
inline fn begin<n, p>(edit run: Run<n>, start: Start<n, p>) {
  claim if (old run.samples).is_empty() and solo.is_forward(start) { solo.is_begun(run, start) }

  run.last = Point { time: start.time, state: start.state }
  run.samples.reserve_exact(start.outputs.size)
  while start.outputs.get(run.samples.size) == start.time { run.samples.push(run.last) }
}

inline fn can_start<n, e>(state: [F64; n], rate: [F64; n], levels: [F64; e]) -> Bool {
  are_finite(state) and are_finite(rate) and not levels.any(level => level.is_nan())
}

internal inline fn are_finite<n>(values: [F64; n]) -> Bool { values.all(x => x.is_finite()) }

// Works out the first few of `starts`, one in each lane.
inline fn Queue.prepare<n, p, e>(
  edit self,
  starts: [Start<n, p>],
  options: Options<n>,
  rates: pure fn(Lanes, [Lanes; n], [Lanes; p]) -> [Lanes; n] uses nothing,
  conditions: pure fn(Lanes, [Lanes; n], [Lanes; p]) -> [Lanes; e] uses nothing,
) {
  claim every k in 0..min(width, starts.size) { @holds(k, starts[k], options, rates, conditions) }

  for k in 0..min(width, starts.size) {
    invariant every j in 0..k { @has_start(j, starts[j]) }

    start = starts[k]
    @time.lane[k] = start.time
    @end.lane[k] = start.outputs.last() else start.time
    set_column(edit @state, k, start.state)
    set_column(edit @parameters, k, start.parameters)
  }

  @rate = lanes.call(rates, @time, @state, @parameters)
  @levels = lanes.call(conditions, @time, @state, @parameters)
  step = control.first_step(@time, @state, @rate, @parameters, @end, options, rates)
  @step_end = control.step_ends(@time, step, options.max_step, @end)
}
