// The terms and lemmas that starting.stet's claims use.

part of starting

// A copy without its bookkeeping. This is all that its later steps depend on.
internal spec fn Member.course<n, p, e>(self) -> Member<n, p, e> {
  Member {
    ..self,
    index: 0,
    standings: [Standing.ordinary; e],
    skips: [0; e],
    next_output: 0.0,
    tries: 0,
    earlier_tries: 0,
  }
}

// How a copy starts when it's alone.
internal spec fn first_course<n, p, e>(
  start: Start<n, p>,
  options: Options<n>,
  rates: pure fn(Lanes, [Lanes; n], [Lanes; p]) -> [Lanes; n] uses nothing,
  conditions: pure fn(Lanes, [Lanes; n], [Lanes; p]) -> [Lanes; e] uses nothing,
) -> Member<n, p, e> {
  opaque

  claim identical((result.time, result.state, result.accepted), (start.time, start.state, 0.0))

  Start { time, state, parameters, .. } = start
  rate = alone(rates, time, state, parameters)
  levels = alone(conditions, time, state, parameters)
  step = control.first_step_alone(time, state, rate, parameters, end_of(start), options, rates)
  Member {
    index: 0,
    time,
    step_end: control.step_end(time, step, options.max_step, end_of(start)),
    state,
    rate,
    parameters,
    levels,
    standings: [Standing.ordinary; e],
    skips: [0; e],
    end: end_of(start),
    next_output: 0.0,
    growth_limit: control.max_growth,
    accepted: 0.0,
    tries: 0,
    earlier_tries: 0,
  }
}

internal spec fn end_of<n, p>(start: Start<n, p>) -> F64 { start.outputs.last() else start.time }

// The lanes hold the rest of the batch that's being taken.
internal spec fn Queue.is_prepared<n, p, e>(
  self,
  starts: [Start<n, p>],
  options: Options<n>,
  rates: pure fn(Lanes, [Lanes; n], [Lanes; p]) -> [Lanes; n] uses nothing,
  conditions: pure fn(Lanes, [Lanes; n], [Lanes; p]) -> [Lanes; e] uses nothing,
) -> Bool {
  first = @taken - @taken % width
  first == @taken or every k in @taken % width..min(width, starts.size - first) {
    @holds(k, starts[first + k], options, rates, conditions)
  }
}

spec fn Queue.holds<n, p, e>(
  self,
  k: Lane,
  start: Start<n, p>,
  options: Options<n>,
  rates: pure fn(Lanes, [Lanes; n], [Lanes; p]) -> [Lanes; n] uses nothing,
  conditions: pure fn(Lanes, [Lanes; n], [Lanes; p]) -> [Lanes; e] uses nothing,
) -> Bool {
  first = first_course(start, options, rates, conditions)
  found = (@step_end.lane[k], column(@rate, k), column(@levels, k))
  identical(@end.lane[k], end_of(start))
    and (start.time <= @step_end.lane[k] or not (start.time <= end_of(start)))
    and (identical(found, (first.step_end, first.rate, first.levels))
      or not (is_lanewise(rates) and is_lanewise(conditions)))
}

spec fn Queue.has_start<n, p, e>(self, k: Lane, start: Start<n, p>) -> Bool {
  identical(@time.lane[k], start.time)
    and identical(@end.lane[k], end_of(start))
    and identical(column(@state, k), start.state)
    and identical(column(@parameters, k), start.parameters)
}

internal spec fn is_blank<n>(run: Run<n>) -> Bool {
  run.samples.is_empty() and run.ending is :finished and run.accepted == 0 and run.rejected == 0
}

// The member is the copy in lane `k`, before its first try.
spec fn Queue.gives<n, p, e>(self, k: Lane, member: Member<n, p, e>, start: Start<n, p>) -> Bool {
  identical(member, Member {
    ..member,
    time: start.time,
    step_end: @step_end.lane[k],
    state: start.state,
    rate: column(@rate, k),
    parameters: start.parameters,
    levels: column(@levels, k),
    end: @end.lane[k],
    growth_limit: control.max_growth,
    accepted: 0.0,
    tries: 0,
  })
}
