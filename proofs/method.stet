// The method for one copy, with ordinary floats. method.stet claims that each slot gets what these
// give it, and a Step has no way to see another slot.

part of method

internal spec data Step<n> {
  start: F64,
  end: F64,
  size: F64,
  start_state: [F64; n],
  start_rate: [F64; n],
  inner: [[F64; n]; 5],
  end_state: [F64; n],
  end_rate: [F64; n],
}

internal spec fn Steps.step_in<n>(self, slot: Slot) -> Step<n> {
  opaque

  claim identical(result.start, @start[slot]) and identical(result.end, @end[slot])

  Step {
    start: @start[slot],
    end: @end[slot],
    size: @size[slot],
    start_state: column(@start_state, slot),
    start_rate: column(@start_rate, slot),
    inner: [
      column(@inner[0], slot),
      column(@inner[1], slot),
      column(@inner[2], slot),
      column(@inner[3], slot),
      column(@inner[4], slot),
    ],
    end_state: column(@end_state, slot),
    end_rate: column(@end_rate, slot),
  }
}

internal spec fn Steps.is_sized<n>(self, slot: Slot) -> Bool {
  identical(@size[slot], @end[slot] - @start[slot])
}

internal spec fn Step.new<n>(
  start: F64,
  end: F64,
  size: F64,
  start_state: [F64; n],
  start_rate: [F64; n],
) -> Step<n> {
  blank = [0.0; n]
  Step {
    start,
    end,
    size,
    start_state,
    start_rate,
    inner: [blank; 5],
    end_state: blank,
    end_rate: blank,
  }
}

spec fn Step.untried<n>(self) -> Step<n> {
  Step.new(@start, @end, @size, @start_state, @start_rate)
}

internal spec fn Step.worked_out<n, p>(
  self,
  parameters: [F64; p],
  rates: pure fn(Lanes, [Lanes; n], [Lanes; p]) -> [Lanes; n] uses nothing,
) -> Step<n> {
  opaque
  second = @with_stage(@time_at(0.2), weights_2, parameters, rates)
  third = second.with_stage(second.time_at(0.3), weights_3, parameters, rates)
  fourth = third.with_stage(third.time_at(0.8), weights_4, parameters, rates)
  fifth = fourth.with_stage(fourth.time_at(8.0 / 9.0), weights_5, parameters, rates)
  fifth.with_last_stages(parameters, rates)
}

spec fn Step.with_stage<n, p, m>(
  self,
  time: F64,
  weights: [F64; m],
  parameters: [F64; p],
  rates: pure fn(Lanes, [Lanes; n], [Lanes; p]) -> [Lanes; n] uses nothing,
) -> Step<n> {
  opaque
  var next = self
  next.inner[m - 1] = alone(rates, time, @moved(weights, 0), parameters)
  next
}

spec fn Step.with_last_stages<n, p>(
  self,
  parameters: [F64; p],
  rates: pure fn(Lanes, [Lanes; n], [Lanes; p]) -> [Lanes; n] uses nothing,
) -> Step<n> {
  @with_stage(@end, weights_6, parameters, rates).with_result(@end, parameters, rates)
}

spec fn Step.with_result<n, p>(
  self,
  time: F64,
  parameters: [F64; p],
  rates: pure fn(Lanes, [Lanes; n], [Lanes; p]) -> [Lanes; n] uses nothing,
) -> Step<n> {
  opaque
  end_state = @moved(result_weights, 1)
  Step { ..self, end_state, end_rate: alone(rates, time, end_state, parameters) }
}

internal spec fn Step.time_at<n>(self, fraction: F64) -> F64 { @start + @size * fraction }

internal spec fn Step.error<n>(self) -> [F64; n] {
  opaque

  claim every i in 0..n { identical(result[i], @size * @blend(i, error_weights, 1)) }

  var values = [0.0; n]
  for i in 0..n { values[i] = @size * @blend(i, error_weights, 1) }
  values
}

spec fn Step.moved<n, m>(self, weights: [F64; m], skipped: Int) -> [F64; n] {
  opaque

  require 0 <= skipped <= 1
  claim every i in 0..n {
    identical(result[i], @size.mul_add(@blend(i, weights, skipped), @start_state[i]))
  }

  var values = [0.0; n]
  for i in 0..n {
    values[i] = @size.mul_add(@blend(i, weights, skipped), @start_state[i])
  }

  values
}

spec fn Step.blend<n, m>(self, i: Int, weights: [F64; m], skipped: Int) -> F64 {
  opaque

  require 0 <= i < n, 0 <= skipped <= 1

  var sum = @start_rate[i] * weights[0]
  for j in 1..min(m, 5) { sum = @inner[j - 1 + skipped][i].mul_add(weights[j], sum) }
  if m > 5 { @end_rate[i].mul_add(weights[m - 1], sum) } else { sum }
}

// The slot's curve is that of the step that it now holds.
internal spec fn Steps.is_fitted<n>(self, slot: Slot) -> Bool {
  opaque
  every i in 0..n { @fits(slot, i) }
}

spec fn Steps.fits<n>(self, slot: Slot, i: Int) -> Bool {
  require 0 <= i < n

  found = (@terms[0][i][slot], @terms[1][i][slot], @terms[2][i][slot], @terms[3][i][slot])
  identical(found, @step_in(slot).terms(i))
}

spec fn Step.terms<n>(self, i: Int) -> (F64, F64, F64, F64) {
  require 0 <= i < n

  change = @end_state[i] * curve_scale - @start_state[i] * curve_scale
  second = @size * (@start_rate[i] * curve_scale) - change
  third = change - @size * (@end_rate[i] * curve_scale) - second
  (change, second, third, @size * @blend(i, bend_weights, 1))
}

internal spec fn Step.state_at<n>(self, time: F64) -> [F64; n] {
  opaque

  claim every i in 0..n {
    identical(result[i], @component_at(i, @part_done(time), @end - time))
  }

  var values = [0.0; n]
  for i in 0..n { values[i] = @component_at(i, @part_done(time), @end - time) }
  values
}

spec fn Step.part_done<n>(self, time: F64) -> F64 { (time - @start) / (@end - @start) }

spec fn Step.component_at<n>(self, i: Int, done: F64, time_left: F64) -> F64 {
  require 0 <= i < n

  (change, second, third, bend) = @terms(i)
  left = 1.0 - done
  inner = left.mul_add(done.mul_add(left.mul_add(bend, third), second), change)
  within = (done * (1.0 / curve_scale)).mul_add(inner, @start_state[i])
  if time_left > 0.0 { within } else { @end_state[i] }
}

// A slot may still hold stages from an earlier step, or from another copy. None of them is read.
proof fn leftovers_are_ignored<n, p>(
  step: Step<n>,
  parameters: [F64; p],
  rates: pure fn(Lanes, [Lanes; n], [Lanes; p]) -> [Lanes; n] uses nothing,
) {
  claim identical(step.worked_out(parameters, rates), step.untried().worked_out(parameters, rates))

  first = (step, step.untried())
  second = both_with_stage(first, 0.2, weights_2, parameters, rates)
  third = both_with_stage(second, 0.3, weights_3, parameters, rates)
  fourth = both_with_stage(third, 0.8, weights_4, parameters, rates)
  (a, b) = both_with_stage(fourth, 8.0 / 9.0, weights_5, parameters, rates)
  stages_agree(a, b, a.end, weights_6, parameters, rates)
}

// The two steps start alike, and have the same first `count` stages.
spec fn agree<n>(a: Step<n>, b: Step<n>, count: Int) -> Bool {
  identical(a.untried(), b.untried())
    and every j in 0..5 { j >= count - 1 or identical(a.inner[j], b.inner[j]) }
}

spec fn both_with_stage<n, p, m>(
  both: (Step<n>, Step<n>),
  fraction: F64,
  weights: [F64; m],
  parameters: [F64; p],
  rates: pure fn(Lanes, [Lanes; n], [Lanes; p]) -> [Lanes; n] uses nothing,
) -> (Step<n>, Step<n>) {
  require agree(both.0, both.1, m)
  claim agree(result.0, result.1, m + 1) by {
    stages_agree(both.0, both.1, both.0.time_at(fraction), weights, parameters, rates)
  }

  (a, b) = both
  (
    a.with_stage(a.time_at(fraction), weights, parameters, rates),
    b.with_stage(b.time_at(fraction), weights, parameters, rates),
  )
}

proof fn stages_agree<n, p, m>(
  a: Step<n>,
  b: Step<n>,
  time: F64,
  weights: [F64; m],
  parameters: [F64; p],
  rates: pure fn(Lanes, [Lanes; n], [Lanes; p]) -> [Lanes; n] uses nothing,
) {
  require agree(a, b, m)
  claim agree(
    a.with_stage(time, weights, parameters, rates),
    b.with_stage(time, weights, parameters, rates),
    m + 1,
  )

  prove every i in 0..n { identical(a.blend(i, weights, 0), b.blend(i, weights, 0)) }
}
