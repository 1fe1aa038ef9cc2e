// The terms that block.stet's claims use.

part of block

// The copy that a busy slot holds.
spec fn Block.copy_in<n, p, e>(self, slot: Slot) -> Member<n, p, e> {
  opaque

  claim result.index == @index[slot]

  Member {
    index: @index[slot],
    time: @steps.start[slot],
    step_end: @steps.end[slot],
    state: column(@steps.start_state, slot),
    rate: column(@steps.start_rate, slot),
    parameters: column(@parameters, slot),
    levels: column(@watch.levels[0], slot),
    is_leaving: rows.flags(@watch.leaving, slot),
    end: @end[slot],
    next_output: @next_output[slot],
    growth_limit: @growth_limit[slot],
    accepted: @accepted[slot],
    tries: @passes - @first_pass[slot],
  }
}

spec fn is_untouched<n, p, e>(before: Block<n, p, e>, after: Block<n, p, e>, slot: Slot) -> Bool {
  has_bit(after.busy, slot) == has_bit(before.busy, slot)
    and identical(after.copy_in(slot), before.copy_in(slot))
    and identical(after.steps.size[slot], before.steps.size[slot])
}

// The two blocks hold the same copies, though perhaps in other slots.
spec fn is_rearranged<n, p, e>(before: Block<n, p, e>, after: Block<n, p, e>) -> Bool {
  has_all(after, before)
    and has_all(before, after)
    and (after.has_no_repeats() or not before.has_no_repeats())
    and (after.is_sized() or not before.is_sized())
}

// Each copy that `other` holds is in some slot of `block`, whole.
spec fn has_all<n, p, e>(block: Block<n, p, e>, other: Block<n, p, e>) -> Bool {
  every from in 0..capacity {
    if has_bit(other.busy, from) {
      any to in 0..capacity {
        has_bit(block.busy, to) and identical(block.copy_in(to), other.copy_in(from))
      }
    }
  }
}

// No copy is in two slots.
spec fn Block.has_no_repeats<n, p, e>(self) -> Bool {
  every a in 0..capacity {
    every b in 0..capacity {
      if has_bit(@busy, a) and has_bit(@busy, b) and a != b { @index[a] != @index[b] }
    }
  }
}

spec fn Block.is_sized<n, p, e>(self) -> Bool {
  every slot in 0..capacity {
    if has_bit(@busy, slot) { @steps.is_sized(slot) }
  }
}

proof fn move_rearranges<n, p, e>(
  before: Block<n, p, e>,
  after: Block<n, p, e>,
  from: Slot,
  to: Slot,
) {
  require has_bit(before.busy, from), has_bit(after.busy, to)
  require from == to or not (has_bit(before.busy, to) or has_bit(after.busy, from))
  require identical(after.copy_in(to), before.copy_in(from)), after.steps.is_sized(to)
  require every other in 0..capacity {
    other == from or other == to or is_untouched(before, after, other)
  }

  claim is_rearranged(before, after)
}

// A step that has been worked out and judged.
spec data Trial<n, e> { step: Step<n>, end_levels: [F64; e], ratio: F64 }

spec fn Block.trial_in<n, p, e>(self, slot: Slot) -> Trial<n, e> {
  Trial {
    step: @steps.step_in(slot),
    end_levels: column(@watch.levels[4], slot),
    ratio: @ratio[slot],
  }
}

// The step that a copy tries when it's alone.
spec fn trial_of<n, p, e>(
  member: Member<n, p, e>,
  options: Options<n>,
  rates: pure fn(Lanes, [Lanes; n], [Lanes; p]) -> [Lanes; n] uses nothing,
  conditions: pure fn(Lanes, [Lanes; n], [Lanes; p]) -> [Lanes; e] uses nothing,
) -> Trial<n, e> {
  Member { time, step_end, state, rate, parameters, .. } = member
  step = Step.new(time, step_end, step_end - time, state, rate).worked_out(parameters, rates)
  levels = events.checks(step, parameters, conditions)
  Trial { step, end_levels: levels[3], ratio: unless_nan(ratio_of(step, options), levels) }
}

spec fn ratio_of<n>(step: Step<n>, options: Options<n>) -> F64 {
  claim if result <= 1.0 { is_within(step, options) }

  control.worst_ratio(step.error(), step.start_state, step.end_state, options, n)
}

// The step ends at a finite state, and each component's estimated error is within its tolerance.
spec fn is_within<n>(step: Step<n>, options: Options<n>) -> Bool {
  opaque
  every i in 0..n {
    control.meets(
      step.error()[i],
      step.start_state[i],
      step.end_state[i],
      options.relative,
      options.absolute[i],
    )
  }
}

// What a trial makes of its copy.
spec fn advanced<n, p, e>(
  member: Member<n, p, e>,
  trial: Trial<n, e>,
  max_step: F64,
) -> Member<n, p, e> {
  moved = if trial.ratio <= 1.0 {
    Member {
      ..member,
      time: trial.step.end,
      state: trial.step.end_state,
      rate: trial.step.end_rate,
      levels: trial.end_levels,
      growth_limit: control.max_growth,
      accepted: member.accepted + 1.0,
    }
  } else {
    Member { ..member, growth_limit: 1.0 }
  }

  size = control.next_step(trial.step.size, trial.ratio, member.growth_limit)
  Member { ..moved, step_end: control.step_end(moved.time, size, max_step, member.end) }
}

// Copy `i` is in one of these slots.
spec fn is_among(index: [Int; capacity], slots: Mask, i: Int) -> Bool {
  any slot in 0..capacity { has_bit(slots, slot) and index[slot] == i }
}

spec fn is_in_tiles(slots: Mask, tiles: Tiles) -> Bool {
  every slot in width * tiles..capacity { not has_bit(slots, slot) }
}

spec fn are_same_steps<n>(a: Steps<n>, b: Steps<n>) -> Bool {
  every slot in 0..capacity { identical(a.step_in(slot), b.step_in(slot)) }
}

spec fn are_fitted<n>(steps: Steps<n>, slots: Mask) -> Bool {
  every slot in 0..capacity {
    if has_bit(slots, slot) { steps.is_fitted(slot) }
  }
}

spec fn Block.has_outputs<n, p, e>(self, slots: Mask) -> Bool {
  every slot in 0..capacity {
    if has_bit(slots, slot) { @has_output(slot) }
  }
}

spec fn Block.has_output<n, p, e>(self, slot: Slot) -> Bool {
  identical(column(@output, slot), @steps.step_in(slot).state_at(@next_output[slot]))
}

// Each busy slot has a run of its own, and waits for the first output time that the run lacks.
spec fn Block.is_seated<n, p, e>(self, starts: [Start<n, p>], runs: [Run<n>]) -> Bool {
  starts.size == runs.size and @has_no_repeats() and every slot in 0..capacity {
    i = @index[slot]
    if has_bit(@busy, slot) {
      0 <= i < runs.size and is_next(@next_output[slot], runs[i].samples, starts[i].outputs)
    }
  }
}

spec fn is_next<n>(time: F64, samples: [Point<n>], outputs: [F64]) -> Bool {
  samples.size < outputs.size and identical(time, outputs[samples.size])
}

// The runs have changed only by gaining samples, each from its own copy's accepted step. A copy
// that isn't `due` has all that its step covers, and one that's `finished` has all that it asked
// for.
spec fn has_sampled<n, p, e>(
  was: Block<n, p, e>,
  now: Block<n, p, e>,
  before: [Run<n>],
  after: [Run<n>],
  starts: [Start<n, p>],
  accepted: Mask,
  finished: Mask,
  due: Mask,
) -> Bool {
  before.size == starts.size
    and after.size == starts.size
    and (every i in 0..starts.size {
      identical(after[i], Run { ..before[i], samples: after[i].samples })
        and (identical(after[i], before[i]) or is_among(was.index, accepted, i))
    })
    and every slot in 0..capacity {
      (i, next) = (was.index[slot], now.next_output[slot])
      if has_bit(accepted, slot) {
        0 <= i < starts.size
          and adds_samples(
            before[i].samples,
            after[i].samples,
            starts[i].outputs,
            was.steps.step_in(slot),
          )
          and if has_bit(finished, slot) {
            after[i].samples.size == starts[i].outputs.size and not has_bit(due, slot)
          } else {
            is_next(next, after[i].samples, starts[i].outputs)
              and has_bit(due, slot) == (next <= was.steps.end[slot])
          }
      } else {
        identical(next, was.next_output[slot])
      }
    }
}

// `after` adds the step's states at the next few output times, none of them past its end.
spec fn adds_samples<n>(
  before: [Point<n>],
  after: [Point<n>],
  outputs: [F64],
  step: Step<n>,
) -> Bool {
  before.size <= after.size <= outputs.size and every j, sample in after {
    if j < before.size {
      identical(sample, before[j])
    } else {
      sample.time == outputs[j]
        and sample.time <= step.end
        and identical(sample.state, step.state_at(sample.time))
    }
  }
}
