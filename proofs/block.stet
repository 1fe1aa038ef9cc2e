// The terms and lemmas that block.stet's claims use.

part of block

// The copy that a busy slot holds.
spec fn Block.copy_in<n, p, e>(self, slot: Slot) -> Member<n, p, e> {
  opaque

  claim result.index == @index[slot] and identical(result.next_output, @next_output[slot])
  claim identical(result.time, @steps.start[slot]) and identical(result.step_end, @steps.end[slot])

  Member {
    index: @index[slot],
    time: @steps.start[slot],
    step_end: @steps.end[slot],
    state: column(@steps.start_state, slot),
    rate: column(@steps.start_rate, slot),
    parameters: column(@parameters, slot),
    levels: column(@watch.levels[0], slot),
    standings: @standings.column(slot),
    skips: @skips[slot],
    end: @end[slot],
    next_output: @next_output[slot],
    growth_limit: @growth_limit[slot],
    accepted: @accepted[slot],
    tries: @passes - @first_pass[slot] - @earlier_tries[slot],
    earlier_tries: @earlier_tries[slot],
  }
}

spec fn is_untouched<n, p, e>(before: Block<n, p, e>, after: Block<n, p, e>, slot: Slot) -> Bool {
  has_bit(after.busy, slot) == has_bit(before.busy, slot)
    and identical(after.copy_in(slot), before.copy_in(slot))
    and identical(after.steps.size[slot], before.steps.size[slot])
}

// The two blocks hold the same copies, though perhaps in other slots.
spec fn is_rearranged<n, p, e>(before: Block<n, p, e>, after: Block<n, p, e>) -> Bool {
  has_all(after, before)
    and has_all(before, after)
    and (after.has_no_repeats() or not before.has_no_repeats())
    and (after.is_sized() or not before.is_sized())
}

// Each copy that `other` holds is in some slot of `block`, whole.
spec fn has_all<n, p, e>(block: Block<n, p, e>, other: Block<n, p, e>) -> Bool {
  every from in 0..capacity {
    if has_bit(other.busy, from) {
      any to in 0..capacity {
        has_bit(block.busy, to) and identical(block.copy_in(to), other.copy_in(from))
      }
    }
  }
}

// No copy is in two slots.
spec fn Block.has_no_repeats<n, p, e>(self) -> Bool {
  every a in 0..capacity {
    every b in 0..capacity {
      if has_bit(@busy, a) and has_bit(@busy, b) and a != b { @index[a] != @index[b] }
    }
  }
}

spec fn Block.is_sized<n, p, e>(self) -> Bool {
  every slot in 0..capacity {
    if has_bit(@busy, slot) { @steps.is_sized(slot) }
  }
}

proof fn move_rearranges<n, p, e>(
  before: Block<n, p, e>,
  after: Block<n, p, e>,
  from: Slot,
  to: Slot,
) {
  require has_bit(before.busy, from), has_bit(after.busy, to)
  require from == to or not (has_bit(before.busy, to) or has_bit(after.busy, from))
  require identical(after.copy_in(to), before.copy_in(from)), after.steps.is_sized(to)
  require every other in 0..capacity {
    other == from or other == to or is_untouched(before, after, other)
  }

  claim is_rearranged(before, after)
}

spec fn Block.trial_in<n, p, e>(self, slot: Slot) -> Trial<n, e> {
  Trial {
    step: @steps.step_in(slot),
    end_levels: column(@watch.levels[4], slot),
    ratio: @ratio[slot],
  }
}

// Copy `i` is in one of these slots.
spec fn is_among(index: [Int; capacity], slots: Mask, i: Int) -> Bool {
  any slot in 0..capacity { has_bit(slots, slot) and index[slot] == i }
}

spec fn is_in_tiles(slots: Mask, tiles: Tiles) -> Bool {
  every slot in width * tiles..capacity { not has_bit(slots, slot) }
}

spec fn are_same_steps<n>(a: Steps<n>, b: Steps<n>) -> Bool {
  every slot in 0..capacity { identical(a.step_in(slot), b.step_in(slot)) }
}

spec fn are_fitted<n>(steps: Steps<n>, slots: Mask) -> Bool {
  every slot in 0..capacity {
    if has_bit(slots, slot) { steps.is_fitted(slot) }
  }
}

spec fn Block.has_outputs<n, p, e>(self, slots: Mask) -> Bool {
  every slot in 0..capacity {
    if has_bit(slots, slot) { @has_output(slot) }
  }
}

spec fn Block.has_output<n, p, e>(self, slot: Slot) -> Bool {
  identical(column(@output, slot), @steps.step_in(slot).state_at(@next_output[slot]))
}

// Each busy slot has a run of its own, and waits for the first output time that the run lacks.
spec fn Block.is_seated<n, p, e>(self, starts: [Start<n, p>], runs: [Run<n>]) -> Bool {
  starts.size == runs.size and @has_no_repeats() and every slot in 0..capacity {
    i = @index[slot]
    if has_bit(@busy, slot) {
      0 <= i < runs.size and is_next(@next_output[slot], runs[i].samples, starts[i].outputs)
    }
  }
}

// The runs have changed only by gaining samples, each from its own copy's accepted step. A copy
// that isn't `due` has all that its step covers, and one that's `finished` has all that it asked
// for.
spec fn has_sampled<n, p, e>(
  was: Block<n, p, e>,
  now: Block<n, p, e>,
  before: [Run<n>],
  after: [Run<n>],
  starts: [Start<n, p>],
  accepted: Mask,
  finished: Mask,
  due: Mask,
) -> Bool {
  before.size == starts.size
    and after.size == starts.size
    and (every i in 0..starts.size {
      identical(after[i], Run { ..before[i], samples: after[i].samples })
        and (identical(after[i], before[i]) or is_among(was.index, accepted, i))
    })
    and every slot in 0..capacity {
      (i, next) = (was.index[slot], now.next_output[slot])
      if has_bit(accepted, slot) {
        0 <= i < starts.size
          and adds_samples(
            before[i].samples,
            after[i].samples,
            starts[i].outputs,
            was.steps.step_in(slot),
          )
          and if has_bit(finished, slot) {
            after[i].samples.size == starts[i].outputs.size and not has_bit(due, slot)
          } else {
            is_next(next, after[i].samples, starts[i].outputs)
              and has_bit(due, slot) == (next <= was.steps.end[slot])
          }
      } else {
        identical(next, was.next_output[slot])
      }
    }
}

// Each busy slot holds a different copy, which is under way in its own run.
spec fn Block.is_running<n, p, e>(
  self,
  starts: [Start<n, p>],
  runs: [Run<n>],
  options: Options<n>,
  rates: pure fn(Lanes, [Lanes; n], [Lanes; p]) -> [Lanes; n] uses nothing,
  conditions: pure fn(Lanes, [Lanes; n], [Lanes; p]) -> [Lanes; e] uses nothing,
) -> Bool {
  @is_seated(starts, runs) and @is_sized() and every slot in 0..capacity {
    i = @index[slot]
    if has_bit(@busy, slot) {
      is_under_way(@copy_in(slot), runs[i].samples, starts[i], options, rates, conditions)
    }
  }
}

// Run `i` has an event that stops it, which may still be waiting to be located.
spec fn will_stop<n, p>(
  i: Int,
  run: Run<n>,
  searches: Searches<n, p>,
  triggers: [Trigger],
) -> Bool {
  has_stop(searches.noted(i, run.events), triggers)
}

// Only the runs in the `accepted` slots have gained events. Those that have gained a stop are just
// the `stopped` ones.
spec fn has_noted<n, p>(
  was: Searches<n, p>,
  before: [Run<n>],
  now: Searches<n, p>,
  after: [Run<n>],
  triggers: [Trigger],
  index: [Int; capacity],
  accepted: Mask,
  stopped: Mask,
) -> Bool {
  before.size == after.size and rows.has_all(accepted, stopped) and every i in 0..after.size {
    (earlier, later) = (was.noted(i, before[i].events), now.noted(i, after[i].events))
    (later == earlier or is_among(index, accepted, i))
      and has_stop(later, triggers) == (has_stop(earlier, triggers) or is_among(index, stopped, i))
  }
}

spec fn Block.has<n, p, e>(self, i: Int) -> Bool { is_among(@index, @busy, i) }

spec fn is_same_but_events<n>(a: Run<n>, b: Run<n>) -> Bool {
  identical(a, Run { ..b, events: a.events })
}

spec fn has_same_reports<n>(a: Run<n>, b: Run<n>) -> Bool {
  identical(a.samples, b.samples) and identical(a.events, b.events)
}

// Some copies have left the block and closed their runs, and nothing else has changed. They include
// all that are `done`, apart from those that are `left` to retire. Any others have stalled.
spec fn has_retired<n, p, e>(
  was: Block<n, p, e>,
  now: Block<n, p, e>,
  before: [Run<n>],
  after: [Run<n>],
  done: Mask,
  left: Mask,
) -> Bool {
  before.size == after.size
    and (every i in 0..after.size {
      has_same_reports(after[i], before[i]) and (was.has(i) or identical(after[i], before[i]))
    })
    and every slot in 0..capacity {
      i = was.index[slot]
      if has_bit(now.busy, slot) {
        is_untouched(was, now, slot) and (has_bit(left, slot) or not has_bit(done, slot))
      } else if has_bit(was.busy, slot) {
        0 <= i < after.size
          and solo.is_closed(after[i], was.copy_in(slot))
          and if has_bit(done, slot) {
            after[i].ending is :finished
          } else {
            after[i].ending is :stalled(_)
          }
      } else {
        true
      }
    }
}

// Copy `i` is in the block, and the step that it's about to try is within the tolerance.
spec fn Block.has_good_step<n, p, e>(
  self,
  i: Int,
  options: Options<n>,
  rates: pure fn(Lanes, [Lanes; n], [Lanes; p]) -> [Lanes; n] uses nothing,
  conditions: pure fn(Lanes, [Lanes; n], [Lanes; p]) -> [Lanes; e] uses nothing,
) -> Bool {
  any slot in 0..capacity {
    trial = trial_of(@copy_in(slot), options, rates, conditions)
    has_bit(@busy, slot)
      and @index[slot] == i
      and trial.ratio <= 1.0
      and is_within(trial.step, options)
  }
}

// What `run_share` has to be given: blank runs, or else runs that are under way, with their copies.
internal spec fn is_share<n, p, e>(
  starts: [Start<n, p>],
  runs: [Run<n>],
  resumed: [Member<n, p, e>],
  options: Options<n>,
  triggers: [Trigger],
  rates: pure fn(Lanes, [Lanes; n], [Lanes; p]) -> [Lanes; n] uses nothing,
  conditions: pure fn(Lanes, [Lanes; n], [Lanes; p]) -> [Lanes; e] uses nothing,
) -> Bool {
  starts.size == runs.size
    and if resumed.is_empty() {
      every i, run in runs {
        solo.is_forward(starts[i]) and starting.is_blank(run) and run.events.is_empty()
      }
    } else {
      resumed.size == runs.size and every i, member in resumed {
        member.index == i
          and solo.is_paused(member, runs[i], triggers, starts[i], options, rates, conditions)
      }
    }
}

// Each run is cut. It's final, or else is paused and has its copy in `slow`, just once.
internal spec fn is_settled<n, p, e>(
  starts: [Start<n, p>],
  runs: [Run<n>],
  slow: [Member<n, p, e>],
  options: Options<n>,
  triggers: [Trigger],
  rates: pure fn(Lanes, [Lanes; n], [Lanes; p]) -> [Lanes; n] uses nothing,
  conditions: pure fn(Lanes, [Lanes; n], [Lanes; p]) -> [Lanes; e] uses nothing,
) -> Bool {
  starts.size == runs.size
    and are_distinct(slow)
    and runs.all(run => stopping.is_cut(run, triggers))
    and (every member in slow {
      i = member.index
      0 <= i < runs.size
        and solo.is_paused(member, runs[i], triggers, starts[i], options, rates, conditions)
    })
    and every i, run in runs {
      solo.is_final(run, starts[i], options, rates, conditions)
        or any member in slow { member.index == i }
    }
}

spec fn are_distinct<n, p, e>(members: [Member<n, p, e>]) -> Bool {
  every j, member in members {
    every i in 0..j { members[i].index != member.index }
  }
}

// Each of the first `taken` copies is in the block and has met no stop, or else its run is over.
// The others haven't begun.
spec fn Block.accounts_for<n, p, e>(
  self,
  taken: Int,
  starts: [Start<n, p>],
  runs: [Run<n>],
  searches: Searches<n, p>,
  options: Options<n>,
  triggers: [Trigger],
  rates: pure fn(Lanes, [Lanes; n], [Lanes; p]) -> [Lanes; n] uses nothing,
  conditions: pure fn(Lanes, [Lanes; n], [Lanes; p]) -> [Lanes; e] uses nothing,
) -> Bool {
  @is_running(starts, runs, options, rates, conditions) and every i, run in runs {
    is_stopped = will_stop(i, run, searches, triggers)
    if @has(i) {
      i < taken and not is_stopped
    } else if i < taken {
      is_over(run, is_stopped, starts[i], options, rates, conditions)
    } else {
      solo.is_forward(starts[i]) and starting.is_blank(run) and not is_stopped
    }
  }
}

// The block holds these copies, whole and in order, and no others.
spec fn Block.holds_just<n, p, e>(self, members: [Member<n, p, e>]) -> Bool {
  members.size <= capacity and @is_sized() and every slot in 0..capacity {
    if slot < members.size {
      has_bit(@busy, slot) and identical(@copy_in(slot), members[slot])
    } else {
      not has_bit(@busy, slot)
    }
  }
}

// The list has the copies that are in these slots, whole, and no others.
spec fn is_list_of<n, p, e>(
  members: [Member<n, p, e>],
  block: Block<n, p, e>,
  slots: Mask,
) -> Bool {
  (are_distinct(members) or not block.has_no_repeats())
    and (every member in members {
      any slot in 0..capacity {
        has_bit(slots, slot) and identical(member, block.copy_in(slot))
      }
    })
    and every slot in 0..capacity {
      if has_bit(slots, slot) {
        any member in members { identical(member, block.copy_in(slot)) }
      }
    }
}

proof fn moves_keep_running<n, p, e>(
  before: Block<n, p, e>,
  after: Block<n, p, e>,
  starts: [Start<n, p>],
  runs: [Run<n>],
  options: Options<n>,
  rates: pure fn(Lanes, [Lanes; n], [Lanes; p]) -> [Lanes; n] uses nothing,
  conditions: pure fn(Lanes, [Lanes; n], [Lanes; p]) -> [Lanes; e] uses nothing,
) {
  require is_rearranged(before, after), before.is_running(starts, runs, options, rates, conditions)
  claim after.is_running(starts, runs, options, rates, conditions)
  claim every i in 0..runs.size { after.has(i) == before.has(i) }
}

proof fn add_keeps_running<n, p, e>(
  was: Block<n, p, e>,
  now: Block<n, p, e>,
  member: Member<n, p, e>,
  starts: [Start<n, p>],
  before: [Run<n>],
  after: [Run<n>],
  options: Options<n>,
  rates: pure fn(Lanes, [Lanes; n], [Lanes; p]) -> [Lanes; n] uses nothing,
  conditions: pure fn(Lanes, [Lanes; n], [Lanes; p]) -> [Lanes; e] uses nothing,
) {
  spec own = member.index
  spec slot = masks.first_set_bit(~was.busy)

  require was.is_running(starts, before, options, rates, conditions), not was.has(own)
  require 0 <= own < after.size, after.size == before.size
  require every i, run in after { i == own or identical(run, before[i]) }
  require is_under_way(member, after[own].samples, starts[own], options, rates, conditions)
  require slot < capacity, not has_bit(was.busy, slot), has_bit(now.busy, slot)
  require identical(now.copy_in(slot), member), now.steps.is_sized(slot)
  require every other in 0..capacity { other == slot or is_untouched(was, now, other) }

  claim now.is_running(starts, after, options, rates, conditions)
  claim every i in 0..after.size { now.has(i) == (i == own or was.has(i)) }
}
