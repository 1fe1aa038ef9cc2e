// Keeps a block of slots busy. Each pass tries one step in every slot, and a slot whose copy has
// ended takes the next one, so a slow copy holds up only itself. Once no copy is waiting, those
// that are left move to the first slots, and the empty tiles are skipped.
//
// Idle slots in the last tile are computed too, and `busy` masks them out of all that's reported.

part proofs/block

import masks
import cpu/simd512
import ./control
import ./doubts
import ./ensemble { Ending, Options, Point, Run, Stall, Start, Trigger }
import ./events { Crossing }
import ./lanes { Lanes, is_lanewise, width }
import ./locating { Searches, differ_only_in_events }
import ./method { Step, Steps }
import ./mixing
import ./past { Past, RunKind }
import ./rows {
  Mask, Row, Slot, Tile, Tiles, capacity, column, load, load_all, set_column, store, store_all,
  zeros,
}
import ./scanning { Findings, Move, Track, adds_only }
import ./solo {
  Trial, adds_samples, advanced, is_next, is_over, is_under_way, is_within, ratio_of, trial_of,
}
import ./standing { Standings, are_others_same }
import ./starting { Member, Queue }
import ./stopping { has_stop }
import ./watching { Watch, unless_nan }

type Block<n, p, e> {
  steps: Steps<n>,
  ratio: Row,  // Each step's error, measured in tolerances.
  parameters: [Row; p],
  watch: Watch<e>,
  standings: Standings<e>,  // As they are at each step's start.
  skips: [[Int; e]; capacity],
  end: Row,
  next_output: Row,
  output: [Row; n],
  growth_limit: Row,
  accepted: Row,                 // A float counts exactly, and in one instruction.
  first_pass: [Size; capacity],  // This is set back by a copy's earlier tries.
  earlier_tries: [Size; capacity],
  index: [Int; capacity],  // Each copy's position in the starts and the runs.
  busy: Mask,              // The slots that hold a copy.
  passes: Size,            // No copy has had more tries than this.
}

// The copies that a step ends: at a stop, at their last output, or with no shorter step to try.
type Ended { stopped: Mask, finished: Mask, stuck: Mask }

// Copies are slow once they've had a block to themselves, in one tile, for this many passes and a
// quarter of the earlier ones.
const patience = 50

// Takes each start to its end, and fills in its run. Either the runs are all blank, or they're all
// under way and `resumed` has their copies. Returns any slow copies that it hands back unfinished.
internal simd fn run_share<n, p, e>(
  starts: [Start<n, p>],
  edit runs: [Run<n>],
  resumed: [Member<n, p, e>],
  edit kind: RunKind<e>,
  may_hand_back: Bool,
  options: Options<n>,
  triggers: [Trigger; e],
  rates: pure fn(Lanes, [Lanes; n], [Lanes; p]) -> [Lanes; n] uses nothing,
  conditions: pure fn(Lanes, [Lanes; n], [Lanes; p]) -> [Lanes; e] uses nothing,
) -> List<Member<n, p, e>> {
  spec is_ready = is_share(starts, old runs, resumed, options, triggers, rates, conditions)

  claim every run in runs { stopping.is_cut(run, triggers) }
  claim may_hand_back or result.is_empty()
  claim if is_ready {
    is_settled(starts, runs, result, options, triggers, rates, conditions)
  }

  simd512.enable()
  var block = Block<n, p, e>.idle(), queue = Queue<n, p, e>(resumed.size)
  var searches = Searches<n, p>(), found = Findings {}
  var wide_passes = 0
  block.resume(resumed, kind)

  loop {
    invariant wide_passes >= 0
    invariant if is_ready {
      queue.is_prepared(starts, options, rates, conditions)
        and block.accounts_for(
          queue.taken, starts, runs, searches, options, triggers, rates, conditions,
        )
    }

    if block.busy != rows.all_slots and queue.has_more(starts) {
      block.start_next(edit queue, starts, edit runs, kind, options, rates, conditions)
      continue
    }

    if block.busy == 0 { break }

    spec scattered = block
    tiles = block.close_gaps()
    proof if is_ready {
      moves_keep_running(scattered, block, starts, runs, options, rates, conditions)
    }

    if tiles > 1 { wide_passes = block.passes }
    if may_hand_back and block.passes - wide_passes > patience + wide_passes / 4 { break }

    block.pass(
      tiles,
      starts,
      edit runs,
      edit kind,
      edit searches,
      edit found,
      options,
      triggers,
      rates,
      conditions,
    )
  }

  if e > 0 { searches.finish(edit runs, edit kind, conditions) }
  prove if is_ready {
    block.accounts_for(starts.size, starts, runs, searches, options, triggers, rates, conditions)
  }

  prove every i, run in runs {
    will_stop(i, run, searches, triggers) == stopping.is_stopped(run, triggers)
  }

  spec uncut = runs
  cut_all(edit runs, starts, triggers, kind is :whole(_))
  prove every i, run in runs {
    if is_ready and not block.has(i) { solo.is_final(run, starts[i], options, rates, conditions) }
  } by {
    solo.cut_is_sound(uncut[i], run, triggers, starts[i], options, rates, conditions)
  }

  block.remove_all()
}

inline fn cut_all<n, p>(
  edit runs: [Run<n>],
  starts: [Start<n, p>],
  triggers: [Trigger],
  are_whole: Bool,
) {
  claim every i, run in runs {
    stopping.is_cut(run, triggers) and stopping.is_cut_from((old runs)[i], run, triggers)
  }

  for i in 0..runs.size {
    edit run = runs[i]
    stopping.cut_at_stop(edit run, triggers)

    // A run that ended early gives back the room for its later samples, which the next share uses.
    // A leg keeps it for the next leg.
    if are_whole and run.samples.size < starts[i].outputs.size { run.samples.shrink_to_fit() }
  }
}

table stall(is_stuck: Bool, is_finite: Bool) -> Stall {
  false | _     => :too_many_tries
  true  | true  => :step_too_small
  true  | false => :not_finite
}

inline fn Block.idle<n, p, e>() -> Block<n, p, e> {
  Block {
    steps: Steps(),
    ratio: zeros,
    parameters: [zeros; p],
    watch: Watch(),
    standings: Standings(),
    skips: [[0; e]; capacity],
    end: zeros,
    next_output: zeros,
    output: [zeros; n],
    growth_limit: zeros,
    accepted: zeros,
    first_pass: [0; capacity],
    earlier_tries: [0; capacity],
    index: [0; capacity],
    busy: 0,
    passes: 0,
  }
}

// Puts copies that were handed back in the first slots of an idle block. Its passes start at the
// most tries that any copy has had.
inline fn Block.resume<n, p, e>(edit self, members: [Member<n, p, e>], kind: RunKind<e>) {
  require @busy == 0
  claim @holds_just(members)

  @passes = max(@passes, kind.most_tries())
  for member in members { @passes = max(@passes, member.earlier_tries + member.tries) }
  for count, member in members {
    invariant @holds_just(members[..count])

    @add(member)
  }
}

// Begins the next copy's run, and gives the copy a slot unless that run is over at once.
inline fn Block.start_next<n, p, e>(
  edit self,
  edit queue: Queue<n, p, e>,
  starts: [Start<n, p>],
  edit runs: [Run<n>],
  kind: RunKind<e>,
  options: Options<n>,
  rates: pure fn(Lanes, [Lanes; n], [Lanes; p]) -> [Lanes; n] uses nothing,
  conditions: pure fn(Lanes, [Lanes; n], [Lanes; p]) -> [Lanes; e] uses nothing,
) {
  spec own = old queue.taken
  spec is_ready = (old queue).is_prepared(starts, options, rates, conditions)
    and (old self).is_running(starts, old runs, options, rates, conditions)
    and solo.is_forward(starts[own])
    and starting.is_blank((old runs)[own])
    and not (old self).has(own)

  claim queue.taken == own + 1 and own < runs.size and own < starts.size
  claim every i, run in runs {
    if i == own {
      identical(run.events, (old runs)[i].events)
    } else {
      identical(run, (old runs)[i])
    }
  }

  claim if is_ready {
    queue.is_prepared(starts, options, rates, conditions)
      and @is_running(starts, runs, options, rates, conditions)
      and (@has(own) or is_over(runs[own], false, starts[own], options, rates, conditions))
      and every i in 0..runs.size { i == own or @has(i) == (old self).has(i) }
  }

  if queue.next(starts, edit runs, kind, options, rates, conditions) is some(member) {
    @add(member)
    proof if is_ready {
      add_keeps_running(old self, self, member, starts, old runs, runs, options, rates, conditions)
    }
  }
}

// Puts a copy in the first idle slot.
inline fn Block.add<n, p, e>(edit self, member: Member<n, p, e>) {
  spec free = masks.first_set_bit(~(old @busy))

  claim free < capacity and not has_bit(old @busy, free) and has_bit(@busy, free)
  claim identical(@copy_in(free), member) and @steps.is_sized(free)
  claim every other in 0..capacity { other == free or is_untouched(old self, self, other) }

  slot: Slot = masks.first_set_bit(~@busy)
  @busy |= rows.only(slot)
  @index[slot] = member.index
  @steps.start[slot] = member.time
  @steps.end[slot] = member.step_end
  @steps.size[slot] = member.step_end - member.time
  set_column(edit @steps.start_state, slot, member.state)
  set_column(edit @steps.start_rate, slot, member.rate)
  set_column(edit @parameters, slot, member.parameters)
  set_column(edit @watch.levels[0], slot, member.levels)
  @standings.set_column(slot, member.standings)
  @skips[slot] = member.skips
  @end[slot] = member.end
  @next_output[slot] = member.next_output
  @growth_limit[slot] = member.growth_limit
  @accepted[slot] = member.accepted
  @first_pass[slot] = @passes - member.earlier_tries - member.tries
  @earlier_tries[slot] = member.earlier_tries
}

// Takes a copy out of its slot.
inline fn Block.remove<n, p, e>(edit self, slot: Slot) -> Member<n, p, e> {
  claim identical(result, (old self).copy_in(slot)) and not has_bit(@busy, slot)
  claim every other in 0..capacity { other == slot or is_untouched(old self, self, other) }

  member = Member {
    index: @index[slot],
    time: @steps.start[slot],
    step_end: @steps.end[slot],
    state: column(@steps.start_state, slot),
    rate: column(@steps.start_rate, slot),
    parameters: column(@parameters, slot),
    levels: column(@watch.levels[0], slot),
    standings: @standings.column(slot),
    skips: @skips[slot],
    end: @end[slot],
    next_output: @next_output[slot],
    growth_limit: @growth_limit[slot],
    accepted: @accepted[slot],
    tries: @passes - @first_pass[slot] - @earlier_tries[slot],
    earlier_tries: @earlier_tries[slot],
  }

  // An idle slot's steps are empty.
  rows.clear(edit @busy, slot)
  @end[slot] = member.time
  @steps.end[slot] = member.time
  @steps.size[slot] = 0.0
  member
}

inline fn Block.remove_all<n, p, e>(edit self) -> List<Member<n, p, e>> {
  claim is_list_of(result, old self, old @busy)

  var members = List<Member<n, p, e>>()
  while @busy != 0 {
    invariant is_list_of(members, old self, old @busy & ~@busy)
    invariant every slot in 0..capacity {
      if has_bit(@busy, slot) { is_untouched(old self, self, slot) }
    }

    members.push(@remove(masks.first_set_bit(@busy)))
  }

  members
}

// Moves the copies to the first slots, and returns how many tiles they're in.
inline fn Block.close_gaps<n, p, e>(edit self) -> Tiles {
  claim is_rearranged(old self, self)
  claim is_in_tiles(@busy, result)

  // So a block never hands copies back while others are waiting to start.
  claim if old @busy == rows.all_slots { result == rows.tile_count }

  count = @busy.count_ones()
  while @busy.bit_width() > count {
    invariant is_rearranged(old self, self)

    @move(@busy.bit_width() - 1)
  }

  (count + width - 1) / width
}

// Moves a copy to the first slot that it can have.
inline fn Block.move<n, p, e>(edit self, from: Slot) {
  require rows.has(@busy, from)
  claim is_rearranged(old self, self)

  member = @remove(from)
  spec to = masks.first_set_bit(~@busy)
  @add(member)
  proof move_rearranges(old self, self, from, to)
}

// Gives each copy one try, and retires those that it ends.
inline fn Block.pass<n, p, e>(
  edit self,
  tiles: Tiles,
  starts: [Start<n, p>],
  edit runs: [Run<n>],
  edit kind: RunKind<e>,
  edit searches: Searches<n, p>,
  edit found: Findings,
  options: Options<n>,
  triggers: [Trigger; e],
  rates: pure fn(Lanes, [Lanes; n], [Lanes; p]) -> [Lanes; n] uses nothing,
  conditions: pure fn(Lanes, [Lanes; n], [Lanes; p]) -> [Lanes; e] uses nothing,
) {
  spec is_ready = (old self).is_running(starts, old runs, options, rates, conditions)
    and is_in_tiles(old @busy, tiles)

  claim if is_ready { @is_running(starts, runs, options, rates, conditions) }
  claim every i in 0..runs.size {
    was_stopped = will_stop(i, (old runs)[i], old searches, triggers)
    is_stopped = will_stop(i, runs[i], searches, triggers)
    if is_ready and not (old self).has(i) {
      not @has(i) and is_stopped == was_stopped and is_same_but_events(runs[i], (old runs)[i])
    } else if is_ready and not was_stopped {
      if @has(i) {
        not is_stopped
      } else {
        is_over(runs[i], is_stopped, starts[i], options, rates, conditions)
      }
    }
  }

  // A run gains an event only from a step that's within the tolerance.
  claim every i in 0..runs.size {
    is_gained = searches.noted(i, runs[i].events) != (old searches).noted(i, (old runs)[i].events)
    if is_ready and is_lanewise(rates) and is_lanewise(conditions) and is_gained {
      (old self).has_good_step(i, options, rates, conditions)
    }
  }

  ended = @step_all(
    tiles,
    starts,
    edit runs,
    edit kind,
    edit searches,
    edit found,
    options,
    triggers,
    rates,
    conditions,
  )
  spec stepped = self
  @retire_all(ended, options.max_tries, edit runs)
  prove every slot in 0..capacity {
    if is_ready and has_bit(stepped.busy, slot) and not has_bit(@busy, slot) {
      is_over(
        runs[@index[slot]],
        has_bit(ended.stopped, slot),
        starts[@index[slot]],
        options,
        rates,
        conditions,
      )
    }
  } by {
    i = @index[slot]
    solo.end_is_sound(
      stepped.copy_in(slot),
      runs[i],
      has_bit(ended.stopped, slot),
      starts[i],
      options,
      rates,
      conditions,
    )
  }
}

// Tries a step in every busy slot, reports on those that are accepted, and moves their copies on.
inline fn Block.step_all<n, p, e>(
  edit self,
  tiles: Tiles,
  starts: [Start<n, p>],
  edit runs: [Run<n>],
  edit kind: RunKind<e>,
  edit searches: Searches<n, p>,
  edit found: Findings,
  options: Options<n>,
  triggers: [Trigger; e],
  rates: pure fn(Lanes, [Lanes; n], [Lanes; p]) -> [Lanes; n] uses nothing,
  conditions: pure fn(Lanes, [Lanes; n], [Lanes; p]) -> [Lanes; e] uses nothing,
) -> Ended {
  spec is_ready = (old self).is_running(starts, old runs, options, rates, conditions)
    and is_in_tiles(old @busy, tiles)

  claim rows.has_all(@busy, result.stopped | result.finished | result.stuck)
  claim if is_ready { @is_sized() }
  claim every slot in 0..capacity {
    if is_ready and has_bit(@busy, slot) {
      (member, samples, start) = (@copy_in(slot), runs[@index[slot]].samples, starts[@index[slot]])
      solo.is_sound(member, samples, start, options, rates, conditions)
        and if has_bit(result.finished, slot) {
          samples.size == start.outputs.size
        } else {
          is_under_way(member, samples, start, options, rates, conditions)
        }
    }
  }

  claim every i in 0..runs.size {
    will_stop(i, runs[i], searches, triggers)
      == (will_stop(i, (old runs)[i], old searches, triggers)
        or is_among(@index, result.stopped, i))
  }

  claim every i in 0..runs.size {
    if is_ready and not @has(i) { is_same_but_events(runs[i], (old runs)[i]) }
  }

  claim every i in 0..runs.size {
    is_gained = searches.noted(i, runs[i].events) != (old searches).noted(i, (old runs)[i].events)
    if is_ready and is_lanewise(rates) and is_lanewise(conditions) and is_gained {
      (old self).has_good_step(i, options, rates, conditions)
    }
  }

  @try_steps(tiles, options, rates, conditions)
  spec tried = self
  @check_mixing(starts.size, rates, conditions)
  accepted = @accepted_slots()
  stuck = @stuck_slots(accepted)
  var stopped: Mask = 0
  if e > 0 {
    stopped = @report_events(
      accepted,
      triggers,
      edit found,
      edit searches,
      edit runs,
      edit kind,
      options,
      rates,
      conditions,
    )
  }

  prove if is_ready { @is_seated(starts, runs) }
  finished = @report_outputs(accepted, tiles, starts, edit runs)
  prove every slot in 0..capacity {
    identical(@trial_in(slot), tried.trial_in(slot))
      and identical(@copy_in(slot).course(), (old self).copy_in(slot).course())
      and @copy_in(slot).tries == (old self).copy_in(slot).tries
  }

  @advance_all(tiles, options.max_step)
  prove every slot in 0..capacity {
    i = @index[slot]
    if is_ready and has_bit(@busy, slot) {
      solo.has_stepped(
        (old self).copy_in(slot),
        @copy_in(slot),
        tried.trial_in(slot),
        (old runs)[i].samples,
        runs[i].samples,
        starts[i].outputs,
        options.max_step,
      )
    }
  }

  prove every slot in 0..capacity {
    if is_ready and has_bit(@busy, slot) {
      (member, samples, start) = (@copy_in(slot), runs[@index[slot]].samples, starts[@index[slot]])
      solo.is_sound(member, samples, start, options, rates, conditions)
        and (samples.size == start.outputs.size
          or is_under_way(member, samples, start, options, rates, conditions))
    }
  } by {
    i = @index[slot]
    solo.step_is_sound(
      (old self).copy_in(slot),
      @copy_in(slot),
      tried.trial_in(slot),
      (old runs)[i].samples,
      runs[i].samples,
      starts[i],
      options,
      rates,
      conditions,
    )
  }

  Ended { stopped, finished, stuck }
}

// Now and then checks one copy's step, taking each copy in turn. Checking every step would double
// the work, so it does that only for a few copies and their first tries, as in most inner calls.
inline fn Block.check_mixing<n, p, e>(
  self,
  copies: Size,
  rates: pure fn(Lanes, [Lanes; n], [Lanes; p]) -> [Lanes; n] uses nothing,
  conditions: pure fn(Lanes, [Lanes; n], [Lanes; p]) -> [Lanes; e] uses nothing,
) {
  is_small = copies <= width and @passes < 64
  if not is_small and @passes % 16 != 0 { return }

  (turn, count) = if is_small { (@passes, 4) } else { (@passes / 16, 1) }
  mixing.check_step(@steps, turn % @busy.count_ones(), count, @parameters, rates, conditions)
}

inline fn Block.accepted_slots<n, p, e>(self) -> Mask {
  claim every slot in 0..capacity {
    has_bit(result, slot) == (has_bit(@busy, slot) and @ratio[slot] <= 1.0)
  }

  @busy & rows.matching(slot => @ratio[slot] <= 1.0)
}

inline fn Block.stuck_slots<n, p, e>(self, accepted: Mask) -> Mask {
  claim every slot in 0..capacity {
    has_bit(result, slot)
      == (has_bit(@busy, slot) and not has_bit(accepted, slot) and @is_shortest(slot))
  }

  @busy & ~accepted & rows.matching(slot => @is_shortest(slot))
}

// Works out and judges a step in each slot of the first few tiles.
inline fn Block.try_steps<n, p, e>(
  edit self,
  tiles: Tiles,
  options: Options<n>,
  rates: pure fn(Lanes, [Lanes; n], [Lanes; p]) -> [Lanes; n] uses nothing,
  conditions: pure fn(Lanes, [Lanes; n], [Lanes; p]) -> [Lanes; e] uses nothing,
) {
  claim every slot in 0..capacity { is_untouched(old self, self, slot) }
  claim every slot in 0..width * tiles {
    if @ratio[slot] <= 1.0 { is_within(@steps.step_in(slot), options) }
  }

  claim every slot in 0..width * tiles { e == 0 or @steps.is_fitted(slot) }

  // Each copy's step, and its judgment, are what they would be if the copy were alone.
  claim every slot in 0..width * tiles {
    if is_lanewise(rates) and is_lanewise(conditions) and (old self).steps.is_sized(slot) {
      identical(@trial_in(slot), trial_of((old self).copy_in(slot), options, rates, conditions))
    }
  }

  @steps.work_out(tiles, @parameters, rates)
  for tile in 0..tiles {
    invariant every slot in 0..width * tile {
      identical(@ratio[slot], ratio_of(@steps.step_in(slot), options))
    }

    store(edit @ratio, tile, error_ratio(@steps, tile, options))
  }

  if e > 0 { @check_conditions(tiles, conditions) }
}

inline fn error_ratio<n>(steps: Steps<n>, tile: Tile, options: Options<n>) -> Lanes {
  claim every slot in 0..capacity {
    if slot / width == tile {
      identical(result.lane[slot % width], ratio_of(steps.step_in(slot), options))
    }
  }

  (before, after) = (load_all(steps.start_state, tile), load_all(steps.end_state, tile))
  control.error_ratio(steps.error(tile), before, after, options)
}

// Reads the conditions through each step, and fails a step in which one is NaN.
inline fn Block.check_conditions<n, p, e>(
  edit self,
  tiles: Tiles,
  conditions: pure fn(Lanes, [Lanes; n], [Lanes; p]) -> [Lanes; e] uses nothing,
) {
  claim identical(@watch.levels[0], (old self).watch.levels[0])
  claim are_same_steps(@steps, (old self).steps)

  claim every slot in 0..width * tiles {
    @steps.is_fitted(slot)
      and identical(@ratio[slot], unless_nan((old self).ratio[slot], @watch.checks_in(slot)))
  }

  claim every slot in 0..width * tiles {
    if is_lanewise(conditions) {
      identical(
        @watch.checks_in(slot),
        watching.checks(@steps.step_in(slot), column(@parameters, slot), conditions),
      )
    }
  }

  for tile in 0..tiles {
    invariant every slot in 0..width * tile { @steps.is_fitted(slot) }

    @steps.fit_curve(tile)
  }

  @watch.check(@steps, tiles, @parameters, conditions)
  @watch.weigh_dips(@steps, tiles, @parameters, conditions)
  for tile in 0..tiles {
    invariant every slot in 0..capacity {
      was = (old self).ratio[slot]
      identical(
        @ratio[slot],
        if slot < width * tile { unless_nan(was, @watch.checks_in(slot)) } else { was },
      )
    }

    ratio = @watch.with_nans_rejected(tile, load(@ratio, tile))
    store(edit @ratio, tile, ratio)
    @watch.measure(tile)
  }
}

// Says whether there's no shorter step to try than this one.
inline fn Block.is_shortest<n, p, e>(self, slot: Slot) -> Bool {
  @steps.end[slot] <= @steps.start[slot] + control.min_step(@steps.start[slot])
}

// Returns the copies that have used up their tries.
inline fn Block.spent<n, p, e>(self, max_tries: Int) -> Mask {
  claim every slot in 0..capacity {
    tries = @copy_in(slot).earlier_tries + @copy_in(slot).tries
    has_bit(result, slot) == (has_bit(@busy, slot) and tries >= max_tries)
  }

  if @passes < max_tries { return 0 }
  latest = @passes - max_tries
  @busy & rows.matching(slot => @first_pass[slot] <= latest)
}

// Notes the events in the accepted steps, and returns the copies that have met a stop. `found`
// is scratch space.
inline fn Block.report_events<n, p, e>(
  edit self,
  accepted: Mask,
  triggers: [Trigger; e],
  edit found: Findings,
  edit searches: Searches<n, p>,
  edit runs: [Run<n>],
  edit kind: RunKind<e>,
  options: Options<n>,
  rates: pure fn(Lanes, [Lanes; n], [Lanes; p]) -> [Lanes; n] uses nothing,
  conditions: pure fn(Lanes, [Lanes; n], [Lanes; p]) -> [Lanes; e] uses nothing,
) -> Mask {
  claim differ_only_in_events(runs, old runs)
  claim has_noted(old searches, old runs, searches, runs, triggers, @index, accepted, result)
  claim are_others_same(@standings, old @standings, accepted)

  found.crossings.clear()
  found.moves.clear()
  @scan_steps(accepted, triggers, edit found, rates, conditions)
  events.count_off(edit found.crossings, edit @skips)
  stopped = @add_searches(
    accepted,
    found.crossings,
    triggers,
    edit searches,
    edit runs,
    edit kind,
    conditions,
  )
  if edit kind is :legs(pasts) {
    @note_last_steps(stopped, found, edit pasts, options, rates, conditions)
  }

  scanning.make_moves(found.moves, edit @standings)
  stopped
}

// Adds what's in the accepted steps to `found`. No level moves to another standing yet, though a
// contact keeps what its step shows of its rounding.
inline fn Block.scan_steps<n, p, e>(
  edit self,
  accepted: Mask,
  triggers: [Trigger; e],
  edit found: Findings,
  rates: pure fn(Lanes, [Lanes; n], [Lanes; p]) -> [Lanes; n] uses nothing,
  conditions: pure fn(Lanes, [Lanes; n], [Lanes; p]) -> [Lanes; e] uses nothing,
) {
  claim adds_only(old found, found, accepted)
  claim are_others_same(@standings, old @standings, accepted)

  for c in 0..e {
    var suspects = accepted & @watch.suspects(c, @standings)
    while suspects != 0 {
      invariant rows.has_all(accepted, suspects)
      invariant adds_only(old found, found, accepted)
        and are_others_same(@standings, old @standings, accepted)

      slot = rows.take_first(edit suspects)
      @scan_level(c, slot, triggers[c], edit found, rates, conditions)
    }
  }
}

inline fn Block.scan_level<n, p, e>(
  edit self,
  c: Int,
  slot: Slot,
  trigger: Trigger,
  edit found: Findings,
  rates: pure fn(Lanes, [Lanes; n], [Lanes; p]) -> [Lanes; n] uses nothing,
  conditions: pure fn(Lanes, [Lanes; n], [Lanes; p]) -> [Lanes; e] uses nothing,
) {
  claim adds_only(old found, found, rows.only(slot))
  claim are_others_same(@standings, old @standings, rows.only(slot))

  track = Track {
    slot,
    condition: c,
    trigger,
    checks: @watch.readings(@steps, c, slot),
    is_first_step: @accepted[slot] == 0.0,
    may_dip: @watch.dip_risk[c][slot] > 0.0,
  }

  was = @standings.at(c, slot)
  if was is :in_contact(earlier) {
    var touch = earlier
    track.scan_contact(
      edit touch,
      edit found,
      time => @level_at(c, slot, time, conditions),
      time => doubts.in_contact(@steps, @parameters, slot, c, time, rates, conditions),
    )
    @standings.set(c, slot, :in_contact(touch))
  } else {
    track.scan(
      was.lift(),
      edit found,
      time => @level_at(c, slot, time, conditions),
      time => doubts.on_curve(@steps, @parameters, slot, c, time, rates, conditions),
      () => doubts.rough_level(@steps, @parameters, slot, c, conditions),
    )
  }
}

inline fn Block.level_at<n, p, e>(
  self,
  c: Int,
  slot: Slot,
  time: F64,
  conditions: pure fn(Lanes, [Lanes; n], [Lanes; p]) -> [Lanes; e] uses nothing,
) -> F64 {
  (tile, at) = (slot / width, Lanes.of(time))
  conditions(at, @steps.state_at(tile, at), load_all(@parameters, tile))[c].lane[slot % width]
}

// Has the crossings of the `accepted` steps located, and returns the copies that have a stop among
// them.
inline fn Block.add_searches<n, p, e>(
  self,
  accepted: Mask,
  crossings: [Crossing],
  triggers: [Trigger; e],
  edit searches: Searches<n, p>,
  edit runs: [Run<n>],
  edit kind: RunKind<e>,
  conditions: pure fn(Lanes, [Lanes; n], [Lanes; p]) -> [Lanes; e] uses nothing,
) -> Mask {
  spec is_ready = crossings.all(crossing => has_bit(accepted, crossing.slot))

  claim differ_only_in_events(runs, old runs)
  claim if is_ready {
    has_noted(old searches, old runs, searches, runs, triggers, @index, accepted, result)
  }

  var stopped: Mask = 0
  for crossing in crossings {
    invariant differ_only_in_events(runs, old runs)
    invariant if is_ready {
      has_noted(old searches, old runs, searches, runs, triggers, @index, accepted, stopped)
    }

    // Only a leg needs the time of a crossing that it passes over.
    if crossing.is_skipped and kind is :whole(_) { continue }

    is_stop = triggers[crossing.condition] is :stop(_) and not crossing.is_skipped
    if is_stop { stopped |= rows.only(crossing.slot) }
    searches.add(crossing, @index[crossing.slot], @steps, @parameters)
    if searches.is_full() { searches.finish(edit runs, edit kind, conditions) }
  }

  stopped
}

// Keeps what the stopped copies need to carry on from within their steps.
inline fn Block.note_last_steps<n, p, e>(
  self,
  stopped: Mask,
  found: Findings,
  edit pasts: [Past<e>],
  options: Options<n>,
  rates: pure fn(Lanes, [Lanes; n], [Lanes; p]) -> [Lanes; n] uses nothing,
  conditions: pure fn(Lanes, [Lanes; n], [Lanes; p]) -> [Lanes; e] uses nothing,
) {
  var left = stopped
  while left != 0 {
    slot = rows.take_first(edit left)
    pasts[@index[slot]].begin_last_step(
      c => @standings.at(c, slot),
      c => @watch.readings(@steps, c, slot),
      c => doubts.after_restart(@steps, @parameters, slot, c, options, rates, conditions),
    )
  }

  for crossing in found.crossings {
    if rows.has(stopped, crossing.slot) {
      pasts[@index[crossing.slot]].last_step.crossings.push(crossing)
    }
  }

  for Move { slot, condition, departure, .. } in found.moves {
    if rows.has(stopped, slot) {
      pasts[@index[slot]].last_step.departures[condition] = departure
    }
  }
}

// Records the state at each output time that an accepted step covers. Returns the copies that have
// now reached their last.
inline fn Block.report_outputs<n, p, e>(
  edit self,
  accepted: Mask,
  tiles: Tiles,
  starts: [Start<n, p>],
  edit runs: [Run<n>],
) -> Mask {
  spec is_ready = (old self).is_seated(starts, old runs)
    and is_in_tiles(accepted, tiles)
    and rows.has_all(old @busy, accepted)
    and (e == 0 or are_fitted(old @steps, accepted))

  claim are_same_steps(@steps, old @steps) and rows.has_all(accepted, result)
  claim if is_ready {
    has_sampled(old self, self, old runs, runs, starts, accepted, result, 0)
  }

  var due = accepted & rows.matching(slot => @next_output[slot] <= @steps.end[slot])
  var finished: Mask = 0, is_fitted = e > 0
  while due != 0 {
    invariant if is_ready and is_fitted { are_fitted(@steps, due) }
    invariant if is_ready {
      has_sampled(old self, self, old runs, runs, starts, accepted, finished, due)
    }

    @interpolate(due, tiles, is_fitted)
    is_fitted = true
    var left = due
    due = 0
    while left != 0 {
      invariant rows.has_all(accepted, left | due) and rows.has_all(accepted, finished)
      invariant every slot in 0..capacity { not (has_bit(left, slot) and has_bit(due, slot)) }
      invariant if is_ready { are_fitted(@steps, left | due) and @has_outputs(left) }
      invariant if is_ready {
        has_sampled(old self, self, old runs, runs, starts, accepted, finished, left | due)
      }

      slot = rows.take_first(edit left)
      edit samples = runs[@index[slot]].samples
      samples.push(Point { time: @next_output[slot], state: column(@output, slot) })
      samples.prefetch(samples.size + 2)
      if starts[@index[slot]].outputs.get(samples.size) is some(next) {
        @next_output[slot] = next
        rows.add_if(edit due, slot, next <= @steps.end[slot])
      } else {
        finished |= rows.only(slot)
      }
    }
  }

  finished
}

// Works out the state at each due copy's next output time.
inline fn Block.interpolate<n, p, e>(edit self, due: Mask, tiles: Tiles, is_fitted: Bool) {
  spec is_ready = is_in_tiles(due, tiles) and (are_fitted(old @steps, due) or not is_fitted)

  claim are_same_steps(@steps, old @steps)
  claim if is_ready { are_fitted(@steps, due) and @has_outputs(due) }

  for tile in 0..tiles {
    invariant if is_ready and is_fitted { are_fitted(@steps, due) }
    invariant every slot in 0..width * tile {
      if is_ready and has_bit(due, slot) { @steps.is_fitted(slot) and @has_output(slot) }
    }

    if not rows.has_any_in(due, tile) { continue }
    if not is_fitted { @steps.fit_curve(tile) }
    store_all(edit @output, tile, @steps.state_at(tile, load(@next_output, tile)))
  }
}

// Moves each copy whose step is within the tolerance, and chooses every copy's next step.
inline fn Block.advance_all<n, p, e>(edit self, tiles: Tiles, max_step: F64) {
  claim every slot in 0..width * tiles {
    was = (old self).copy_in(slot)
    identical(@copy_in(slot), Member {
      ..advanced(was, (old self).trial_in(slot), max_step),
      tries: was.tries + 1,
    }) and @steps.is_sized(slot)
  }

  for tile in 0..tiles {
    invariant every slot in 0..capacity {
      (was, trial) = ((old self).copy_in(slot), (old self).trial_in(slot))
      if slot < width * tile {
        identical(@copy_in(slot), advanced(was, trial, max_step)) and @steps.is_sized(slot)
      } else {
        identical(@copy_in(slot), was) and identical(@trial_in(slot), trial)
      }
    }

    @advance(tile, max_step)
  }

  @passes += 1
}

inline fn Block.advance<n, p, e>(edit self, tile: Tile, max_step: F64) {
  claim every slot in 0..capacity {
    if slot / width == tile and @ratio[slot] <= 1.0 {
      identical(@accepted[slot], (old self).accepted[slot] + 1.0)
        and is_at(@steps, (old self).steps.end, (old self).steps.end_state, slot)
    } else {
      identical(@accepted[slot], (old self).accepted[slot])
        and is_at(@steps, (old self).steps.start, (old self).steps.start_state, slot)
    }
  }

  claim every slot in 0..capacity {
    (was, trial) = ((old self).copy_in(slot), (old self).trial_in(slot))
    if slot / width == tile {
      identical(@copy_in(slot), advanced(was, trial, max_step)) and @steps.is_sized(slot)
    } else {
      identical(@copy_in(slot), was) and identical(@trial_in(slot), trial)
    }
  }

  ratio = load(@ratio, tile)
  size = load(@steps.size, tile)
  growth_limit = load(@growth_limit, tile)
  last = load(@end, tile)
  start = if_accepted(ratio, load(@steps.end, tile), load(@steps.start, tile))
  end = control.next_ends(start, size, ratio, growth_limit, max_step, last)

  store(edit @steps.start, tile, start)
  store(edit @steps.end, tile, end)
  store(edit @steps.size, tile, end - start)
  copy_accepted(edit @steps.start_state, @steps.end_state, tile, ratio)
  copy_accepted(edit @steps.start_rate, @steps.end_rate, tile, ratio)
  copy_accepted(edit @watch.levels[0], @watch.levels[4], tile, ratio)

  // A step that has just been cut down would likely be rejected again if it grew at once.
  store(edit @growth_limit, tile, if_accepted(ratio, Lanes.of(control.max_growth), Lanes.of(1.0)))
  count = load(@accepted, tile)
  store(edit @accepted, tile, if_accepted(ratio, count + 1.0, count))
}

spec fn is_at<n>(steps: Steps<n>, time: Row, state: [Row; n], slot: Int) -> Bool {
  identical(steps.start[slot], time[slot])
    and every i in 0..n { identical(steps.start_state[i][slot], state[i][slot]) }
}

inline fn if_accepted(ratio: Lanes, then: Lanes, otherwise: Lanes) -> Lanes {
  Lanes.by(k => if ratio.lane[k] <= 1.0 { then.lane[k] } else { otherwise.lane[k] })
}

inline fn copy_accepted<n>(edit to: [Row; n], from: [Row; n], tile: Tile, ratio: Lanes) {
  claim every slot in 0..capacity {
    is_taken = slot / width == tile and ratio.lane[slot % width] <= 1.0
    identical(column(to, slot), if is_taken { column(from, slot) } else { column(old to, slot) })
  }

  for i in 0..n {
    chosen = if_accepted(ratio, load(from[i], tile), load(to[i], tile))
    store(edit to[i], tile, chosen)
  }
}

// A stop is retired as finished. `cut_at_stop` names it, once the events are located.
inline fn Block.retire_all<n, p, e>(edit self, ended: Ended, max_tries: Int, edit runs: [Run<n>]) {
  spec is_ready = (old self).has_no_repeats()
    and rows.has_all(old @busy, ended.stopped | ended.finished | ended.stuck)

  claim if is_ready {
    has_retired(old self, self, old runs, runs, ended.stopped | ended.finished, 0)
  }

  done = ended.stopped | ended.finished
  var left = done | ended.stuck | @spent(max_tries)
  while left != 0 {
    invariant if is_ready {
      rows.has_all(@busy, left) and has_retired(old self, self, old runs, runs, done, left)
    }

    slot = rows.take_first(edit left)
    ending: Ending = if rows.has(done, slot) {
      :finished
    } else {
      :stalled(stall(rows.has(ended.stuck, slot), @ratio[slot].is_finite()))
    }

    @retire(slot, ending, edit runs)
  }
}

inline fn Block.retire<n, p, e>(edit self, slot: Slot, ending: Ending, edit runs: [Run<n>]) {
  spec own = (old self).index[slot]

  claim 0 <= own < runs.size and runs[own].ending == ending and not has_bit(@busy, slot)
  claim solo.is_closed(runs[own], (old self).copy_in(slot))
  claim every other in 0..capacity { other == slot or is_untouched(old self, self, other) }
  claim every i, run in runs {
    if i == own { has_same_reports(run, (old runs)[i]) } else { identical(run, (old runs)[i]) }
  }

  member = @remove(slot)
  edit run = runs[member.index]
  run.last = Point { time: member.time, state: member.state }
  run.ending = ending
  run.accepted = member.accepted.to_int() else panic("a count is a whole number")
  run.rejected = member.tries - run.accepted
}
