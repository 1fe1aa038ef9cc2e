// Shares the copies among the cores. Each share is run by a block of its own.
//
// A few very slow copies, such as stiff ones, could each keep a nearly empty block going. So a
// block hands those back, and they finish together in a second round.

part proofs/sharing

import parallel
import ./block { is_settled }
import ./ensemble { Options, Point, Run, Start, Trigger }
import ./lanes { Lanes }
import ./past { RunKind }
import ./rows { capacity }
import ./solo
import ./starting { Member }
import ./stopping

internal fn run_all<n, p, e>(
  starts: [Start<n, p>],
  options: Options<n>,
  triggers: [Trigger; e],
  skips: [Int; e],
  rates: pure fn(Lanes, [Lanes; n], [Lanes; p]) -> [Lanes; n] uses nothing,
  conditions: pure fn(Lanes, [Lanes; n], [Lanes; p]) -> [Lanes; e] uses nothing,
) -> List<Run<n>> {
  claim result.size == starts.size
  claim if starts.all(start => solo.is_forward(start)) {
    are_final(starts, result, options, triggers, rates, conditions)
  }

  var runs = parallel.filled_by(starts.size, _ => blank_run<n>())
  slow = first_round(starts, edit runs, options, triggers, skips, rates, conditions)
  second_round(starts, edit runs, slow, options, triggers, rates, conditions)
  runs
}

// Returns the copies that are handed back, each with its position among all the runs.
fn first_round<n, p, e>(
  starts: [Start<n, p>],
  edit runs: [Run<n>],
  options: Options<n>,
  triggers: [Trigger; e],
  skips: [Int; e],
  rates: pure fn(Lanes, [Lanes; n], [Lanes; p]) -> [Lanes; n] uses nothing,
  conditions: pure fn(Lanes, [Lanes; n], [Lanes; p]) -> [Lanes; e] uses nothing,
) -> List<Member<n, p, e>> {
  spec is_ready = block.is_share(starts, old runs, [], options, triggers, rates, conditions)

  claim if is_ready {
    is_settled(starts, runs, result, options, triggers, rates, conditions)
  }

  bounds = share_bounds(starts.size)

  // With few shares, a second round would only put them on fewer cores.
  may_hand_back = bounds.size - 1 > 8
  handed_back = parallel.map_parts(edit runs, bounds, (i, edit share) => {
    own = starts[bounds[i]..bounds[i + 1]]
    var kind: RunKind<e> = :whole(skips)
    block.run_share(
      own,
      edit share,
      [],
      edit kind,
      may_hand_back,
      options,
      triggers,
      rates,
      conditions,
    )
  })

  prove every i, members in handed_back {
    (from, to) = (bounds[i], bounds[i + 1])
    if is_ready {
      is_settled(starts[from..to], runs[from..to], members, options, triggers, rates, conditions)
    }
  }

  var slow = List<Member<n, p, e>>()
  for i, members in handed_back {
    // The shares so far are settled as if they were one.
    invariant if is_ready {
      is_settled(starts[..bounds[i]], runs[..bounds[i]], slow, options, triggers, rates, conditions)
    }

    spec earlier = slow
    add_renumbered(edit slow, members, bounds[i])
    proof if is_ready {
      shares_join(
        starts,
        runs,
        earlier,
        members,
        slow,
        bounds[i],
        bounds[i + 1],
        options,
        triggers,
        rates,
        conditions,
      )
    }
  }

  slow
}

fn add_renumbered<n, p, e>(
  edit slow: List<Member<n, p, e>>,
  members: [Member<n, p, e>],
  first: Int,
) {
  claim is_joined(old slow, members, first, slow)

  for member in members { slow.push(Member { ..member, index: first + member.index }) }
}

// Finishes the slow copies, whose runs are taken out to lie side by side and then put back.
fn second_round<n, p, e>(
  starts: [Start<n, p>],
  edit runs: [Run<n>],
  slow: [Member<n, p, e>],
  options: Options<n>,
  triggers: [Trigger; e],
  rates: pure fn(Lanes, [Lanes; n], [Lanes; p]) -> [Lanes; n] uses nothing,
  conditions: pure fn(Lanes, [Lanes; n], [Lanes; p]) -> [Lanes; e] uses nothing,
) {
  spec is_ready = is_settled(starts, old runs, slow, options, triggers, rates, conditions)

  claim if is_ready {
    are_final(starts, runs, options, triggers, rates, conditions)
  }

  claim are_others_same(runs, old runs, slow)

  var slow_runs = List<Run<n>>()
  for count, member in slow {
    invariant slow_runs.size == count and are_others_same(runs, old runs, slow[..count])
    invariant every j in 0..count {
      if is_ready { identical(slow_runs[j], (old runs)[slow[j].index]) }
    }

    slow_runs.push(replace(edit runs[member.index], blank_run<n>()))
  }

  spec paused = slow_runs
  slow_runs.parallel_chunks(capacity, (first, edit share) => {
    invariant every j, run in slow_runs {
      if j >= first {
        identical(run, paused[j])
      } else if is_ready {
        is_done(starts[slow[j].index], run, options, triggers, rates, conditions)
      }
    }

    finish_share(
      starts,
      edit share,
      slow[first..first + share.size],
      options,
      triggers,
      rates,
      conditions,
    )
  })

  spec finished = slow_runs
  for count, member in slow {
    invariant are_others_same(runs, old runs, slow) and slow_runs.size == slow.size
    invariant every j in 0..count {
      if is_ready { identical(runs[slow[j].index], finished[j]) }
    }

    runs[member.index] = replace(edit slow_runs[count], blank_run<n>())
  }
}

// Finishes one block of slow copies. `share` has just their runs.
fn finish_share<n, p, e>(
  starts: [Start<n, p>],
  edit share: [Run<n>],
  slow: [Member<n, p, e>],
  options: Options<n>,
  triggers: [Trigger; e],
  rates: pure fn(Lanes, [Lanes; n], [Lanes; p]) -> [Lanes; n] uses nothing,
  conditions: pure fn(Lanes, [Lanes; n], [Lanes; p]) -> [Lanes; e] uses nothing,
) {
  spec is_ready = slow.size == old share.size and every j, member in slow {
    0 <= member.index < starts.size
      and solo.is_paused(
        member,
        (old share)[j],
        triggers,
        starts[member.index],
        options,
        rates,
        conditions,
      )
  }

  claim every j, member in slow {
    if is_ready {
      is_done(starts[member.index], share[j], options, triggers, rates, conditions)
    }
  }

  own = slow.map(member => starts[member.index])
  resumed = List.filled_by(slow.size, j => Member { ..slow[j], index: j })
  prove every j, member in resumed {
    if is_ready {
      solo.is_paused(member, share[j], triggers, own[j], options, rates, conditions)
    }
  }

  // No copy starts here, and each that's resumed has what's left of its own skips.
  var kind: RunKind<e> = :whole([0; e])
  _ = block.run_share(
    own,
    edit share,
    resumed,
    edit kind,
    false,
    options,
    triggers,
    rates,
    conditions,
  )
}

// Returns where each share starts, and then where the last one ends.
internal fn share_bounds(copies: Size) -> List<Int> {
  claim result.first() == 0 and result.last() == copies
  claim every j, bound in result {
    0 <= bound <= copies and every i in 0..j { result[i] <= bound }
  }

  size = share_size(copies)
  List.filled_by((copies + size - 1) / size + 1, i => min(i * size, copies))
}

// Returns how many copies a core takes at a time. Lanes sit idle at the end of each share, and
// cores at the end of the last, so there should be neither too many shares nor too few.
fn share_size(copies: Size) -> Int { (copies / 64).round_up(32).clamp(32, 1024) }

internal fn blank_run<n>() -> Run<n> {
  last = Point { time: 0.0, state: [0.0; n] }
  Run { samples: [], events: [], last, ending: :finished, accepted: 0, rejected: 0 }
}
