// Shares the copies among the cores. Each share is run by a block of its own.
//
// A few very slow copies, such as stiff ones, could each keep a nearly empty block going. So a
// block hands those back, and they finish together in a second round.

import parallel
import ./block
import ./ensemble { Options, Point, Run, Start, Trigger }
import ./lanes { Lanes }
import ./rows { capacity }
import ./starting { Member }

internal fn run_all<n, p, e>(
  starts: [Start<n, p>],
  options: Options<n>,
  triggers: [Trigger; e],
  rates: pure fn(Lanes, [Lanes; n], [Lanes; p]) -> [Lanes; n] uses nothing,
  conditions: pure fn(Lanes, [Lanes; n], [Lanes; p]) -> [Lanes; e] uses nothing,
) -> List<Run<n>> {
  size = share_size(starts.size)
  shares = (starts.size + size - 1) / size
  bounds = List.filled_by(shares + 1, i => min(i * size, starts.size))

  // With few shares, a second round would only put them on fewer cores.
  may_hand_back = shares > 8
  var runs = parallel.filled_by(starts.size, _ => blank_run<n>())
  handed_back = parallel.map_parts(edit runs, bounds, (i, edit share) => {
    own = starts[bounds[i]..bounds[i + 1]]
    block.run_share(own, edit share, [], may_hand_back, options, triggers, rates, conditions)
  })

  var slow = List<Member<n, p, e>>(), slow_runs = List<Run<n>>(), places = List<Int>()
  for i, members in handed_back {
    for member in members {
      place = bounds[i] + member.index
      places.push(place)
      slow_runs.push(replace(edit runs[place], blank_run<n>()))
      slow.push(Member { ..member, index: slow.size % capacity })
    }
  }

  slow_starts = places.map(place => starts[place])
  slow_runs.parallel_chunks(capacity, (first, edit share) => {
    (own, members) = (slow_starts[first..first + share.size], slow[first..first + share.size])
    _ = block.run_share(own, edit share, members, false, options, triggers, rates, conditions)
  })

  for i, place in places { runs[place] = replace(edit slow_runs[i], blank_run<n>()) }
  runs
}

// Returns how many copies a core takes at a time. Lanes sit idle at the end of each share, and
// cores at the end of the last, so there should be neither too many shares nor too few.
fn share_size(copies: Size) -> Int { (copies / 64).round_up(32).clamp(32, 1024) }

fn blank_run<n>() -> Run<n> {
  last = Point { time: 0.0, state: [0.0; n] }
  Run { samples: [], events: [], last, ending: :finished, accepted: 0, rejected: 0 }
}
