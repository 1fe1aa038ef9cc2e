// The terms and lemmas that sharing.stet's claims use.

part of sharing

internal spec fn are_final<n, p, e>(
  starts: [Start<n, p>],
  runs: [Run<n>],
  options: Options<n>,
  triggers: [Trigger; e],
  rates: pure fn(Lanes, [Lanes; n], [Lanes; p]) -> [Lanes; n] uses nothing,
  conditions: pure fn(Lanes, [Lanes; n], [Lanes; p]) -> [Lanes; e] uses nothing,
) -> Bool {
  starts.size == runs.size and every i, run in runs {
    is_done(starts[i], run, options, triggers, rates, conditions)
  }
}

spec fn is_done<n, p, e>(
  start: Start<n, p>,
  run: Run<n>,
  options: Options<n>,
  triggers: [Trigger; e],
  rates: pure fn(Lanes, [Lanes; n], [Lanes; p]) -> [Lanes; n] uses nothing,
  conditions: pure fn(Lanes, [Lanes; n], [Lanes; p]) -> [Lanes; e] uses nothing,
) -> Bool {
  stopping.is_cut(run, triggers) and solo.is_final(run, start, options, rates, conditions)
}

// Only the slow copies' runs differ.
spec fn are_others_same<n, p, e>(a: [Run<n>], b: [Run<n>], slow: [Member<n, p, e>]) -> Bool {
  a.size == b.size and every i in 0..a.size {
    identical(a[i], b[i]) or any member in slow { member.index == i }
  }
}

// `all` has the earlier copies and then the later ones, whole, but numbered from `first`.
spec fn is_joined<n, p, e>(
  earlier: [Member<n, p, e>],
  later: [Member<n, p, e>],
  first: Int,
  all: [Member<n, p, e>],
) -> Bool {
  all.size == earlier.size + later.size and every j, member in all {
    if j < earlier.size {
      identical(member, earlier[j])
    } else {
      was = later[j - earlier.size]
      member.index == first + was.index and identical(member, Member { ..was, index: member.index })
    }
  }
}

proof fn shares_join<n, p, e>(
  starts: [Start<n, p>],
  runs: [Run<n>],
  earlier: [Member<n, p, e>],
  later: [Member<n, p, e>],
  all: [Member<n, p, e>],
  from: Int,
  to: Int,
  options: Options<n>,
  triggers: [Trigger; e],
  rates: pure fn(Lanes, [Lanes; n], [Lanes; p]) -> [Lanes; n] uses nothing,
  conditions: pure fn(Lanes, [Lanes; n], [Lanes; p]) -> [Lanes; e] uses nothing,
) {
  require 0 <= from <= to <= starts.size,
    starts.size == runs.size,
    is_joined(earlier, later, from, all)
  require is_settled(starts[..from], runs[..from], earlier, options, triggers, rates, conditions)
  require is_settled(starts[from..to], runs[from..to], later, options, triggers, rates, conditions)
  claim is_settled(starts[..to], runs[..to], all, options, triggers, rates, conditions)
}
