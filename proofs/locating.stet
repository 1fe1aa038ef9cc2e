// The terms that locating.stet's claims use.

part of locating

// The conditions of run `i`'s events: those that it has, and then those that wait to be located.
internal spec fn Searches.noted<n, p>(self, i: Int, located: [Event<n>]) -> [Int] {
  opaque

  claim if @is_empty() { result == conditions_of(located) }

  conditions_of(located) + @waiting(i, @count)
}

internal spec fn Searches.is_empty<n, p>(self) -> Bool { @count == 0 }

// The conditions of run `i`'s events among the first `count` searches.
spec fn Searches.waiting<n, p>(self, i: Int, count: Int) -> [Int] {
  require 0 <= count <= capacity

  if count == 0 { return [] }
  is_own_event = @run[count - 1] == i and not @is_skipped[count - 1]
  @waiting(i, count - 1) + if is_own_event { [@condition[count - 1]] } else { [] }
}

internal spec fn conditions_of<n>(events: [Event<n>]) -> [Int] {
  events.map(event => event.condition)
}

internal spec fn differ_only_in_events<n>(a: [Run<n>], b: [Run<n>]) -> Bool {
  a.size == b.size and every i in 0..a.size { identical(a[i], Run { ..b[i], events: a[i].events }) }
}
