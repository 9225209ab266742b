// The terms in which the search's helpers are proved.

part of search

spec fn ends_with(parts: [Part], last: Part) -> Bool {
  parts.size > 0 and parts[parts.size - 1] == last
}

spec fn ends_before(parts: [Part], coefficient: Int, carrier: Int) -> Bool {
  last = parts.last() else return false
  last.coefficient < coefficient or (last.coefficient == coefficient and last.carrier < carrier)
}

// The parts that come before those that are chosen.
spec fn start_of(parts: [Part], chosen: [Part]) -> [Part] {
  parts[..max(parts.size - chosen.size, 0)]
}

spec fn completes(parts: [Part], chosen: [Part], frequencies: [Hertz], goal: Goal) -> Bool {
  parts == start_of(parts, chosen) + chosen and meets(start_of(parts, chosen), frequencies, goal)
}

// `search` goes through the last parts by coefficient, and then by carrier. This is how far it's
// got.
spec fn has_those_before<C: Collector>(
  found: C,
  at_first: C,
  chosen: [Part],
  frequencies: [Hertz],
  goal: Goal,
  coefficient: Int,
  carrier: Int,
) -> Bool {
  every parts: Combination {
    found.times_offered(parts)
      == at_first.times_offered(parts) + Int(
        completes(parts, chosen, frequencies, goal)
          and ends_before(start_of(parts, chosen), coefficient, carrier)
      )
  }
}
