// The terms in which the search's helpers are proved.

part of search

spec fn ends_with(parts: [Part], last: Part) -> Bool {
  parts.size > 0 and parts[parts.size - 1] == last
}

spec fn ends_below(parts: [Part], coefficient: Int) -> Bool {
  parts.last() is some(last) and last.coefficient < coefficient
}

spec fn has_ending(parts: [Part], ending: Ending) -> Bool {
  parts.last() is some(last)
    and last.coefficient == ending.coefficient
    and ending.first <= last.carrier < ending.end
}

spec fn Ending.up_to(self, end: Size) -> Ending { Ending { ..self, end } }

// The goal has room for the coefficient, and for each of the carriers.
spec fn is_ending_for(ending: Ending, goal: Goal) -> Bool {
  ending.coefficient != 0
    and -goal.subtracted <= ending.coefficient <= goal.added
    and ending.end <= goal.below
}

// The parts that come before those that are chosen.
spec fn start_of(parts: [Part], chosen: [Part]) -> [Part] {
  parts[..max(parts.size - chosen.size, 0)]
}

spec fn completes(parts: [Part], chosen: [Part], frequencies: [Hertz], goal: Goal) -> Bool {
  parts == start_of(parts, chosen) + chosen and meets(start_of(parts, chosen), frequencies, goal)
}

// Since `at_first`, the collector has been offered just the combinations that have this ending.
spec fn has_those_ending<C: Collector>(
  found: C,
  at_first: C,
  chosen: [Part],
  bands: Bands,
  goal: Goal,
  ending: Ending,
) -> Bool {
  every parts: Combination {
    found.times_offered(parts)
      == at_first.times_offered(parts) + Int(
        completes(parts, chosen, bands.frequencies, goal)
          and has_ending(start_of(parts, chosen), ending)
      )
  }
}
