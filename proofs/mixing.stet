// The terms in which the search's helpers are proved, and the bound that lets it skip carriers.

part of mixing

spec fn is_within(parts: [Part], frequencies: [Hertz], below: Int, low: Int, high: Int) -> Bool {
  is_combination(parts, below) and low <= sum_of(parts, frequencies) <= high
}

spec fn added_in(parts: [Part]) -> Int {
  claim 0 <= result <= order_of(parts)

  parts.sum(part => max(part.coefficient, 0))
}

spec fn meets(parts: [Part], frequencies: [Hertz], goal: Goal) -> Bool {
  is_within(parts, frequencies, goal.below, goal.low, goal.high)
    and added_in(parts) == goal.added
    and order_of(parts) == goal.added + goal.subtracted
}

spec fn ends_with(parts: [Part], last: Part) -> Bool {
  parts.size > 0 and parts[parts.size - 1] == last
}

spec fn ends_before(parts: [Part], coefficient: Int, carrier: Int) -> Bool {
  last = parts.last() else return false
  last.coefficient < coefficient or (last.coefficient == coefficient and last.carrier < carrier)
}

// The parts that come before those that are chosen.
spec fn start_of(parts: [Part], chosen: [Part]) -> [Part] {
  parts[..max(parts.size - chosen.size, 0)]
}

spec fn completes(parts: [Part], chosen: [Part], frequencies: [Hertz], goal: Goal) -> Bool {
  parts == start_of(parts, chosen) + chosen and meets(start_of(parts, chosen), frequencies, goal)
}

// `search` goes through the last parts by coefficient, and then by carrier. This is how far it's
// got.
spec fn has_those_before<C: Collector>(
  found: C,
  at_first: C,
  chosen: [Part],
  frequencies: [Hertz],
  goal: Goal,
  coefficient: Int,
  carrier: Int,
) -> Bool {
  every parts: Combination {
    found.times_offered(parts)
      == at_first.times_offered(parts) + Int(
        completes(parts, chosen, frequencies, goal)
          and ends_before(start_of(parts, chosen), coefficient, carrier)
      )
  }
}

proof fn sum_is_bounded(parts: [Part], frequencies: [Hertz], lowest: Int, highest: Int) {
  require every part in parts {
    part.carrier < frequencies.size and lowest <= frequencies[part.carrier] <= highest
  }

  spec subtracted = order_of(parts) - added_in(parts)
  claim sum_of(parts, frequencies) <= added_in(parts) * highest - subtracted * lowest
  claim sum_of(parts, frequencies) >= added_in(parts) * lowest - subtracted * highest

  if parts.size > 0 {
    sum_is_bounded(parts[..parts.size - 1], frequencies, lowest, highest)
  }
}

// How much a combination adds, and how much it subtracts, of the carriers from `start` up.
spec fn share_from(parts: [Part], start: Int) -> (Int, Int) {
  upper = parts.filter(part => part.carrier >= start)
  (added_in(upper), order_of(upper) - added_in(upper))
}

// `may_meet` goes through the highest band's shares from the largest down. This is how far it's
// got.
spec fn takes_less(
  frequencies: [Hertz],
  goal: Goal,
  start: Int,
  added: Int,
  subtracted: Int,
) -> Bool {
  every parts: Combination {
    if meets(parts, frequencies, goal) {
      (its_added, its_subtracted) = share_from(parts, start)
      its_added <= goal.added
        and its_subtracted <= goal.subtracted
        and (its_added < added or (its_added == added and its_subtracted < subtracted))
    }
  }
}

// Without the highest band's share, a combination that meets the goal meets the rest of it.
proof fn rest_is_met(
  parts: [Part],
  frequencies: [Hertz],
  goal: Goal,
  rest: Goal,
  added: Int,
  subtracted: Int,
) {
  require is_rising(frequencies), rest.below < goal.below <= frequencies.size
  require meets(parts, frequencies, goal), share_from(parts, rest.below) == (added, subtracted)
  require rest.added == goal.added - added, rest.subtracted == goal.subtracted - subtracted

  spec lowest = frequencies[rest.below]
  spec highest = frequencies[goal.below - 1]

  require rest.low == goal.low - (added * highest - subtracted * lowest)
  require rest.high == goal.high - (added * lowest - subtracted * highest)

  spec lower = parts.filter(part => part.carrier < rest.below)
  claim meets(lower, frequencies, rest)

  spec upper = parts.filter(part => part.carrier >= rest.below)
  sum_is_bounded(upper, frequencies, lowest, highest)
  prove added * lowest - subtracted * highest
    <= sum_of(upper, frequencies)
    <= added * highest - subtracted * lowest
  sums_split(parts, frequencies, rest.below)
}

proof fn sums_split(parts: [Part], frequencies: [Hertz], start: Int) {
  spec lower = parts.filter(part => part.carrier < start)
  spec upper = parts.filter(part => part.carrier >= start)
  claim added_in(parts) == added_in(lower) + added_in(upper)
  claim order_of(parts) == order_of(lower) + order_of(upper)
  claim sum_of(parts, frequencies) == sum_of(lower, frequencies) + sum_of(upper, frequencies)
}
