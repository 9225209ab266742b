// Why a combination that meets a goal is never ruled out by its bands.

part of bands

// How much a combination adds, and how much it subtracts, of the carriers from `start` up.
spec fn share_from(parts: [Part], start: Int) -> (Int, Int) {
  upper = parts.filter(part => part.carrier >= start)
  (added_in(upper), order_of(upper) - added_in(upper))
}

// `may_meet` goes through the highest band's shares from the largest down. This is how far it's
// got.
spec fn takes_less(
  frequencies: [Hertz],
  goal: Goal,
  start: Int,
  added: Int,
  subtracted: Int,
) -> Bool {
  every parts: Combination {
    if meets(parts, frequencies, goal) {
      (its_added, its_subtracted) = share_from(parts, start)
      its_added <= goal.added
        and its_subtracted <= goal.subtracted
        and (its_added < added or (its_added == added and its_subtracted < subtracted))
    }
  }
}

// Without the highest band's share, a combination that meets the goal meets the rest of it.
proof fn rest_is_met(
  parts: [Part],
  frequencies: [Hertz],
  goal: Goal,
  rest: Goal,
  added: Int,
  subtracted: Int,
) {
  require is_rising(frequencies), rest.below < goal.below <= frequencies.size
  require meets(parts, frequencies, goal), share_from(parts, rest.below) == (added, subtracted)
  require rest.added == goal.added - added, rest.subtracted == goal.subtracted - subtracted

  spec lowest = frequencies[rest.below]
  spec highest = frequencies[goal.below - 1]

  require rest.low == goal.low - (added * highest - subtracted * lowest)
  require rest.high == goal.high - (added * lowest - subtracted * highest)

  spec lower = parts.filter(part => part.carrier < rest.below)
  claim meets(lower, frequencies, rest)

  spec upper = parts.filter(part => part.carrier >= rest.below)
  sum_is_bounded(upper, frequencies, lowest, highest)
  prove added * lowest - subtracted * highest
    <= sum_of(upper, frequencies)
    <= added * highest - subtracted * lowest
  sums_split(parts, frequencies, rest.below)
}

proof fn sums_split(parts: [Part], frequencies: [Hertz], start: Int) {
  spec lower = parts.filter(part => part.carrier < start)
  spec upper = parts.filter(part => part.carrier >= start)
  claim added_in(parts) == added_in(lower) + added_in(upper)
  claim order_of(parts) == order_of(lower) + order_of(upper)
  claim sum_of(parts, frequencies) == sum_of(lower, frequencies) + sum_of(upper, frequencies)
}
