// Finds the sums and differences of frequencies that land in a range.

part proofs/mixing

// Radio ends at 3,000 GHz.
pub type Hertz = Int where 1 <= it <= 3_000_000_000_000

// How many times a carrier is added to a product, or if it's negative, subtracted.
pub type Coefficient = Int where -5 <= it <= 5

// One carrier's part in a combination. `carrier` is its position in the list of frequencies.
pub data Part { carrier: Size, coefficient: Coefficient }

pub type Combination = List<Part>

// A combination's parts are in rising order of `carrier`, and none has a coefficient of 0, so there
// is only one way to write it.
pub spec fn is_combination(parts: [Part], carrier_count: Int) -> Bool {
  (every part in parts { part.carrier < carrier_count and part.coefficient != 0 })
    and every i in 0..parts.size {
      every j in 0..i { parts[j].carrier < parts[i].carrier }
    }
}

pub spec fn order_of(parts: [Part]) -> Int { parts.sum(part => part.coefficient.abs()) }

pub spec fn sum_of(parts: [Part], frequencies: [Hertz]) -> Int {
  parts.sum(part => part.coefficient * (frequencies.get(part.carrier) else 0))
}

pub spec fn is_rising(frequencies: [Hertz]) -> Bool { frequencies.sorted((a, b) => a < b) }

pub spec fn lands(parts: [Part], frequencies: [Hertz], low: Int, high: Int) -> Bool {
  is_combination(parts, frequencies.size)
    and order_of(parts) is 3 | 5
    and low <= sum_of(parts, frequencies) <= high
}

// What's done with each combination as it's found. There may be too many to hold.
pub trait Collector {
  spec times_offered(self, parts: Combination) -> Int

  offer(edit self, parts: Combination)
    claim every other: Combination {
      @times_offered(other) == (old self).times_offered(other) + Int(other == parts)
    }
}

type Count = Int where 0 <= it <= 5

// Offers the collector each third- and fifth-order combination whose sum is from `low` to `high`.
//
// A combination and its negation are the same signal. Since `low` is positive, only the one with a
// positive sum is offered.
pub fn offer_products(frequencies: [Hertz], low: Int, high: Int, edit found: any Collector) {
  require low > 0
  proved require is_rising(frequencies)

  claim every parts: Combination {
    found.times_offered(parts)
      == (old found).times_offered(parts) + Int(lands(parts, frequencies, low, high))
  }

  search_order(frequencies, 3, low, high, edit found)
  search_order(frequencies, 5, low, high, edit found)
}

// Tries each way to split the order between carriers that are added and those that are subtracted.
fn search_order(
  frequencies: [Hertz],
  order: Count,
  low: Int,
  high: Int,
  edit found: any Collector,
) {
  proved require is_rising(frequencies)

  claim every parts: Combination {
    found.times_offered(parts)
      == (old found).times_offered(parts) + Int(
        is_within(parts, frequencies, frequencies.size, low, high) and order_of(parts) == order
      )
  }

  for added in 0..order + 1 {
    invariant every parts: Combination {
      found.times_offered(parts)
        == (old found).times_offered(parts) + Int(
          is_within(parts, frequencies, frequencies.size, low, high)
            and order_of(parts) == order
            and added_in(parts) < added
        )
    }

    var chosen = Combination()
    goal = Goal { below: frequencies.size, added, subtracted: order - added, low, high }
    search(frequencies, goal, edit chosen, edit found)
  }
}

// What a search is for: combinations of the carriers before `below`, whose positive coefficients
// come to `added`, whose negative ones come to `subtracted`, and whose sum is from `low` to `high`.
data Goal { below: Size, added: Count, subtracted: Count, low: Int, high: Int }

// Offers each combination that meets the goal, followed by the parts that are already `chosen`. It
// chooses the last part, and then searches the carriers below that one for the rest.
fn search(frequencies: [Hertz], goal: Goal, edit chosen: Combination, edit found: any Collector) {
  proved require is_rising(frequencies), goal.below <= frequencies.size

  claim chosen == old chosen
  claim every parts: Combination {
    found.times_offered(parts)
      == (old found).times_offered(parts) + Int(completes(parts, chosen, frequencies, goal))
  }

  if goal.added + goal.subtracted == 0 {
    if goal.low <= 0 <= goal.high { found.offer(chosen) }
    return
  }

  for coefficient in -goal.subtracted..goal.added + 1 {
    invariant chosen == old chosen
    invariant has_those_before(found, old found, chosen, frequencies, goal, coefficient, 0)

    if coefficient == 0 { continue }
    (first, end) = candidates(frequencies, goal, coefficient)
    for carrier in first..end {
      invariant chosen == old chosen
      invariant has_those_before(found, old found, chosen, frequencies, goal, coefficient, carrier)

      search_ending(frequencies, goal, Part { carrier, coefficient }, edit chosen, edit found)
    }
  }
}

// Does the same for just the combinations that end with `last`.
fn search_ending(
  frequencies: [Hertz],
  goal: Goal,
  last: Part,
  edit chosen: Combination,
  edit found: any Collector,
) {
  proved require is_rising(frequencies), last.carrier < goal.below <= frequencies.size
  proved require last.coefficient != 0, -goal.subtracted <= last.coefficient <= goal.added

  claim chosen == old chosen
  claim every parts: Combination {
    found.times_offered(parts)
      == (old found).times_offered(parts) + Int(
        completes(parts, chosen, frequencies, goal) and ends_with(start_of(parts, chosen), last)
      )
  }

  share = last.coefficient * frequencies[last.carrier]
  rest = Goal {
    below: last.carrier,
    added: goal.added - max(last.coefficient, 0),
    subtracted: goal.subtracted + min(last.coefficient, 0),
    low: goal.low - share,
    high: goal.high - share,
  }

  chosen.insert(0, last)
  search(frequencies, rest, edit chosen, edit found)
  _ = chosen.remove(0)
}

// Returns the range of carriers that could be a combination's last part. The other parts lie
// between the lowest frequency and the last part's, which bounds the sum.
fn candidates(frequencies: [Hertz], goal: Goal, coefficient: Coefficient) -> (Size, Size) {
  proved require is_rising(frequencies), goal.below <= frequencies.size

  claim result.1 <= goal.below
  claim every parts: Combination {
    if meets(parts, frequencies, goal)
        and parts.last() is some(last)
        and last.coefficient == coefficient {
      result.0 <= last.carrier < result.1
    }
  }

  below = frequencies[..goal.below]
  lowest = below.first() else return (0, 0)
  rest_added = goal.added - max(coefficient, 0)
  rest_subtracted = goal.subtracted + min(coefficient, 0)
  prove every parts: Combination {
    if meets(parts, frequencies, goal)
        and parts.last() is some(last)
        and last.coefficient == coefficient {
      (coefficient + rest_added) * below[last.carrier] >= goal.low + rest_subtracted * lowest
        and (rest_subtracted - coefficient) * below[last.carrier] >= rest_added * lowest - goal.high
    }
  } by {
    sum_is_bounded(
      parts[..parts.size - 1],
      frequencies,
      lowest,
      frequencies[parts[parts.size - 1].carrier],
    )
  }

  high_enough =
    scaled_at_least(below, coefficient + rest_added, goal.low + rest_subtracted * lowest)
  low_enough =
    scaled_at_least(below, rest_subtracted - coefficient, rest_added * lowest - goal.high)
  (max(high_enough.0, low_enough.0), min(high_enough.1, low_enough.1))
}

// Returns the range of positions where `factor * frequency >= bound`.
fn scaled_at_least(frequencies: [Hertz], factor: Int, bound: Int) -> (Size, Size) {
  proved require is_rising(frequencies)

  claim result.1 <= frequencies.size
  claim every at, frequency in frequencies {
    if factor * frequency >= bound { result.0 <= at < result.1 }
  }

  if factor >= 0 {
    (frequencies.partition_point(frequency => factor * frequency < bound), frequencies.size)
  } else {
    (0, frequencies.partition_point(frequency => factor * frequency >= bound))
  }
}
