// Finds the sums and differences of frequencies that land in a range. It knows nothing of sites.

part proofs/mixing

// Radio ends at 3,000 GHz.
pub type Hertz = Int where 1 <= it <= 3_000_000_000_000

// How many times a carrier is added to a product, or if it's negative, subtracted.
pub type Coefficient = Int where -5 <= it <= 5

// One carrier's part in a combination. `carrier` is its position in the list of frequencies.
pub data Part { carrier: Size, coefficient: Coefficient }

pub type Combination = List<Part>

// A combination's parts are in rising order of `carrier`, and none has a coefficient of 0, so there
// is only one way to write it.
pub spec fn is_combination(parts: [Part], carrier_count: Int) -> Bool {
  (every part in parts { part.carrier < carrier_count and part.coefficient != 0 })
    and every i in 0..parts.size {
      every j in 0..i { parts[j].carrier < parts[i].carrier }
    }
}

pub spec fn order_of(parts: [Part]) -> Int { parts.sum(part => part.coefficient.abs()) }

pub spec fn sum_of(parts: [Part], frequencies: [Hertz]) -> Int {
  parts.sum(part => part.coefficient * (frequencies.get(part.carrier) else 0))
}

pub spec fn is_rising(frequencies: [Hertz]) -> Bool { frequencies.sorted((a, b) => a < b) }

pub spec fn lands(parts: [Part], frequencies: [Hertz], low: Int, high: Int) -> Bool {
  is_combination(parts, frequencies.size)
    and order_of(parts) is 3 | 5
    and low <= sum_of(parts, frequencies) <= high
}

pub spec fn is_third_order_first(found: [Combination]) -> Bool {
  found.sorted((a, b) => order_of(a) < order_of(b))
}

type Count = Int where 0 <= it <= 5

// Returns each third- and fifth-order combination whose sum is from `low` to `high`. Those of
// the third order come first, which is how ties are ranked.
//
// A combination and its negation are the same signal. Since `low` is positive, only the one with a
// positive sum is returned.
pub fn products_between(frequencies: [Hertz], low: Int, high: Int) -> List<Combination> {
  require low > 0
  proved require is_rising(frequencies)

  claim every parts in result { lands(parts, frequencies, low, high) }
  claim every parts: Combination {
    if lands(parts, frequencies, low, high) { result.has(parts) }
  }

  claim result.all_distinct(parts => parts)
  claim is_third_order_first(result)

  search_order(frequencies, 3, low, high) + search_order(frequencies, 5, low, high)
}

// Tries each way to split the order between carriers that are added and those that are subtracted.
fn search_order(frequencies: [Hertz], order: Count, low: Int, high: Int) -> List<Combination> {
  proved require is_rising(frequencies)

  claim every parts in result {
    order_of(parts) == order and is_within(parts, frequencies, frequencies.size, low, high)
  }

  claim every parts: Combination {
    if order_of(parts) == order and is_within(parts, frequencies, frequencies.size, low, high) {
      result.has(parts)
    }
  }

  claim result.all_distinct(parts => parts)

  var found = List<Combination>()
  for added in 0..order + 1 {
    invariant every parts in found {
      added_in(parts) < added
        and order_of(parts) == order
        and is_within(parts, frequencies, frequencies.size, low, high)
    }

    invariant every parts: Combination {
      if added_in(parts) < added
          and order_of(parts) == order
          and is_within(parts, frequencies, frequencies.size, low, high) {
        found.has(parts)
      }
    }

    found.append(search(frequencies, Goal {
      below: frequencies.size,
      added,
      subtracted: order - added,
      low,
      high,
    }))
  }

  found
}

// What a search is for: combinations of the carriers before `below`, whose positive coefficients
// come to `added`, whose negative ones come to `subtracted`, and whose sum is from `low` to `high`.
data Goal { below: Size, added: Count, subtracted: Count, low: Int, high: Int }

// Returns each combination that meets the goal. It chooses the last part, and then searches the
// carriers below that one for the rest.
fn search(frequencies: [Hertz], goal: Goal) -> List<Combination> {
  proved require is_rising(frequencies), goal.below <= frequencies.size

  claim every parts in result { meets(parts, frequencies, goal) }
  claim every parts: Combination {
    if meets(parts, frequencies, goal) { result.has(parts) }
  }

  claim result.all_distinct(parts => parts)

  if goal.added + goal.subtracted == 0 {
    return if goal.low <= 0 <= goal.high { [[]] } else { [] }
  }

  var found = List<Combination>()
  for coefficient in -goal.subtracted..goal.added + 1 {
    invariant has_those_before(found, frequencies, goal, coefficient, 0)

    if coefficient == 0 { continue }
    (first, end) = candidates(frequencies, goal, coefficient)
    for carrier in first..end {
      invariant has_those_before(found, frequencies, goal, coefficient, carrier)

      found.append(search_ending(frequencies, goal, Part { carrier, coefficient }))
    }
  }

  found
}

// Returns each combination that meets the goal and ends with `last`.
fn search_ending(frequencies: [Hertz], goal: Goal, last: Part) -> List<Combination> {
  proved require is_rising(frequencies), last.carrier < goal.below <= frequencies.size
  proved require last.coefficient != 0, -goal.subtracted <= last.coefficient <= goal.added

  claim every parts in result { meets(parts, frequencies, goal) and ends_with(parts, last) }
  claim every parts: Combination {
    if meets(parts, frequencies, goal) and ends_with(parts, last) { result.has(parts) }
  }

  claim result.all_distinct(parts => parts)

  share = last.coefficient * frequencies[last.carrier]
  rest = Goal {
    below: last.carrier,
    added: goal.added - max(last.coefficient, 0),
    subtracted: goal.subtracted + min(last.coefficient, 0),
    low: goal.low - share,
    high: goal.high - share,
  }

  var found = search(frequencies, rest)
  spec starts = found
  prove every start: Combination {
    meets(start + [last], frequencies, goal) == meets(start, frequencies, rest)
  }

  prove every parts: Combination {
    if meets(parts, frequencies, goal) and ends_with(parts, last) {
      parts == parts[..parts.size - 1] + [last]
        and meets(parts[..parts.size - 1], frequencies, rest)
        and starts.has(parts[..parts.size - 1])
    }
  }

  for edit parts in found { parts.push(last) }
  found
}

// Returns the range of carriers that could be a combination's last part. The other parts lie
// between the lowest frequency and the last part's, which bounds the sum.
fn candidates(frequencies: [Hertz], goal: Goal, coefficient: Coefficient) -> (Size, Size) {
  proved require is_rising(frequencies), goal.below <= frequencies.size

  claim result.1 <= goal.below
  claim every parts: Combination {
    if meets(parts, frequencies, goal)
        and parts.last() is some(last)
        and last.coefficient == coefficient {
      result.0 <= last.carrier < result.1
    }
  }

  below = frequencies[..goal.below]
  lowest = below.first() else return (0, 0)
  rest_added = goal.added - max(coefficient, 0)
  rest_subtracted = goal.subtracted + min(coefficient, 0)
  prove every parts: Combination {
    if meets(parts, frequencies, goal)
        and parts.last() is some(last)
        and last.coefficient == coefficient {
      (coefficient + rest_added) * below[last.carrier] >= goal.low + rest_subtracted * lowest
        and (rest_subtracted - coefficient) * below[last.carrier] >= rest_added * lowest - goal.high
    }
  } by {
    sum_is_bounded(
      parts[..parts.size - 1],
      frequencies,
      lowest,
      frequencies[parts[parts.size - 1].carrier],
    )
  }

  high_enough =
    scaled_at_least(below, coefficient + rest_added, goal.low + rest_subtracted * lowest)
  low_enough =
    scaled_at_least(below, rest_subtracted - coefficient, rest_added * lowest - goal.high)
  (max(high_enough.0, low_enough.0), min(high_enough.1, low_enough.1))
}

// Returns the range of positions where `factor * frequency >= bound`.
fn scaled_at_least(frequencies: [Hertz], factor: Int, bound: Int) -> (Size, Size) {
  proved require is_rising(frequencies)

  claim result.1 <= frequencies.size
  claim every at, frequency in frequencies {
    if factor * frequency >= bound { result.0 <= at < result.1 }
  }

  if factor >= 0 {
    (frequencies.partition_point(frequency => factor * frequency < bound), frequencies.size)
  } else {
    (0, frequencies.partition_point(frequency => factor * frequency >= bound))
  }
}
