// Finds the sums and differences of frequencies that land in a range.

part proofs/mixing

// Radio ends at 3,000 GHz.
pub type Hertz = Int where 1 <= it <= 3_000_000_000_000

// How many times a carrier is added to a product, or if it's negative, subtracted.
pub type Coefficient = Int where -5 <= it <= 5

// One carrier's part in a combination. `carrier` is its position in the list of frequencies.
pub data Part { carrier: Size, coefficient: Coefficient }

pub type Combination = List<Part>

// A combination's parts are in rising order of `carrier`, and none has a coefficient of 0, so there
// is only one way to write it.
pub spec fn is_combination(parts: [Part], carrier_count: Int) -> Bool {
  (every part in parts { part.carrier < carrier_count and part.coefficient != 0 })
    and every i in 0..parts.size {
      every j in 0..i { parts[j].carrier < parts[i].carrier }
    }
}

pub spec fn order_of(parts: [Part]) -> Int { parts.sum(part => part.coefficient.abs()) }

pub spec fn sum_of(parts: [Part], frequencies: [Hertz]) -> Int {
  parts.sum(part => part.coefficient * (frequencies.get(part.carrier) else 0))
}

pub spec fn is_rising(frequencies: [Hertz]) -> Bool { frequencies.sorted((a, b) => a < b) }

pub spec fn lands(parts: [Part], frequencies: [Hertz], low: Int, high: Int) -> Bool {
  is_combination(parts, frequencies.size)
    and order_of(parts) is 3 | 5
    and low <= sum_of(parts, frequencies) <= high
}

// What's done with each combination as it's found. There may be too many to hold.
pub trait Collector {
  spec times_offered(self, parts: Combination) -> Int

  offer(edit self, parts: Combination)
    claim every other: Combination {
      @times_offered(other) == (old self).times_offered(other) + Int(other == parts)
    }
}

type Count = Int where 0 <= it <= 5

// Offers the collector each third- and fifth-order combination whose sum is from `low` to `high`.
//
// A combination and its negation are the same signal. Since `low` is positive, only the one with a
// positive sum is offered.
pub fn offer_products(frequencies: [Hertz], low: Int, high: Int, edit found: any Collector) {
  require low > 0
  proved require is_rising(frequencies)

  claim every parts: Combination {
    found.times_offered(parts)
      == (old found).times_offered(parts) + Int(lands(parts, frequencies, low, high))
  }

  gaps = find_gaps(frequencies)
  search_order(frequencies, gaps, 3, low, high, edit found)
  search_order(frequencies, gaps, 5, low, high, edit found)
}

// More bands would rule out more sums, but each test of them would take longer.
const most_gaps = 15

// Returns the positions that follow the widest gaps, in rising order. Those divide the frequencies
// into bands. A search finds the same wherever they're divided, and only its time changes.
fn find_gaps(frequencies: [Hertz]) -> List<Size> {
  var gaps = List<(Int, Size)>()
  for at in 1..frequencies.size { gaps.push((frequencies[at] - frequencies[at - 1], at)) }
  gaps.sort()

  // Carriers that are scattered over one band seldom leave a gap of eight times the median.
  (median, _) = gaps.get(gaps.size / 2) else return []
  gaps.retain(((width, _)) => width > 8 * median)
  gaps.last_items(most_gaps).map(((_, at)) => at).sorted()
}

// Tries each way to split the order between carriers that are added and those that are subtracted.
fn search_order(
  frequencies: [Hertz],
  gaps: [Size],
  order: Count,
  low: Int,
  high: Int,
  edit found: any Collector,
) {
  proved require is_rising(frequencies)

  claim every parts: Combination {
    found.times_offered(parts)
      == (old found).times_offered(parts) + Int(
        is_within(parts, frequencies, frequencies.size, low, high) and order_of(parts) == order
      )
  }

  for added in 0..order + 1 {
    invariant every parts: Combination {
      found.times_offered(parts)
        == (old found).times_offered(parts) + Int(
          is_within(parts, frequencies, frequencies.size, low, high)
            and order_of(parts) == order
            and added_in(parts) < added
        )
    }

    var chosen = Combination()
    goal = Goal { below: frequencies.size, added, subtracted: order - added, low, high }
    search(frequencies, gaps, goal, edit chosen, edit found)
  }
}

// What a search is for: combinations of the carriers before `below`, whose positive coefficients
// come to `added`, whose negative ones come to `subtracted`, and whose sum is from `low` to `high`.
data Goal { below: Size, added: Count, subtracted: Count, low: Int, high: Int }

// How many carriers are tested against the bands at once. A test for each would slow a site where
// most of them pass.
const run_size = 8

// Offers each combination that meets the goal, followed by the parts that are already `chosen`. It
// chooses the last part, and then searches the carriers below that one for the rest.
fn search(
  frequencies: [Hertz],
  gaps: [Size],
  goal: Goal,
  edit chosen: Combination,
  edit found: any Collector,
) {
  proved require is_rising(frequencies), goal.below <= frequencies.size

  claim chosen == old chosen
  claim every parts: Combination {
    found.times_offered(parts)
      == (old found).times_offered(parts) + Int(completes(parts, chosen, frequencies, goal))
  }

  if goal.added + goal.subtracted == 0 {
    if goal.low <= 0 <= goal.high { found.offer(chosen) }
    return
  }

  for coefficient in -goal.subtracted..goal.added + 1 {
    invariant chosen == old chosen
    invariant has_those_before(found, old found, chosen, frequencies, goal, coefficient, 0)

    if coefficient == 0 { continue }
    (first, end) = candidates(frequencies, goal, coefficient)
    var start = first
    while start < end {
      invariant chosen == old chosen
      invariant has_those_before(found, old found, chosen, frequencies, goal, coefficient, start)

      stop = min(start + run_size, end)
      if may_end_among(frequencies, gaps, goal, coefficient, start, stop) {
        for carrier in start..stop {
          invariant chosen == old chosen
          invariant has_those_before(
            found,
            old found,
            chosen,
            frequencies,
            goal,
            coefficient,
            carrier,
          )

          search_ending(
            frequencies,
            gaps,
            goal,
            Part { carrier, coefficient },
            edit chosen,
            edit found,
          )
        }
      }

      start = stop
    }
  }
}

// Does the same for just the combinations that end with `last`.
fn search_ending(
  frequencies: [Hertz],
  gaps: [Size],
  goal: Goal,
  last: Part,
  edit chosen: Combination,
  edit found: any Collector,
) {
  proved require is_rising(frequencies), last.carrier < goal.below <= frequencies.size
  proved require last.coefficient != 0, -goal.subtracted <= last.coefficient <= goal.added

  claim chosen == old chosen
  claim every parts: Combination {
    found.times_offered(parts)
      == (old found).times_offered(parts) + Int(
        completes(parts, chosen, frequencies, goal) and ends_with(start_of(parts, chosen), last)
      )
  }

  share = last.coefficient * frequencies[last.carrier]
  rest = Goal {
    below: last.carrier,
    added: goal.added - max(last.coefficient, 0),
    subtracted: goal.subtracted + min(last.coefficient, 0),
    low: goal.low - share,
    high: goal.high - share,
  }

  chosen.insert(0, last)
  search(frequencies, gaps, rest, edit chosen, edit found)
  _ = chosen.remove(0)
}

// Returns the range of carriers that could be a combination's last part. The other parts lie
// between the lowest frequency and the last part's, which bounds the sum.
fn candidates(frequencies: [Hertz], goal: Goal, coefficient: Coefficient) -> (Size, Size) {
  proved require is_rising(frequencies), goal.below <= frequencies.size

  claim result.1 <= goal.below
  claim every parts: Combination {
    if meets(parts, frequencies, goal)
        and parts.last() is some(last)
        and last.coefficient == coefficient {
      result.0 <= last.carrier < result.1
    }
  }

  below = frequencies[..goal.below]
  lowest = below.first() else return (0, 0)
  rest_added = goal.added - max(coefficient, 0)
  rest_subtracted = goal.subtracted + min(coefficient, 0)
  prove every parts: Combination {
    if meets(parts, frequencies, goal)
        and parts.last() is some(last)
        and last.coefficient == coefficient {
      (coefficient + rest_added) * below[last.carrier] >= goal.low + rest_subtracted * lowest
        and (rest_subtracted - coefficient) * below[last.carrier] >= rest_added * lowest - goal.high
    }
  } by {
    sum_is_bounded(
      parts[..parts.size - 1],
      frequencies,
      lowest,
      frequencies[parts[parts.size - 1].carrier],
    )
  }

  high_enough =
    scaled_at_least(below, coefficient + rest_added, goal.low + rest_subtracted * lowest)
  low_enough =
    scaled_at_least(below, rest_subtracted - coefficient, rest_added * lowest - goal.high)
  (max(high_enough.0, low_enough.0), min(high_enough.1, low_enough.1))
}

// Returns the range of positions where `factor * frequency >= bound`.
fn scaled_at_least(frequencies: [Hertz], factor: Int, bound: Int) -> (Size, Size) {
  proved require is_rising(frequencies)

  claim result.1 <= frequencies.size
  claim every at, frequency in frequencies {
    if factor * frequency >= bound { result.0 <= at < result.1 }
  }

  if factor >= 0 {
    (frequencies.partition_point(frequency => factor * frequency < bound), frequencies.size)
  } else {
    (0, frequencies.partition_point(frequency => factor * frequency >= bound))
  }
}

// Returns false only if none of the carriers in `start..stop` can be a combination's last part.
fn may_end_among(
  frequencies: [Hertz],
  gaps: [Size],
  goal: Goal,
  coefficient: Coefficient,
  start: Size,
  stop: Size,
) -> Bool {
  proved require is_rising(frequencies), start < stop <= frequencies.size
  proved require -goal.subtracted <= coefficient <= goal.added

  claim every parts: Combination {
    if meets(parts, frequencies, goal)
        and parts.last() is some(last)
        and last.coefficient == coefficient
        and start <= last.carrier < stop {
      result
    }
  }

  rest = goal.less(
    stop - 1,
    max(coefficient, 0),
    max(-coefficient, 0),
    frequencies[start],
    frequencies[stop - 1],
  )
  may_meet(frequencies, gaps, rest)
}

// Returns false only if no combination meets the goal. It tries each way to share the parts among
// the bands, as if a band had a carrier at every hertz, and so rules out the sums that fall
// between.
fn may_meet(frequencies: [Hertz], gaps: [Size], goal: Goal) -> Bool {
  proved require is_rising(frequencies), goal.below <= frequencies.size

  claim every parts: Combination {
    if meets(parts, frequencies, goal) { result }
  }

  if goal.added + goal.subtracted == 0 { return goal.low <= 0 <= goal.high }
  if goal.below == 0 { return false }

  highest = frequencies[goal.below - 1]
  left = goal.less(0, goal.added, goal.subtracted, frequencies[0], highest)
  prove every parts: Combination {
    if meets(parts, frequencies, goal) { left.low <= 0 <= left.high }
  } by {
    sum_is_bounded(parts, frequencies, frequencies[0], highest)
  }

  if left.low > 0 or left.high < 0 { return false }

  // The highest band takes some of the parts, and those below it take the rest.
  start = gaps.last_where(each => each < goal.below) else return true
  for added in reverse 0..goal.added + 1 {
    invariant takes_less(frequencies, goal, start, added, 0)

    for subtracted in reverse 0..goal.subtracted + 1 {
      invariant takes_less(frequencies, goal, start, added, subtracted)

      rest = goal.less(start, added, subtracted, frequencies[start], highest)
      prove every parts: Combination {
        if meets(parts, frequencies, goal) and share_from(parts, start) == (added, subtracted) {
          meets(parts.filter(part => part.carrier < start), frequencies, rest)
        }
      } by {
        rest_is_met(parts, frequencies, goal, rest, added, subtracted)
      }

      if may_meet(frequencies, gaps, rest) { return true }
    }
  }

  false
}

// Returns what's left to find before `below`, once some carriers from `lowest` to `highest` are
// added and subtracted.
fn Goal.less(
  self,
  below: Size,
  added: Count,
  subtracted: Count,
  lowest: Hertz,
  highest: Hertz,
) -> Goal {
  proved require added <= @added, subtracted <= @subtracted

  Goal {
    below,
    added: @added - added,
    subtracted: @subtracted - subtracted,
    low: @low - (added * highest - subtracted * lowest),
    high: @high - (added * lowest - subtracted * highest),
  }
}
