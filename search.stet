// Finds the sums and differences of frequencies that land in a range.

part proofs/search

import ./bands { Bands }
import ./goal { Count, Goal, added_in, is_within, meets, sum_is_bounded }
import ./mixing { Coefficient, Collector, Combination, Hertz, Part, is_rising, lands, order_of }

// Offers the collector each third- and fifth-order combination whose sum is from `low` to `high`.
//
// A combination and its negation are the same signal. Since `low` is positive, only the one with a
// positive sum is offered.
pub fn offer_products(frequencies: [Hertz], low: Int, high: Int, edit found: any Collector) {
  require low > 0
  proved require is_rising(frequencies)

  claim every parts: Combination {
    found.times_offered(parts)
      == (old found).times_offered(parts) + Int(lands(parts, frequencies, low, high))
  }

  bands = Bands(frequencies)
  search_order(bands, 3, low, high, edit found)
  search_order(bands, 5, low, high, edit found)
}

// Tries each way to split the order between carriers that are added and those that are subtracted.
fn search_order(bands: Bands, order: Count, low: Int, high: Int, edit found: any Collector) {
  claim every parts: Combination {
    found.times_offered(parts)
      == (old found).times_offered(parts) + Int(
        is_within(parts, bands.frequencies, bands.frequencies.size, low, high)
          and order_of(parts) == order
      )
  }

  for added in 0..order + 1 {
    invariant every parts: Combination {
      found.times_offered(parts)
        == (old found).times_offered(parts) + Int(
          is_within(parts, bands.frequencies, bands.frequencies.size, low, high)
            and order_of(parts) == order
            and added_in(parts) < added
        )
    }

    var chosen = Combination()
    goal = Goal { below: bands.frequencies.size, added, subtracted: order - added, low, high }
    search(bands, goal, edit chosen, edit found)
  }
}

// Offers each combination that meets the goal, followed by the parts that are already `chosen`. It
// tries each coefficient that the last part may have.
fn search(bands: Bands, goal: Goal, edit chosen: Combination, edit found: any Collector) {
  proved require goal.below <= bands.frequencies.size

  claim chosen == old chosen
  claim every parts: Combination {
    found.times_offered(parts)
      == (old found).times_offered(parts) + Int(completes(parts, chosen, bands.frequencies, goal))
  }

  if goal.added + goal.subtracted == 0 {
    if goal.low <= 0 <= goal.high { found.offer(chosen) }
    return
  }

  if goal.below == 0 { return }
  for coefficient in -goal.subtracted..goal.added + 1 {
    invariant chosen == old chosen
    invariant every parts: Combination {
      found.times_offered(parts)
        == (old found).times_offered(parts) + Int(
          completes(parts, chosen, bands.frequencies, goal)
            and ends_below(start_of(parts, chosen), coefficient)
        )
    }

    if coefficient == 0 { continue }
    (first, end) = candidates(bands.frequencies, goal, coefficient)
    if first >= end { continue }
    search_runs(bands, goal, Ending { coefficient, first, end }, edit chosen, edit found)
  }
}

// The last parts that have this coefficient, and one of the carriers in `first..end`.
data Ending { coefficient: Coefficient, first: Size, end: Size }

// How many carriers are tested against the bands at once. A test for each would slow a site where
// most of them pass.
const run_size = 8

// Does the same for just the combinations that have this ending. It takes the carriers a run at a
// time, and skips each run that the bands rule out.
fn search_runs(
  bands: Bands,
  goal: Goal,
  ending: Ending,
  edit chosen: Combination,
  edit found: any Collector,
) {
  proved require is_ending_for(ending, goal), goal.below <= bands.frequencies.size

  claim chosen == old chosen
  claim has_those_ending(found, old found, chosen, bands, goal, ending)

  var first = ending.first
  while first < ending.end {
    invariant chosen == old chosen and ending.first <= first <= max(ending.first, ending.end)
    invariant has_those_ending(found, old found, chosen, bands, goal, ending.up_to(first))

    run = Ending { ..ending, first, end: min(first + run_size, ending.end) }
    if may_end_in(bands, goal, run) { search_run(bands, goal, run, edit chosen, edit found) }
    first = run.end
  }
}

// Tries each carrier of one run.
fn search_run(
  bands: Bands,
  goal: Goal,
  run: Ending,
  edit chosen: Combination,
  edit found: any Collector,
) {
  proved require is_ending_for(run, goal), goal.below <= bands.frequencies.size

  claim chosen == old chosen
  claim has_those_ending(found, old found, chosen, bands, goal, run)

  for carrier in run.first..run.end {
    invariant has_those_ending(found, old found, chosen, bands, goal, run.up_to(carrier))

    last = Part { carrier, coefficient: run.coefficient }
    search_before(bands, goal, last, edit chosen, edit found)
  }
}

// Chooses `last`, and searches the carriers below it for the rest.
fn search_before(
  bands: Bands,
  goal: Goal,
  last: Part,
  edit chosen: Combination,
  edit found: any Collector,
) {
  proved require last.carrier < goal.below <= bands.frequencies.size
  proved require last.coefficient != 0, -goal.subtracted <= last.coefficient <= goal.added

  claim chosen == old chosen
  claim every parts: Combination {
    found.times_offered(parts)
      == (old found).times_offered(parts) + Int(
        completes(parts, chosen, bands.frequencies, goal)
          and ends_with(start_of(parts, chosen), last)
      )
  }

  frequency = bands.frequencies[last.carrier]
  rest = goal.less_last(last.carrier, last.coefficient, frequency, frequency)
  chosen.insert(0, last)
  search(bands, rest, edit chosen, edit found)
  _ = chosen.remove(0)
}

// Returns the range of carriers that could be a combination's last part. The other parts lie
// between the lowest frequency and the last part's, which bounds the sum.
fn candidates(frequencies: [Hertz], goal: Goal, coefficient: Coefficient) -> (Size, Size) {
  proved require is_rising(frequencies), 0 < goal.below <= frequencies.size
  proved require -goal.subtracted <= coefficient <= goal.added

  claim result.1 <= goal.below
  claim every parts: Combination {
    if meets(parts, frequencies, goal)
        and parts.last() is some(last)
        and last.coefficient == coefficient {
      result.0 <= last.carrier < result.1
    }
  }

  below = frequencies[..goal.below]
  lowest = below[0]

  // What the other parts add and subtract is the same, whichever carrier is last.
  rest = goal.less_last(goal.below, coefficient, lowest, lowest)
  prove every parts: Combination {
    if meets(parts, frequencies, goal)
        and parts.last() is some(last)
        and last.coefficient == coefficient {
      (coefficient + rest.added) * below[last.carrier] >= goal.low + rest.subtracted * lowest
        and (rest.subtracted - coefficient) * below[last.carrier] >= rest.added * lowest - goal.high
    }
  } by {
    sum_is_bounded(
      parts[..parts.size - 1],
      frequencies,
      lowest,
      frequencies[parts[parts.size - 1].carrier],
    )
  }

  high_enough =
    scaled_at_least(below, coefficient + rest.added, goal.low + rest.subtracted * lowest)
  low_enough =
    scaled_at_least(below, rest.subtracted - coefficient, rest.added * lowest - goal.high)
  (max(high_enough.0, low_enough.0), min(high_enough.1, low_enough.1))
}

// Returns the range of positions where `factor * frequency >= bound`.
fn scaled_at_least(frequencies: [Hertz], factor: Int, bound: Int) -> (Size, Size) {
  proved require is_rising(frequencies)

  claim result.1 <= frequencies.size
  claim every at, frequency in frequencies {
    if factor * frequency >= bound { result.0 <= at < result.1 }
  }

  if factor >= 0 {
    (frequencies.partition_point(frequency => factor * frequency < bound), frequencies.size)
  } else {
    (0, frequencies.partition_point(frequency => factor * frequency >= bound))
  }
}

// Returns false only if no combination that meets the goal ends in this run.
fn may_end_in(bands: Bands, goal: Goal, run: Ending) -> Bool {
  proved require is_ending_for(run, goal), run.first < run.end, goal.below <= bands.frequencies.size

  claim every parts: Combination {
    if meets(parts, bands.frequencies, goal) and has_ending(parts, run) { result }
  }

  (lowest, highest) = (bands.frequencies[run.first], bands.frequencies[run.end - 1])
  bands.may_meet(goal.less_last(run.end - 1, run.coefficient, lowest, highest))
}
