// What a search is looking for, and what's left of that once it has chosen some carriers.

import ./mixing { Coefficient, Hertz, Part, is_combination, order_of, sum_of }

pub type Count = Int where 0 <= it <= 5

// Combinations of the carriers before `below`, whose positive coefficients come to `added`, whose
// negative ones come to `subtracted`, and whose sum is from `low` to `high`.
pub data Goal { below: Size, added: Count, subtracted: Count, low: Int, high: Int }

// Returns what's left to find before `below`, once some carriers from `lowest` to `highest` are
// added and subtracted.
pub fn Goal.less(
  self,
  below: Size,
  added: Count,
  subtracted: Count,
  lowest: Hertz,
  highest: Hertz,
) -> Goal {
  proved require added <= @added, subtracted <= @subtracted

  Goal {
    below,
    added: @added - added,
    subtracted: @subtracted - subtracted,
    low: @low - (added * highest - subtracted * lowest),
    high: @high - (added * lowest - subtracted * highest),
  }
}

// Returns what's left to find before `below`, once a last part has this coefficient and a frequency
// from `lowest` to `highest`.
pub fn Goal.less_last(
  self,
  below: Size,
  coefficient: Coefficient,
  lowest: Hertz,
  highest: Hertz,
) -> Goal {
  proved require -@subtracted <= coefficient <= @added

  @less(below, max(coefficient, 0), max(-coefficient, 0), lowest, highest)
}

pub spec fn is_within(
  parts: [Part],
  frequencies: [Hertz],
  below: Int,
  low: Int,
  high: Int,
) -> Bool {
  is_combination(parts, below) and low <= sum_of(parts, frequencies) <= high
}

pub spec fn added_in(parts: [Part]) -> Int {
  claim 0 <= result <= order_of(parts)

  parts.sum(part => max(part.coefficient, 0))
}

pub spec fn meets(parts: [Part], frequencies: [Hertz], goal: Goal) -> Bool {
  is_within(parts, frequencies, goal.below, goal.low, goal.high)
    and added_in(parts) == goal.added
    and order_of(parts) == goal.added + goal.subtracted
}

pub proof fn sum_is_bounded(parts: [Part], frequencies: [Hertz], lowest: Int, highest: Int) {
  require every part in parts {
    part.carrier < frequencies.size and lowest <= frequencies[part.carrier] <= highest
  }

  spec subtracted = order_of(parts) - added_in(parts)
  claim sum_of(parts, frequencies) <= added_in(parts) * highest - subtracted * lowest
  claim sum_of(parts, frequencies) >= added_in(parts) * lowest - subtracted * highest

  if parts.size > 0 {
    sum_is_bounded(parts[..parts.size - 1], frequencies, lowest, highest)
  }
}
