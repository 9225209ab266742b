// Finds the sums and differences of frequencies that land in a range. It knows nothing of sites.

// Radio ends at 3,000 GHz.
pub type Hertz = Int where 1 <= it <= 3_000_000_000_000

// How many times a carrier is added to a product, or if it's negative, subtracted.
pub type Coefficient = Int where -5 <= it <= 5

// One carrier's part in a combination. `carrier` is its position in the list of frequencies.
pub data Part { carrier: Size, coefficient: Coefficient }

// A combination's parts are in rising order of `carrier`, and none has a coefficient of 0, so there
// is only one way to write it.
pub type Combination = List<Part>

type Count = Int where 0 <= it <= 5

// Returns each third- and fifth-order combination whose sum is from `low` to `high`. The
// frequencies have to be in rising order.
//
// A combination and its negation are the same signal. Since `low` is positive, only the one with a
// positive sum is returned.
pub fn products_between(frequencies: [Hertz], low: Int, high: Int) -> List<Combination> {
  require low > 0

  var found = List<Combination>()
  for order in [3, 5] {
    for added in 1..=order {
      found.append(search(frequencies, added, order - added, low, high))
    }
  }

  found
}

// Returns each combination whose positive coefficients come to `added`, whose negative ones come to
// `subtracted`, and whose sum is from `low` to `high`. It chooses the last part, and then searches
// the carriers below that one for the rest.
fn search(
  frequencies: [Hertz],
  added: Count,
  subtracted: Count,
  low: Int,
  high: Int,
) -> List<Combination> {
  if added + subtracted == 0 {
    return if low <= 0 <= high { [[]] } else { [] }
  }

  var found = List<Combination>()
  for coefficient in -subtracted..added + 1 {
    if coefficient == 0 { continue }
    rest_added = added - max(coefficient, 0)
    rest_subtracted = subtracted + min(coefficient, 0)
    (first, end) = candidates(frequencies, coefficient, rest_added, rest_subtracted, low, high)
    for carrier in first..end {
      share = coefficient * frequencies[carrier]
      below = frequencies[..carrier]
      for rest in take search(below, rest_added, rest_subtracted, low - share, high - share) {
        found.push(rest + [Part { carrier, coefficient }])
      }
    }
  }

  found
}

// Returns the range of carriers that could be a combination's last part. The other parts lie
// between the lowest frequency and the last part's, which bounds the sum.
fn candidates(
  frequencies: [Hertz],
  coefficient: Coefficient,
  rest_added: Count,
  rest_subtracted: Count,
  low: Int,
  high: Int,
) -> (Size, Size) {
  lowest = frequencies.first() else return (0, 0)
  high_enough =
    scaled_at_least(frequencies, coefficient + rest_added, low + rest_subtracted * lowest)
  low_enough =
    scaled_at_least(frequencies, rest_subtracted - coefficient, rest_added * lowest - high)
  (max(high_enough.0, low_enough.0), min(high_enough.1, low_enough.1))
}

// Returns the range of positions where `factor * frequency >= bound`.
fn scaled_at_least(frequencies: [Hertz], factor: Int, bound: Int) -> (Size, Size) {
  if factor >= 0 {
    (frequencies.partition_point(frequency => factor * frequency < bound), frequencies.size)
  } else {
    (0, frequencies.partition_point(frequency => factor * frequency >= bound))
  }
}
