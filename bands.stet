// Divides a receiver's carriers into bands, and rules out a goal that no mix of those could meet.

part proofs/bands

import ./goal { Goal, added_in, meets, sum_is_bounded }
import ./mixing { Combination, Hertz, Part, is_rising, order_of, sum_of }

pub type Bands {
  pub readonly frequencies: [Hertz],
  // The position at which each band but the lowest starts.
  gaps: List<Size>,
}
  claim is_rising(@frequencies)

pub fn Bands.new(frequencies: [Hertz]) -> Bands {
  proved require is_rising(frequencies)

  Bands { frequencies, gaps: find_gaps(frequencies) }
}

// More bands would rule out more sums, but each test of them would take longer.
const most_gaps = 15

// Returns the positions that follow the widest gaps, in rising order. Those divide the frequencies
// into bands. A search finds the same wherever they're divided, and only its time changes.
fn find_gaps(frequencies: [Hertz]) -> List<Size> {
  var gaps = List<(Int, Size)>()
  for at in 1..frequencies.size { gaps.push((frequencies[at] - frequencies[at - 1], at)) }
  gaps.sort()

  // Carriers that are scattered over one band seldom leave a gap of eight times the median.
  (median, _) = gaps.get(gaps.size / 2) else return []
  gaps.retain(((width, _)) => width > 8 * median)
  gaps.last_items(most_gaps).map(((_, at)) => at).sorted()
}

// Returns false only if no combination meets the goal. It tries each way to share the parts among
// the bands, as if a band had a carrier at every hertz, and so rules out the sums that fall
// between.
pub fn Bands.may_meet(self, goal: Goal) -> Bool {
  proved require goal.below <= @frequencies.size

  claim every parts: Combination {
    if meets(parts, @frequencies, goal) { result }
  }

  if goal.added + goal.subtracted == 0 { return goal.low <= 0 <= goal.high }
  if goal.below == 0 { return false }

  highest = @frequencies[goal.below - 1]
  left = goal.less(0, goal.added, goal.subtracted, @frequencies[0], highest)
  prove every parts: Combination {
    if meets(parts, @frequencies, goal) { left.low <= 0 <= left.high }
  } by {
    sum_is_bounded(parts, @frequencies, @frequencies[0], highest)
  }

  if left.low > 0 or left.high < 0 { return false }

  // The highest band takes some of the parts, and those below it take the rest.
  start = @gaps.last_where(each => each < goal.below) else return true
  for added in reverse 0..goal.added + 1 {
    invariant takes_less(@frequencies, goal, start, added, 0)

    for subtracted in reverse 0..goal.subtracted + 1 {
      invariant takes_less(@frequencies, goal, start, added, subtracted)

      rest = goal.less(start, added, subtracted, @frequencies[start], highest)
      prove every parts: Combination {
        if meets(parts, @frequencies, goal) and share_from(parts, start) == (added, subtracted) {
          meets(parts.filter(part => part.carrier < start), @frequencies, rest)
        }
      } by {
        rest_is_met(parts, @frequencies, goal, rest, added, subtracted)
      }

      if @may_meet(rest) { return true }
    }
  }

  false
}
