// Keeps the strongest of a receiver's combinations as they're found, and counts the rest. A crowded
// receiver has millions, so memory has to follow the limit and not how many there are.

import ./level { Level, estimate_level }
import ./level_rules
import ./mixing { Collector, Combination, Part }
import ./site_file { Receiver }

// What ranks a product among its receiver's.
pub data Strength { level_dbm: Level, order: Int }

pub fn Strength.beats(self, other: Strength) -> Bool {
  @level_dbm > other.level_dbm or (@level_dbm == other.level_dbm and @order < other.order)
}

pub data Estimate { parts: Combination, strength: Strength }

pub type Shortlist {
  pub readonly receiver: Receiver,
  // Each carrier's level at the receiver's input.
  pub readonly input_dbm: List<F64>,
  pub readonly limit: Size?,
  // Until it's trimmed, this is unsorted, and may have up to twice the limit.
  pub readonly kept: List<Estimate> = [],
  pub readonly left_out: Int = 0,
  pub readonly dropped: ProofOnly<List<Estimate>> = proof_only([]),
  // The strongest that was dropped. Nothing that's no stronger can make the list.
  cutoff: Strength? = none,
}
  claim every each in @kept { is_right(each, @receiver, @input_dbm) }
  claim every each in @dropped { is_right(each, @receiver, @input_dbm) }
  claim @left_out == @dropped.size
  claim if @cutoff is some(cutoff) {
    @limit is some(size)
      and @kept.size >= size
      and (every each in @kept { not cutoff.beats(each.strength) })
      and every each in @dropped { not each.strength.beats(cutoff) }
  } else {
    @left_out == 0
  }

pub spec fn is_right(estimate: Estimate, receiver: Receiver, input_dbm: [F64]) -> Bool {
  estimate.strength.order == mixing.order_of(estimate.parts)
    and if estimate.strength.order is 3 | 5 {
      level_rules.level_of(level.arrivals_of(estimate.parts, input_dbm), receiver)
        == estimate.strength.level_dbm
    }
}

pub fn Shortlist.new(
  take receiver: Receiver,
  take input_dbm: List<F64>,
  limit: Size?,
) -> Shortlist {
  Shortlist { receiver, input_dbm, limit }
}

pub Shortlist is Collector {
  spec fn times_offered(self, parts: Combination) -> Int {
    @kept.count(each => each.parts == parts) + @dropped.count(each => each.parts == parts)
  }

  fn offer(edit self, parts: Combination) {
    strength = Strength {
      level_dbm: estimate_level(@receiver, @input_dbm, parts),
      order: parts.sum(part => part.coefficient.abs()),
    }

    if @cutoff is some(cutoff) and not strength.beats(cutoff) {
      @left_out += 1
      @dropped = proof_only(@dropped + [Estimate { parts, strength }])
      return
    }

    @kept.push(Estimate { parts, strength })

    // Waiting for twice the limit spreads the cost of a sort over that many offers.
    if @limit is some(size) and @kept.size > 2 * size { @trim() }
  }
}

// Puts the strongest first, and drops those past the limit. Ties stay in the order of their offers.
pub fn Shortlist.trim(edit self) {
  claim @kept.sorted((a, b) => a.strength.beats(b.strength))
  claim if @limit is some(size) { @kept.size <= size }
  claim every parts: Combination { @times_offered(parts) == (old self).times_offered(parts) }

  @kept.sort_with((a, b) => a.strength.beats(b.strength))
  if @limit is some(size) and @kept.size > size {
    @cutoff = @kept[size].strength
    @left_out += @kept.size - size
    @dropped = proof_only(@dropped + @kept[size..])
    @kept.truncate(size)
  }
}
