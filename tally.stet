// Counts a receiver's harmful products as they're found, and holds none of them.

import ./choices { Choices }
import ./level { Level, estimate_level }
import ./level_rules
import ./mixing { Collector, Combination, Part }
import ./site_file { Receiver }

// A proof knows the bounds of a list that's in a record, and not of one that's bare.
pub data Offer { parts: Combination }

pub type Tally {
  pub readonly receiver: Receiver,
  // Each carrier's level at the receiver's input.
  pub readonly input_dbm: List<F64>,
  pub readonly floor: Level,
  // Only harmful products are weighed, since no cavity makes a product stronger.
  pub readonly choices: Choices,
  pub readonly harmful: Int = 0,
  pub readonly offered: ProofOnly<List<Offer>> = proof_only([]),
}
  claim level_rules.to_hundredths(@receiver.floor_dbm) == @floor
  claim if @offered.all(each => mixing.order_of(each.parts) is 3 | 5) {
    @harmful == @offered.count(each => is_harmful(each.parts, @input_dbm, @receiver))
  }

pub spec fn is_harmful(parts: [Part], input_dbm: [F64], receiver: Receiver) -> Bool {
  opaque

  level_rules.level_of(level.arrivals_of(parts, input_dbm), receiver) is some(level_dbm)
    and level_rules.is_harmful(level_dbm, receiver)
}

pub fn Tally.new(
  take receiver: Receiver,
  take input_dbm: List<F64>,
  take choices: Choices,
) -> Tally {
  floor = level.round_level(receiver.floor_dbm)
  Tally { receiver, input_dbm, floor, choices }
}

pub Tally is Collector {
  spec fn times_offered(self, parts: Combination) -> Int {
    @offered.count(each => each.parts == parts)
  }

  fn offer(edit self, parts: Combination) {
    level_dbm = estimate_level(@receiver, @input_dbm, parts)
    if level_dbm > @floor {
      @harmful += 1
      @choices.weigh_product(@receiver, parts, level_dbm, @floor)
    }

    @offered = proof_only(@offered + [Offer { parts }])
  }
}
