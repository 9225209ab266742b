// Counts a receiver's harmful products as they're found, and holds none of them.

import ./choices { Choices }
import ./level { Level, estimate_level }
import ./mixing { Collector, Combination }
import ./site_file { Receiver }

pub type Tally {
  pub readonly receiver: Receiver,
  // Each carrier's level at the receiver's input.
  pub readonly input_dbm: List<F64>,
  pub readonly floor: Level,
  // Only harmful products are weighed, since no cavity makes a product stronger.
  pub readonly choices: Choices,
  pub readonly harmful: Int = 0,
  pub readonly offered: ProofOnly<List<Combination>> = proof_only([]),
}

pub fn Tally.new(
  take receiver: Receiver,
  take input_dbm: List<F64>,
  take choices: Choices,
) -> Tally {
  floor = level.round_level(receiver.floor_dbm)
  Tally { receiver, input_dbm, floor, choices }
}

pub Tally is Collector {
  spec fn times_offered(self, parts: Combination) -> Int { @offered.count_of(parts) }

  fn offer(edit self, parts: Combination) {
    level_dbm = estimate_level(@receiver, @input_dbm, parts)
    if level_dbm > @floor {
      @harmful += 1
      @choices.weigh_product(@receiver, parts, level_dbm, @floor)
    }

    @offered = proof_only(@offered + [parts])
  }
}
