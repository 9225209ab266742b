// Counts a receiver's harmful products as they're found, and holds none of them.

import ./level { Level, estimate_level }
import ./mixing { Collector, Combination }
import ./site_file { Receiver }

pub type Tally {
  pub readonly receiver: Receiver,
  // Each carrier's level at the receiver's input.
  pub readonly input_dbm: List<F64>,
  pub readonly floor: Level,
  pub readonly harmful: Int = 0,
  pub readonly offered: ProofOnly<List<Combination>> = proof_only([]),
}

pub fn Tally.new(take receiver: Receiver, take input_dbm: List<F64>) -> Tally {
  floor = level.round_level(receiver.floor_dbm)
  Tally { receiver, input_dbm, floor }
}

pub Tally is Collector {
  spec fn times_offered(self, parts: Combination) -> Int { @offered.count_of(parts) }

  fn offer(edit self, parts: Combination) {
    if estimate_level(@receiver, @input_dbm, parts) > @floor { @harmful += 1 }
    @offered = proof_only(@offered + [parts])
  }
}
