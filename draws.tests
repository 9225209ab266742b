// Draws levels and sites at random.

import random

// Returns `db`, or up to three steps of 0.005 to either side, as a file would give it.
pub fn near(db: Int, edit rng: random.Rng) -> F64 {
  F64(1000 * db + 5 * (rng.below(7) - 3)) / 1000.0
}
