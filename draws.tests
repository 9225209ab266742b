// Draws levels and sites at random.

import random
import ./plan { Budget }
import ./samples { coupling, notch, on_mast, on_roof }
import ./site_file { SiteFile }

// Returns `db`, or up to three steps of 0.005 to either side, as a file would give it.
pub fn near(db: Int, edit rng: random.Rng) -> F64 {
  F64(1000 * db + 5 * (rng.below(7) - 3)) / 1000.0
}

// Returns one of the choices, which may be off by a few steps of 0.005 dB, as a file would give it.
fn draw_db(edit rng: random.Rng, choices: [Int], is_exact: Bool) -> F64 {
  steps = if is_exact { 0 } else { rng.below(4) }
  F64(1000 * choices[rng.below(choices.size)] + 5 * steps) / 1000.0
}

// A small band with the channels inside it, where carriers share frequencies and cavities, levels
// tie, and some are at the overload point. The receivers aren't in order of name.
pub fn draw_job(seed: Int) -> (SiteFile, Set<Text>, Budget) {
  var rng = random.new(seed), file = SiteFile {}, keyed = Set<Text>()
  (is_exact, powers) = (rng.below(2) == 0, rng.below(3))
  for at in reverse 0..1 + rng.below(7) {
    power = draw_db(edit rng, [40, 40, 50, 60, 60, 70, 85][..3 + 2 * powers], is_exact)
    file.transmitters.push(on_mast("t{at}", 1000 + 2 * rng.below(15), power))
    if rng.below(6) > 0 { keyed.add("t{at}") }
  }

  for name in ["police", "fire"] {
    var receiver = on_roof(name, 995 + rng.below(40), 1 + rng.below(4), 1000 + rng.below(4), 1026)
    receiver.antenna = name
    receiver.floor_dbm = draw_db(edit rng, [-140, -120, -80, -20, 200], is_exact)
    if rng.below(3) == 0 { receiver.iip5_dbm = draw_db(edit rng, [0, 20], is_exact) }
    for _ in 0..rng.below(3) {
      fitted = notch(1000 + rng.below(30), 1 + rng.below(9), draw_db(edit rng, [1, 10], is_exact))
      if not receiver.is_blocked_by(fitted) { receiver.notches.push(fitted) }
    }

    file.receivers.push(receiver)
    file.couplings.push(coupling("mast", name, draw_db(edit rng, [60, 70], is_exact)))
  }

  depth = draw_db(edit rng, [1, 10, 25, 199], is_exact)
  (file, keyed, Budget([1, 3, 4, 5, 8, 15, 30][rng.below(7)], depth, rng.below(10)))
}
