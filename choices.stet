// Weighs every cavity that a receiver could get next, so that one pass over its products is enough
// to choose among them.

import ./level { Level, estimate_level }
import ./mixing { Part }
import ./site_file { Notch, Receiver }

// What a cavity would take away, with what matters most first.
data Relief { overloads: Int = 0, overload_db: Level = 0, harmful_db: Level = 0 }

Relief is Ordered

pub type Choices {
  // From the lowest center to the highest.
  pub readonly cavities: List<Notch>,
  // One for each cavity.
  reliefs: List<Relief>,
  carriers: List<Carrier>,
  // The carriers' levels with the cavity that's being tried. It's kept to save allocating one.
  trial_dbm: List<F64>,
}

pub data Carrier {
  // The cavities in `first..end` cover it.
  first: Size,
  end: Size,
  // Its level at the receiver's input, as it is now and with one of those cavities.
  input_dbm: F64,
  notched_dbm: F64,
}

pub fn Choices.new(take cavities: List<Notch>, take carriers: List<Carrier>) -> Choices {
  reliefs = List.filled(cavities.size, Relief {})
  trial_dbm = carriers.map(carrier => carrier.input_dbm)
  Choices { cavities, reliefs, carriers, trial_dbm }
}

// Credits each cavity with what it would do for the carriers that are at or above `point`.
pub fn Choices.weigh_overloads(edit self, point: Level) {
  for carrier in @carriers {
    (before, after) = (level.round_level(carrier.input_dbm), level.round_level(carrier.notched_dbm))
    if before < point { continue }
    for edit relief in @reliefs[carrier.first..carrier.end] {
      relief.overloads += Int(after < point)
      relief.overload_db += before - max(after, point)
    }
  }
}

// Credits each cavity with what it would do for a product whose level is above the floor. A run of
// cavities that cover the same ones of its carriers shares one estimate.
pub fn Choices.weigh_product(
  edit self,
  receiver: Receiver,
  parts: [Part],
  before: Level,
  floor: Level,
) {
  var start = 0
  while start < @reliefs.size {
    var end = @reliefs.size, covers_any = false
    for part in parts {
      carrier = @carriers[part.carrier]
      is_covered = carrier.first <= start < carrier.end
      @trial_dbm[part.carrier] = if is_covered { carrier.notched_dbm } else { carrier.input_dbm }
      if is_covered { covers_any = true }
      if start < carrier.end {
        end = min(end, if is_covered { carrier.end } else { carrier.first })
      }
    }

    if covers_any {
      drop = before - max(estimate_level(receiver, @trial_dbm, parts), floor)
      for edit relief in @reliefs[start..end] { relief.harmful_db += drop }
    }

    start = end
  }
}

// Returns the cavity that helps most, if any does. A tie goes to the lowest.
pub fn Choices.best(self) -> Notch? {
  at = try @reliefs.find_max_by(relief => relief)
  if @reliefs[at] > Relief {} { @cavities[at] } else { none }
}
