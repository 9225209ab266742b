// Estimates how strong a product is, by the intercept-point model, and says where that model ends.

import ./level_rules { Arrival }
import ./mixing { Hertz, Part }
import ./site_file { Depth, Notch, Receiver }

// A level in dBm. It's rounded to a hundredth, so that products that are equally strong tie.
pub type Level = Decimal(2)

// Finer than any measurement, and coarser than the error in a difference of two floats.
pub type FineLevel = Decimal(9)

// Returns the level of a signal at the receiver's input that would be as strong as the product.
// `input_dbm` is the level there of each carrier that a part may refer to.
pub fn estimate_level(receiver: Receiver, input_dbm: [F64], parts: [Part]) -> Level {
  spec arrivals = arrivals_of(parts, input_dbm)
  claim if mixing.order_of(parts) is 3 | 5 { level_rules.level_of(arrivals, receiver) == result }

  var order = 0, carriers_dbm = 0.0
  for at, part in parts {
    invariant order == mixing.order_of(parts[..at])
    invariant identical(carriers_dbm, level_rules.total_dbm(arrivals[..at]))

    order += part.coefficient.abs()
    carriers_dbm += F64(part.coefficient.abs()) * input_dbm[part.carrier]
  }

  // An intercept is measured with two tones, as 2A - B or 3A - 2B. Those arise in 3 and 10 ways.
  (intercept_dbm, two_tone_ways) = if order == 3 {
    (receiver.iip3_dbm, 3.0)
  } else {
    (receiver.iip5_dbm else receiver.iip3_dbm, 10.0)
  }

  gain_db = 20.0 * (ways_to_arise(order, parts) / two_tone_ways).log10()
  Level.from_float(carriers_dbm - F64(order - 1) * intercept_dbm + gain_db, :half_even)
    else panic("powers, losses and intercepts have limits")
}

// Returns what's left of a carrier's level after the notches. Depths are added as whole numbers,
// since a sum of floats would depend on the order in which a file lists them.
pub fn after_notches(dbm: F64, frequency: Hertz, notches: [Notch]) -> F64 {
  claim never panics
  claim identical(result, level_rules.after_notches(dbm, frequency, notches))

  var total: i128 = 0
  for notch in notches {
    if notch.covers(frequency) { total += billionths(notch.depth_db) }
  }

  dbm - F64(total) / 1e9
}

fn billionths(depth_db: Depth) -> Int {
  (depth_db * 1e9).round().to_int() else panic("a depth has limits")
}

// Returns the level from which a carrier overloads the receiver.
pub fn overload_point(receiver: Receiver) -> Level {
  claim level_rules.overload_point(receiver) == result

  iip5_dbm = receiver.iip5_dbm else receiver.iip3_dbm
  lower_dbm = if iip5_dbm < receiver.iip3_dbm { iip5_dbm } else { receiver.iip3_dbm }
  round_level(lower_dbm - 10.0)
}

// As floats, 30.005 - 30 is just under 0.005 and 10.005 - 10 is just over. Rounding finely first
// makes them equal, so that a carrier that's exactly at the overload point isn't missed.
pub fn round_level(dbm: F64) -> Level {
  claim level_rules.to_hundredths(dbm) == result

  fine =
    FineLevel.from_float(dbm, :half_even) else panic("powers, losses and intercepts have limits")
  Level.from_decimal(fine, :half_even) else panic("fewer places always fit")
}

pub spec fn arrivals_of(parts: [Part], input_dbm: [F64]) -> [Arrival] {
  parts.map(part => Arrival {
    coefficient: part.coefficient,
    dbm: input_dbm.get(part.carrier) else 0.0,
  })
}

const factorials: [F64; 6] = [1.0, 1.0, 2.0, 6.0, 24.0, 120.0]

// Returns how many times the product appears when the sum of the carriers is raised to `order`.
fn ways_to_arise(order: Int, parts: [Part]) -> F64 {
  claim identical(result, level_rules.ways(parts.map(part => part.coefficient), factorials[order]))

  var ways = factorials[order]
  for part in parts { ways /= factorials[part.coefficient.abs()] }

  ways
}
