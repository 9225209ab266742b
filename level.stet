// Estimates how strong a product is, by the intercept-point model.

import ./mixing { Part }
import ./site_file { Receiver }

// A level in dBm. It's rounded to a hundredth, so that products that are equally strong tie.
pub type Level = Decimal(2)

// Returns the level of a signal at the receiver's input that would be as strong as the product.
// `input_dbm` is the level there of each carrier that a part may refer to.
pub fn estimate_level(receiver: Receiver, input_dbm: [F64], parts: [Part]) -> Level {
  var order = 0, carriers_dbm = 0.0
  for part in parts {
    order += part.coefficient.abs()
    carriers_dbm += F64(part.coefficient.abs()) * input_dbm[part.carrier]
  }

  // An intercept is measured with two tones, as 2A - B or 3A - 2B. Those arise in 3 and 10 ways.
  (intercept_dbm, two_tone_ways) = if order == 3 {
    (receiver.iip3_dbm, 3.0)
  } else {
    (receiver.iip5_dbm else receiver.iip3_dbm, 10.0)
  }

  gain_db = 20.0 * (ways_to_arise(order, parts) / two_tone_ways).log10()
  Level.from_float(carriers_dbm - F64(order - 1) * intercept_dbm + gain_db, :half_even)
    else panic("powers, losses and intercepts have limits")
}

const factorials: [F64; 6] = [1.0, 1.0, 2.0, 6.0, 24.0, 120.0]

// Returns how many times the product appears when the sum of the carriers is raised to `order`.
fn ways_to_arise(order: Int, parts: [Part]) -> F64 {
  var ways = factorials[order]
  for part in parts { ways /= factorials[part.coefficient.abs()] }
  ways
}
