import math { tau }
import ./mixing { Coefficient }
import ./samples { notch, on_roof }

fn level_of(receiver: Receiver, input_dbm: [F64], coefficients: [Coefficient]) -> Level {
  var parts = List<Part>()
  for carrier, coefficient in coefficients { parts.push(Part { carrier, coefficient }) }
  estimate_level(receiver, input_dbm, parts)
}

// Returns the level when every carrier arrives at -20 dBm, which is 30 dB below the intercept.
fn equal_carriers(coefficients: [Coefficient]) -> Level {
  level_of(on_roof("fire", 980), [-20.0; 5], coefficients)
}

test equal_carriers {
  [2, -1]           => -80.00
  [1, 1, -1]        => -73.98
  [3]               => -89.54
  [3, -2]           => -140.00
  [2, 1, -2]        => -130.46
  [1, 1, 1, -1, -1] => -118.42
  [5]               => -160.00
}

test "a carrier counts as often as its coefficient says" {
  expect level_of(on_roof("fire", 980), [-21.0, -20.0], [2, -1]) == -82.00
  expect level_of(on_roof("fire", 980), [-20.0, -21.0], [2, -1]) == -81.00
}

test "the fifth-order intercept is the third-order one unless it's given" {
  receiver = Receiver { ..on_roof("fire", 980), iip3_dbm: 20.0 }
  expect level_of(receiver, [-20.0; 2], [3, -2]) == -180.00
  both = Receiver { ..receiver, iip5_dbm: 0.0 }
  expect level_of(both, [-20.0; 2], [2, -1]) == -100.00
  expect level_of(both, [-20.0; 2], [3, -2]) == -100.00
}

test "the extremes that a file allows have a level" {
  receiver = Receiver { ..on_roof("fire", 980), iip3_dbm: 1000.0 }
  expect level_of(receiver, [-2000.0; 2], [3, -2]) == -14_000.00
}

// This passes tones through x^3 or x^5, and measures what comes out at the product's frequency.
fn measured_amplitude(coefficients: [Coefficient]) -> F64 {
  tones = [1, 11, 121, 1331]  // These are so far apart that no two products share a frequency.
  var frequency = 0, total = 0.0
  for at, coefficient in coefficients { frequency += coefficient * tones[at] }
  for sample in 0..16_384 {
    phase = tau * F64(sample) / 16_384.0
    var input = 0.0
    for tone in tones[..coefficients.size] { input += (F64(tone) * phase).cos() }
    total += input.powi(coefficients.sum(c => c.abs())) * (F64(frequency) * phase).cos()
  }

  total
}

test "products of one order compare as they do in a simulated front end" {
  (product, two_tone): (List<Coefficient>, List<Coefficient>) =
    each(([1, 1, -1], [2, -1]), ([2, 1, -2], [3, -2]), ([2, 1, -1, -1], [3, -2]))

  measured = 20.0 * (measured_amplitude(product) / measured_amplitude(two_tone)).log10()
  expect (F64(equal_carriers(product) - equal_carriers(two_tone)) - measured).abs() < 0.01
}

// As floats, 1.1 + 2.2 + 3.3 isn't 3.3 + 2.2 + 1.1.
test "the order of notches changes no bit of a level" {
  notches = [1.1, 2.2, 3.3, 1.7].map(depth_db => notch(1000, 10, depth_db))
  for size in 0..=4 {
    expect after_notches(0.0, 1000, notches[..size])
      == after_notches(0.0, 1000, notches[..size].reversed())
  }

  expect after_notches(0.0, 1000, notches) == -8.3
}
