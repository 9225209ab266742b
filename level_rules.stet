// The formulas for a level and an overload point, as README.md gives them. They call none of the
// code that they judge.

import ./level { FineLevel, Level }
import ./mixing { Coefficient, Hertz }
import ./site_file { Loss, Notch, Receiver, Transmitter }

// A carrier of a product, and how strong it is at the receiver's input.
pub spec data Arrival { coefficient: Coefficient, dbm: F64 }

pub spec fn level_of(arrivals: [Arrival], receiver: Receiver) -> Level? {
  coefficients = arrivals.map(arrival => arrival.coefficient)
  dbm = if coefficients.sum(coefficient => coefficient.abs()) == 3 {
    total_dbm(arrivals) - 2.0 * receiver.iip3_dbm + 20.0 * (ways(coefficients, 6.0) / 3.0).log10()
  } else {
    iip5_dbm = receiver.iip5_dbm else receiver.iip3_dbm
    total_dbm(arrivals) - 4.0 * iip5_dbm + 20.0 * (ways(coefficients, 120.0) / 10.0).log10()
  }

  Level.from_float(dbm, :half_even)
}

// Each carrier counts as many times as its coefficient's size.
pub spec fn total_dbm(arrivals: [Arrival]) -> F64 {
  last = arrivals.last() else return 0.0
  total_dbm(arrivals[..arrivals.size - 1]) + F64(last.coefficient.abs()) * last.dbm
}

// Of the `orderings` of a product's factors, those that only swap a carrier with itself are one.
pub spec fn ways(coefficients: [Coefficient], orderings: F64) -> F64 {
  last = coefficients.last() else return orderings
  ways(coefficients[..coefficients.size - 1], orderings) / match last.abs() {
    2 => 2.0
    3 => 6.0
    4 => 24.0
    5 => 120.0
    else => 1.0
  }
}

// The frequency is within half the notch's width of its center.
pub spec fn is_covered(frequency: Int, notch: Notch) -> Bool {
  2 * (frequency - notch.frequency_hz).abs() <= notch.width_hz
}

// What the notches that cover a frequency take from it, in billionths of a dB.
pub spec fn depth_at(frequency: Hertz, notches: [Notch]) -> Int {
  notches.sum(notch => {
    if is_covered(frequency, notch) { (notch.depth_db * 1e9).round().to_int() else 0 } else { 0 }
  })
}

// The total fits for any list that code can hold, so the 0 is never used.
pub spec fn after_notches(dbm: F64, frequency: Hertz, notches: [Notch]) -> F64 {
  opaque

  dbm - F64(i128.of(depth_at(frequency, notches)) else 0) / 1e9
}

// A carrier arrives at its own power, less the isolation between its antenna and the receiver's,
// and less the depth of each of that receiver's notches that covers it.
pub spec fn arriving_dbm(transmitter: Transmitter, loss: Loss, receiver: Receiver) -> F64 {
  after_notches(transmitter.power_dbm - loss, transmitter.frequency_hz, receiver.notches)
}

pub proof fn notch_order_is_ignored(frequency: Hertz, a: [Notch], b: [Notch]) {
  require is_permutation(a, b)

  claim every dbm: F64 {
    identical(after_notches(dbm, frequency, a), after_notches(dbm, frequency, b))
  }
}

// A product's level is above the floor, which is rounded as an overload point is.
pub spec fn is_harmful(level_dbm: Level, receiver: Receiver) -> Bool {
  to_hundredths(receiver.floor_dbm) is some(floor) and level_dbm > floor
}

// It's 10 dB below the lower of the two intercepts.
pub spec fn overload_point(receiver: Receiver) -> Level? {
  lower_dbm = if receiver.iip5_dbm is some(iip5_dbm) and iip5_dbm < receiver.iip3_dbm {
    iip5_dbm
  } else {
    receiver.iip3_dbm
  }

  to_hundredths(lower_dbm - 10.0)
}

// Rounds to nine places, and then to two. A half goes to the even one.
pub spec fn to_hundredths(dbm: F64) -> Level? {
  fine = FineLevel.from_float(dbm, :half_even) else return none
  Level.from_decimal(fine, :half_even)
}
