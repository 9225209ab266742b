// What the slow models share. Their levels are in whole thousandths of a dB, so that they have no
// float's error.

import ./level { Level }
import ./site { Site }
import ./warnings { Overload }

pub fn thousandths(db: F64) -> Int { (db * 1000.0).round().to_int() else panic("it's in range") }

pub fn rounded(units: Int) -> Level {
  Level.from_ratio(units, 1000, :half_even) else panic("it fits")
}

// The rule for overloads, with no cleverness.
pub fn plain_overloads(site: Site, keyed: Set<Text>) -> List<Overload> {
  var found = List<(Level, Text, Text)>()
  for receiver in site.receivers {
    intercepts = [receiver.iip3_dbm, receiver.iip5_dbm else receiver.iip3_dbm].map(thousandths)
    point = rounded(min(intercepts[0], intercepts[1]) - 10_000)
    for carrier in site.transmitters {
      if not keyed.has(carrier.name) { continue }
      if carrier.frequency_hz < receiver.preselector.low_hz { continue }
      if carrier.frequency_hz > receiver.preselector.high_hz { continue }
      loss = site.isolation(carrier, receiver) else panic("it's in the passband")
      level = rounded(thousandths(carrier.power_dbm) - thousandths(loss))
      if level >= point { found.push((-level, receiver.name, carrier.name)) }
    }
  }

  found.sorted().map(((negated, receiver, transmitter)) => {
    Overload { receiver, transmitter, level_dbm: -negated }
  })
}
