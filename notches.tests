// What a receiver's notches do to its report.

import random
import ./draws { near }
import ./hilltop { overloads, report_on, sample }
import ./report { Report, flag }
import ./samples { notch, on_mast, on_roof, site_of }
import ./site_file { Notch }

// Returns the levels of sheriff + roads - taxi, 2 sheriff - roads and 3 roads - 2 taxi.
fn levels_on(receiver: Str, report: Report) -> Text {
  own = report.products.filter(product => product.receiver == receiver)
  own.sorted_by(each => (each.order, -each.terms.size)).map(each => "{each.level_dbm}").join(" ")
}

fn levels_with(notches: [Notch]) -> Text {
  var file = sample()
  file.receivers.push(site_file.Receiver { ..file.receivers[0], name: "ambulance" })
  file.receivers[0].notches = notches
  report = report_on(file)
  expect levels_on("ambulance", report) == "-72.98 -68.00 -146.00"
  levels_on("fire", report)
}

test levels_with {
  [notch(155_010_000)]                                     => "-97.98 -118.00 -146.00"
  [notch(155_110_000)]                                     => "-97.98 -118.00 -146.00"
  [notch(154_910_000)]                                     => "-97.98 -118.00 -146.00"
  [notch(155_110_000, 199_999)]                            => "-72.98 -68.00 -146.00"
  [notch(154_910_000, 199_999)]                            => "-72.98 -68.00 -146.00"
  [notch(155_010_000), notch(155_110_000, depth_db: 10.0)] => "-107.98 -138.00 -146.00"
  [notch(157_200_000)]                                     => "-72.98 -68.00 -146.00"
}

fn overloads_with_sheriff_notched(depth_db: site_file.Depth) -> List<Text> {
  var file = sample()
  for edit coupling in file.couplings { coupling.isolation_db = 30.0 }
  file.receivers[0].notches = [notch(155_010_000, depth_db: depth_db)]
  overloads(report_on(file))
}

test overloads_with_sheriff_notched {
  20.0  => ["fire by roads at 17.00", "fire by taxi at 14.00", "fire by sheriff at 0.00"]
  20.01 => ["fire by roads at 17.00", "fire by taxi at 14.00"]
}

fn draw_notch(edit rng: random.Rng) -> site_file.Notch {
  notch(1000 + rng.below(30), 1 + rng.below(12), near(2 + rng.below(20), edit rng))
}

test "a notch weakens just the products of the carriers that it covers, on just its receiver" {
  var rng = random.new(each(0..100))
  transmitters = List.filled_by(5, at => {
    on_mast("t{at}", 1000 + rng.below(30), near(50 + rng.below(30), edit rng))
  })

  var receivers = List.filled_by(2, at => on_roof("r{at}", 985, 10, 900, 1020 + rng.below(10)))
  keyed = Set.of(transmitters.map(each => Text(each.name)))
  for _ in 0..6 {
    before = flag(site_of(transmitters, receivers), keyed)
    (at, added) = (rng.below(2), draw_notch(edit rng))
    receivers[at].notches.insert(rng.below(receivers[at].notches.size + 1), added)
    after = flag(site_of(transmitters, receivers), keyed)
    covered = Set.of(transmitters.filter_map(each => {
      is_near = 2 * (each.frequency_hz - added.frequency_hz).abs() <= added.width_hz
      if is_near { (Text(receivers[at].name), Text(each.name)) } else { none }
    }))

    expect after.products.size == before.products.size
    levels = Map.of(after.products, each => ((each.receiver, each.terms), each.level_dbm))
    for was in before.products {
      times = was.terms.sum(term => {
        Int(covered.has((was.receiver, term.transmitter))) * term.coefficient.abs()
      })

      drop = was.level_dbm - (levels.get((was.receiver, was.terms)) else panic("it's still listed"))
      if times == 0 { expect drop == 0.00 }
      expect (F64(drop) - F64(times) * added.depth_db).abs() < 0.011  // Both levels are rounded.
    }

    expect after.overloads.filter(each => not covered.has((each.receiver, each.transmitter)))
      == before.overloads.filter(each => not covered.has((each.receiver, each.transmitter)))
    for now in after.overloads {
      expect before.overloads.any(was => {
        (was.receiver, was.transmitter) == (now.receiver, now.transmitter)
          and was.level_dbm >= now.level_dbm
      })
    }
  }
}
