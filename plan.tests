import random
import ./products { flag }
import ./samples { notch, on_mast, on_roof, site_of }

// The pair's products are at -80.00 and -140.00 dBm.
fn harmful_above(floor_dbm: site_file.Dbm) -> Int {
  receiver = Receiver { ..on_roof("fire", 985, 10), floor_dbm }
  site = site_of([on_mast("a", 1000), on_mast("b", 1010)], [receiver])
  survey(site, site.transmitter_names(), receiver).harmful
}

test harmful_above {
  1000.0         => 0
  -80.0          => 0
  -80.004        => 0
  -80.005        => 0
  -80.0050000001 => 0
  -80.006        => 1
  -140.0         => 1
  -140.01        => 2
  -1000.0        => 2
}

test "a receiver's counts are those of the report, which its floor doesn't change" {
  var rng = random.new(each(0..60))
  transmitters = List.filled_by(5, at => {
    on_mast("t{at}", 1000 + rng.below(30), F64(30 + rng.below(40)))
  })

  plain = Receiver {
    ..on_roof("fire", 985, 10, 900, 1025),
    notches: [notch(1000 + rng.below(30), 9)],
  }

  keyed = Set.of(transmitters[1..].map(each => Text(each.name)))
  report = flag(site_of(transmitters, [plain]), keyed)
  for floor in report.products.map(product => product.level_dbm) + [-1000.00] {
    receiver = Receiver { ..plain, floor_dbm: F64(floor) }
    site = site_of(transmitters, [receiver])
    expect flag(site, keyed) == report
    expect survey(site, keyed, receiver) == Counts {
      overloads: report.overloads.size,
      harmful: report.products.count(product => product.level_dbm > floor),
    }
  }
}
