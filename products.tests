import random
import ./samples { coupling, notch, on_mast, on_roof, site_of }
import ./site_file { SiteFile }

fn flag_all(transmitters: [Transmitter], receivers: [Receiver]) -> List<Product> {
  flag(site_of(transmitters, receivers), Set.of(transmitters.map(each => Text(each.name)))).products
}

// Returns a line such as "fire 990: 2a -1b", whose terms are in order of name.
fn line(receiver: Str, frequency: Int, terms: [(Text, Int)]) -> Text {
  "{receiver} {frequency}: " + terms.sorted().map(((name, times)) => "{times}{name}").join(" ")
}

fn lines(products: [Product]) -> List<Text> {
  products.map(product => {
    terms = product.terms.map(term => (term.transmitter, Int(term.coefficient)))
    line(product.receiver, product.frequency_hz, terms)
  })
}

// Two carriers whose products are at 980, 990, 1020 and 1030 Hz.
fn from_pair(receiver: Receiver) -> List<Text> {
  lines(flag_all([on_mast("a", 1000), on_mast("b", 1010)], [receiver]))
}

test "a product names its receiver, its carriers and its level" {
  products = flag_all([on_mast("b", 1010, 43.0), on_mast("a", 1000)], [on_roof("fire", 990)])
  terms: List<Term> = [
    Term { transmitter: "a", frequency_hz: 1000, coefficient: 2 },
    Term { transmitter: "b", frequency_hz: 1010, coefficient: -1 },
  ]

  expect products
    == [Product { receiver: "fire", order: 3, frequency_hz: 990, level_dbm: -77.00, terms }]
}

test "one carrier outside the preselector stops the product, and one on its edge doesn't" {
  expect from_pair(on_roof("fire", 990, low_hz: 1000, high_hz: 1010)) == ["fire 990: 2a -1b"]
  expect from_pair(on_roof("fire", 990, low_hz: 1001, high_hz: 1010)).is_empty()
  expect from_pair(on_roof("fire", 990, low_hz: 980, high_hz: 1009)).is_empty()
}

test "a channel includes its edges, and an odd bandwidth doesn't round outward" {
  expect from_pair(on_roof("fire", 985, 10)) == ["fire 990: 2a -1b", "fire 980: 3a -2b"]
  expect from_pair(on_roof("fire", 985, 9)).is_empty()
  expect from_pair(on_roof("fire", 990, 1)) == ["fire 990: 2a -1b"]
}

test "A + B - C is counted once, and not again as B + A - C" {
  carriers = [on_mast("a", 1000), on_mast("b", 1013), on_mast("c", 1074)]
  expect lines(flag_all(carriers, [on_roof("fire", 939)])) == ["fire 939: 1a 1b -1c"]
}

test "two transmitters on one frequency are different carriers" {
  carriers = [on_mast("a", 1000), on_mast("b", 1000, 30.0), on_mast("c", 1010)]
  third = flag_all(carriers, [on_roof("fire", 990)]).filter(product => product.order == 3)
  expect lines(third) == ["fire 990: 2a -1c", "fire 990: 1a 1b -1c", "fire 990: 2b -1c"]
}

test "a transmitter that isn't keyed makes nothing" {
  site = site_of([on_mast("a", 1000), on_mast("b", 1010)], [on_roof("fire", 990)])
  expect flag(site, Set.of([Text(each("a", "b"))])).products.is_empty()
}

test "each receiver's own coupling sets its levels, and all are ranked together" {
  site = Site.of([
    SiteFile {
      transmitters: [on_mast("a", 1000), on_mast("b", 1010)],
      receivers: [on_roof("fire", 990), Receiver { ..on_roof("police", 1020), antenna: "pole" }],
      couplings: [coupling("mast", "roof", 60.0), coupling("mast", "pole", 50.0)],
    },
  ])

  products = flag(site, Set.of([Text("a"), Text("b")])).products
  expect products.map(product => "{product.receiver} {product.level_dbm}")
    == ["police -50.00", "fire -80.00"]
}

test "a level comes from the product's own carriers, each by its own antenna" {
  site = Site.of([
    SiteFile {
      transmitters: [
        on_mast("stopped", 800, 55.0),
        on_mast("idle", 950, 50.0),
        on_mast("a", 1000, 41.0),
        Transmitter { ..on_mast("b", 1010, 47.0), antenna: "pole" },
      ],
      receivers: [on_roof("fire", 985, 10)],
      couplings: [coupling("mast", "roof", 60.0), coupling("roof", "pole", 72.5)],
    },
  ])

  // They arrive at -19 and -25.5 dBm.
  products = flag(site, Set.of([Text("stopped"), Text("a"), Text("b")])).products
  expect lines(products) == ["fire 990: 2a -1b", "fire 980: 3a -2b"]
  expect products.map(product => "{product.level_dbm}") == ["-83.50", "-148.00"]
}

test "ties go by the receiver's name, and then third order before fifth, whatever the limit" {
  // Both carriers arrive at the intercept, where 2A - B and 3A - 2B are equally strong.
  site = site_of(
    [on_mast("a", 1000, 70.0), on_mast("b", 1010, 70.0)],
    [on_roof("police", 1025, 10), on_roof("fire", 985, 10)],
  )

  limit = each(0..=5)
  report = flag(site, Set.of([Text("a"), Text("b")]), limit)
  expect report.products.all(product => product.level_dbm == 10.00)
  expect report.left_out == max(4 - limit, 0)
  all: List<Text> = [
    "fire 990: 2a -1b",
    "fire 980: 3a -2b",
    "police 1020: -1a 2b",
    "police 1030: -2a 3b",
  ]
  expect lines(report.products) == all.first_items(limit)
}

// The spec's rules, with no cleverness: it multiplies out every choice of three or five signed
// carriers, and keeps those in which no carrier cancels itself.
fn plain_lines(keyed: [Transmitter], receiver: Receiver) -> Set<Text> {
  var found = Set<Text>()
  for order in [3, 5] {
    for choice in 0..(2 * keyed.size).pow(order) {
      var times = [0; 4], digits = choice, sum = 0
      for _ in 0..order {
        (at, sign) = (digits / 2 % keyed.size, if digits % 2 == 0 { 1 } else { -1 })
        times[at] += sign
        sum += sign * keyed[at].frequency_hz
        digits /= 2 * keyed.size
      }

      if 2 * (sum.abs() - receiver.channel_hz).abs() > receiver.bandwidth_hz { continue }
      if times.sum(n => n.abs()) != order { continue }
      var terms = List<(Text, Int)>(), is_stopped = false
      for at, carrier in keyed {
        if times[at] == 0 { continue }
        terms.push((carrier.name, times[at] * sum.sign()))
        if carrier.frequency_hz < receiver.preselector.low_hz { is_stopped = true }
        if carrier.frequency_hz > receiver.preselector.high_hz { is_stopped = true }
      }

      if not is_stopped { found.add(line(receiver.name, sum.abs(), terms)) }
    }
  }

  found
}

test "random sites agree with the plain rules, in whatever order they're listed" {
  var rng = random.new(each(0..60))
  offset = rng.below(2) * 1000  // With an offset the band is narrow, and without one it's wide.
  var transmitters = List.filled_by(5, at => {
    on_mast("t{at}", offset + 1 + rng.below(30), F64(30 + rng.below(3)))
  })

  var receivers = List.filled_by(2, at => {
    (channel, bandwidth) = (offset + 4 + rng.below(30), 1 + rng.below(6))
    on_roof("r{at}", channel, bandwidth, offset + 1 + rng.below(10), offset + 20 + rng.below(10))
  })

  keyed = copy transmitters[..4]
  names = Set.of(keyed.map(each => Text(each.name)))
  whole = flag(site_of(transmitters, receivers), names)
  products = whole.products
  expect whole.overloads.is_empty() and whole.left_out == 0
  expect lines(products).sorted()
    == receivers.flat_map(each => plain_lines(keyed, each).keys()).sorted()
  expect products.map(product => -product.level_dbm).is_sorted()

  limit = rng.below(products.size + 2)
  expect flag(site_of(transmitters, receivers), names, limit) == Report {
    ..whole,
    products: products.first_items(limit),
    left_out: max(products.size - limit, 0),
  }

  rng.shuffle(edit transmitters)
  rng.shuffle(edit receivers)
  expect flag(site_of(transmitters, receivers), names) == whole
}

// No proof says that a call doesn't overflow, or that its levels fit.
test "a site at the edges of every range is flagged by the same rules" {
  top: Hertz = 3_000_000_000_000
  (channel, bandwidth): (Hertz, Hertz) = each((1, 1), (top, 1), (top, top), (top / 2 + 1, top))
  (power, loss, intercept) = each((1000.0, 0.0, -1000.0), (-1000.0, 1000.0, 1000.0))
  transmitters = [on_mast("a", 1, power), on_mast("b", top - 1, power), on_mast("c", top, power)]
  receiver = Receiver { ..on_roof("fire", channel, bandwidth, 1, top), iip3_dbm: intercept }
  site = Site.of([
    SiteFile { transmitters, receivers: [receiver], couplings: [coupling("mast", "roof", loss)] },
  ])

  Report { overloads, products, .. } = flag(site, site.transmitter_names())
  expect overloads == plain_overloads(site, site.transmitter_names())
  expect lines(products).sorted() == plain_lines(transmitters, receiver).keys().sorted()
  expect products.any(product => product.order == 5)
}

// The rule for overloads, in whole thousandths of a dB, so that it shares no float's error.
fn plain_overloads(site: Site, keyed: Set<Text>) -> List<Overload> {
  var found = List<(Level, Text, Text)>()
  for receiver in site.receivers {
    intercepts = [receiver.iip3_dbm, receiver.iip5_dbm else receiver.iip3_dbm].map(thousandths)
    point = rounded(min(intercepts[0], intercepts[1]) - 10_000)
    for carrier in site.transmitters {
      if not keyed.has(carrier.name) { continue }
      if carrier.frequency_hz < receiver.preselector.low_hz { continue }
      if carrier.frequency_hz > receiver.preselector.high_hz { continue }
      loss = site.isolation(carrier, receiver) else panic("it's in the passband")
      level = rounded(thousandths(carrier.power_dbm) - thousandths(loss))
      if level >= point { found.push((-level, receiver.name, carrier.name)) }
    }
  }

  found.sorted().map(((negated, receiver, transmitter)) => {
    Overload { receiver, transmitter, level_dbm: -negated }
  })
}

fn thousandths(db: F64) -> Int { (db * 1000.0).round().to_int() else panic("it's in range") }

fn rounded(units: Int) -> Level {
  Level.from_ratio(units, 1000, :half_even) else panic("it fits")
}

// Returns `db`, or up to three steps of 0.005 to either side, as a file would give it.
fn near(db: Int, edit rng: random.Rng) -> F64 { F64(1000 * db + 5 * (rng.below(7) - 3)) / 1000.0 }

test "overloads agree with the plain rule, at and around the overload point, whatever the limit" {
  var rng = random.new(each(0..200))
  var file = SiteFile {}, keyed = Set<Text>()
  (point, loss) = (rng.below(41) - 20, 20 + rng.below(60))
  for at in 0..5 {
    frequency = [899, 900, 990, 1000, 1100, 1101][rng.below(6)]
    transmitter = on_mast("t{at}", frequency, near(point + loss, edit rng))
    file.transmitters.push(Transmitter { ..transmitter, antenna: "m{rng.below(2)}" })
    if rng.below(4) > 0 { keyed.add(transmitter.name) }
  }

  for at in 0..3 {
    (lower, higher) = (near(point + 10, edit rng), near(point + 15, edit rng))
    receiver = Receiver { ..on_roof("r{at}", 980 + at * 10), antenna: "r{at}", iip3_dbm: lower }
    file.receivers.push(match rng.below(3) {
      0 => receiver
      1 => Receiver { ..receiver, iip5_dbm: higher }
      else => Receiver { ..receiver, iip3_dbm: higher, iip5_dbm: lower }
    })

    for mast in ["m0", "m1"] {
      file.couplings.push(coupling(mast, "r{at}", near(loss, edit rng)))
    }
  }

  site = Site.of([file])
  limits: List<Size?> = [none, 0, 1]
  for limit in limits {
    expect flag(site, keyed, limit).overloads == plain_overloads(site, keyed)
  }
}

// The channel is so wide that products of every shape land, up to those of five different carriers.
test "where no overload is listed, a product is weaker than the strongest of its own carriers" {
  intercepts: List<(F64, F64?)> = [(10.0, none), (-8.0, 25.0), (25.0, -8.0), (-900.0, 900.0)]
  (iip3_dbm, iip5_dbm) = intercepts[each(0..4)]
  strongest = min(iip3_dbm, iip5_dbm else iip3_dbm) - each(40.0, 10.006, 10.0, 5.0, 0.0, -20.0)
  step = each(0.0, 7.0)
  transmitters = List.filled_by(5, at => {
    on_mast("t{at}", 1000 + at * at, strongest - step * F64(at) + 60.0)
  })

  site = site_of(transmitters, [Receiver { ..on_roof("fire", 3000, 5000), iip3_dbm, iip5_dbm }])
  report = flag(site, site.transmitter_names())
  expect report.products.any(product => product.terms.size == 5)
  for product in report.products {
    expect not report.overloads.is_empty() or transmitters.any(carrier => {
      product.terms.any(term => term.transmitter == carrier.name)
        and F64(product.level_dbm) < carrier.power_dbm - 60.0
    })
  }
}

fn draw_notch(edit rng: random.Rng) -> site_file.Notch {
  notch(1000 + rng.below(30), 1 + rng.below(12), near(2 + rng.below(20), edit rng))
}

test "a notch weakens just the products of the carriers that it covers, on just its receiver" {
  var rng = random.new(each(0..100))
  transmitters = List.filled_by(5, at => {
    on_mast("t{at}", 1000 + rng.below(30), near(50 + rng.below(30), edit rng))
  })

  var receivers = List.filled_by(2, at => on_roof("r{at}", 985, 10, 900, 1020 + rng.below(10)))
  keyed = Set.of(transmitters.map(each => Text(each.name)))
  for _ in 0..6 {
    before = flag(site_of(transmitters, receivers), keyed)
    (at, added) = (rng.below(2), draw_notch(edit rng))
    receivers[at].notches.insert(rng.below(receivers[at].notches.size + 1), added)
    after = flag(site_of(transmitters, receivers), keyed)
    covered = Set.of(transmitters.filter_map(each => {
      is_near = 2 * (each.frequency_hz - added.frequency_hz).abs() <= added.width_hz
      if is_near { (Text(receivers[at].name), Text(each.name)) } else { none }
    }))

    expect after.products.size == before.products.size
    levels = Map.of(after.products, each => ((each.receiver, each.terms), each.level_dbm))
    for was in before.products {
      times = was.terms.sum(term => {
        Int(covered.has((was.receiver, term.transmitter))) * term.coefficient.abs()
      })

      drop = was.level_dbm - (levels.get((was.receiver, was.terms)) else panic("it's still listed"))
      if times == 0 { expect drop == 0.00 }
      expect (F64(drop) - F64(times) * added.depth_db).abs() < 0.011  // Both levels are rounded.
    }

    expect after.overloads.filter(each => not covered.has((each.receiver, each.transmitter)))
      == before.overloads.filter(each => not covered.has((each.receiver, each.transmitter)))
    for now in after.overloads {
      expect before.overloads.any(was => {
        (was.receiver, was.transmitter) == (now.receiver, now.transmitter)
          and was.level_dbm >= now.level_dbm
      })
    }
  }
}
