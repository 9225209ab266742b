import random
import ./models { plain_overloads }
import ./report { Report, flag }
import ./samples { coupling, on_mast, on_roof, site_of }
import ./site_file { SiteFile }

fn flag_all(transmitters: [Transmitter], receivers: [Receiver]) -> List<Product> {
  flag(site_of(transmitters, receivers), Set.of(transmitters.map(each => Text(each.name)))).products
}

// Returns a line such as "fire 990: 2a -1b", whose terms are in order of name.
fn line(receiver: Str, frequency: Int, terms: [(Text, Int)]) -> Text {
  "{receiver} {frequency}: " + terms.sorted().map(((name, times)) => "{times}{name}").join(" ")
}

fn lines(products: [Product]) -> List<Text> {
  products.map(product => {
    terms = product.terms.map(term => (term.transmitter, Int(term.coefficient)))
    line(product.receiver, product.frequency_hz, terms)
  })
}

// Two carriers whose products are at 980, 990, 1020 and 1030 Hz.
fn from_pair(receiver: Receiver) -> List<Text> {
  lines(flag_all([on_mast("a", 1000), on_mast("b", 1010)], [receiver]))
}

test "a product names its receiver, its carriers and its level" {
  products = flag_all([on_mast("b", 1010, 43.0), on_mast("a", 1000)], [on_roof("fire", 990)])
  terms: List<Term> = [
    Term { transmitter: "a", frequency_hz: 1000, coefficient: 2 },
    Term { transmitter: "b", frequency_hz: 1010, coefficient: -1 },
  ]

  expect products
    == [Product { receiver: "fire", order: 3, frequency_hz: 990, level_dbm: -77.00, terms }]
}

test "one carrier outside the preselector stops the product, and one on its edge doesn't" {
  expect from_pair(on_roof("fire", 990, low_hz: 1000, high_hz: 1010)) == ["fire 990: 2a -1b"]
  expect from_pair(on_roof("fire", 990, low_hz: 1001, high_hz: 1010)).is_empty()
  expect from_pair(on_roof("fire", 990, low_hz: 980, high_hz: 1009)).is_empty()
}

test "a channel includes its edges, and an odd bandwidth doesn't round outward" {
  expect from_pair(on_roof("fire", 985, 10)) == ["fire 990: 2a -1b", "fire 980: 3a -2b"]
  expect from_pair(on_roof("fire", 985, 9)).is_empty()
  expect from_pair(on_roof("fire", 990, 1)) == ["fire 990: 2a -1b"]
}

test "A + B - C is counted once, and not again as B + A - C" {
  carriers = [on_mast("a", 1000), on_mast("b", 1013), on_mast("c", 1074)]
  expect lines(flag_all(carriers, [on_roof("fire", 939)])) == ["fire 939: 1a 1b -1c"]
}

test "two transmitters on one frequency are different carriers" {
  carriers = [on_mast("a", 1000), on_mast("b", 1000, 30.0), on_mast("c", 1010)]
  third = flag_all(carriers, [on_roof("fire", 990)]).filter(product => product.order == 3)
  expect lines(third) == ["fire 990: 2a -1c", "fire 990: 1a 1b -1c", "fire 990: 2b -1c"]
}

test "a transmitter that isn't keyed makes nothing" {
  site = site_of([on_mast("a", 1000), on_mast("b", 1010)], [on_roof("fire", 990)])
  expect flag(site, Set.of([Text(each("a", "b"))])).products.is_empty()
}

test "each receiver's own coupling sets its levels, and all are ranked together" {
  site = Site.of([
    SiteFile {
      transmitters: [on_mast("a", 1000), on_mast("b", 1010)],
      receivers: [on_roof("fire", 990), Receiver { ..on_roof("police", 1020), antenna: "pole" }],
      couplings: [coupling("mast", "roof", 60.0), coupling("mast", "pole", 50.0)],
    },
  ])

  products = flag(site, Set.of([Text("a"), Text("b")])).products
  expect products.map(product => "{product.receiver} {product.level_dbm}")
    == ["police -50.00", "fire -80.00"]
}

test "a level comes from the product's own carriers, each by its own antenna" {
  site = Site.of([
    SiteFile {
      transmitters: [
        on_mast("stopped", 800, 55.0),
        on_mast("idle", 950, 50.0),
        on_mast("a", 1000, 41.0),
        Transmitter { ..on_mast("b", 1010, 47.0), antenna: "pole" },
      ],
      receivers: [on_roof("fire", 985, 10)],
      couplings: [coupling("mast", "roof", 60.0), coupling("roof", "pole", 72.5)],
    },
  ])

  // They arrive at -19 and -25.5 dBm.
  products = flag(site, Set.of([Text("stopped"), Text("a"), Text("b")])).products
  expect lines(products) == ["fire 990: 2a -1b", "fire 980: 3a -2b"]
  expect products.map(product => "{product.level_dbm}") == ["-83.50", "-148.00"]
}

test "ties go by the receiver's name, and then third order before fifth, whatever the limit" {
  // Both carriers arrive at the intercept, where 2A - B and 3A - 2B are equally strong.
  site = site_of(
    [on_mast("a", 1000, 70.0), on_mast("b", 1010, 70.0)],
    [on_roof("police", 1025, 10), on_roof("fire", 985, 10)],
  )

  limit = each(0..=5)
  report = flag(site, Set.of([Text("a"), Text("b")]), limit)
  expect report.products.all(product => product.level_dbm == 10.00)
  expect report.left_out == max(4 - limit, 0)
  all: List<Text> = [
    "fire 990: 2a -1b",
    "fire 980: 3a -2b",
    "police 1020: -1a 2b",
    "police 1030: -2a 3b",
  ]
  expect lines(report.products) == all.first_items(limit)
}

// The spec's rules, with no cleverness: it multiplies out every choice of three or five signed
// carriers, and keeps those in which no carrier cancels itself.
fn plain_lines(keyed: [Transmitter], receiver: Receiver) -> Set<Text> {
  var found = Set<Text>()
  for order in [3, 5] {
    for choice in 0..(2 * keyed.size).pow(order) {
      var times = [0; 4], digits = choice, sum = 0
      for _ in 0..order {
        (at, sign) = (digits / 2 % keyed.size, if digits % 2 == 0 { 1 } else { -1 })
        times[at] += sign
        sum += sign * keyed[at].frequency_hz
        digits /= 2 * keyed.size
      }

      if 2 * (sum.abs() - receiver.channel_hz).abs() > receiver.bandwidth_hz { continue }
      if times.sum(n => n.abs()) != order { continue }
      var terms = List<(Text, Int)>(), is_stopped = false
      for at, carrier in keyed {
        if times[at] == 0 { continue }
        terms.push((carrier.name, times[at] * sum.sign()))
        if carrier.frequency_hz < receiver.preselector.low_hz { is_stopped = true }
        if carrier.frequency_hz > receiver.preselector.high_hz { is_stopped = true }
      }

      if not is_stopped { found.add(line(receiver.name, sum.abs(), terms)) }
    }
  }

  found
}

test "random sites agree with the plain rules, in whatever order they're listed" {
  var rng = random.new(each(0..60))
  offset = rng.below(2) * 1000  // With an offset the band is narrow, and without one it's wide.
  var transmitters = List.filled_by(5, at => {
    on_mast("t{at}", offset + 1 + rng.below(30), F64(30 + rng.below(3)))
  })

  var receivers = List.filled_by(2, at => {
    (channel, bandwidth) = (offset + 4 + rng.below(30), 1 + rng.below(6))
    on_roof("r{at}", channel, bandwidth, offset + 1 + rng.below(10), offset + 20 + rng.below(10))
  })

  keyed = copy transmitters[..4]
  names = Set.of(keyed.map(each => Text(each.name)))
  whole = flag(site_of(transmitters, receivers), names)
  products = whole.products
  expect whole.overloads.is_empty() and whole.left_out == 0
  expect lines(products).sorted()
    == receivers.flat_map(each => plain_lines(keyed, each).keys()).sorted()
  expect products.map(product => -product.level_dbm).is_sorted()

  limit = rng.below(products.size + 2)
  expect flag(site_of(transmitters, receivers), names, limit) == Report {
    ..whole,
    products: products.first_items(limit),
    left_out: max(products.size - limit, 0),
  }

  rng.shuffle(edit transmitters)
  rng.shuffle(edit receivers)
  expect flag(site_of(transmitters, receivers), names) == whole
}

// No proof says that a call doesn't overflow, or that its levels fit.
test "a site at the edges of every range is flagged by the same rules" {
  top: Hertz = 3_000_000_000_000
  (channel, bandwidth): (Hertz, Hertz) = each((1, 1), (top, 1), (top, top), (top / 2 + 1, top))
  (power, loss, intercept) = each((1000.0, 0.0, -1000.0), (-1000.0, 1000.0, 1000.0))
  transmitters = [on_mast("a", 1, power), on_mast("b", top - 1, power), on_mast("c", top, power)]
  receiver = Receiver { ..on_roof("fire", channel, bandwidth, 1, top), iip3_dbm: intercept }
  site = Site.of([
    SiteFile { transmitters, receivers: [receiver], couplings: [coupling("mast", "roof", loss)] },
  ])

  Report { overloads, products, .. } = flag(site, site.transmitter_names())
  expect overloads == plain_overloads(site, site.transmitter_names())
  expect lines(products).sorted() == plain_lines(transmitters, receiver).keys().sorted()
  expect products.any(product => product.order == 5)
}

// The channel is so wide that products of every shape land, up to those of five different carriers.
test "where no overload is listed, a product is weaker than the strongest of its own carriers" {
  intercepts: List<(F64, F64?)> = [(10.0, none), (-8.0, 25.0), (25.0, -8.0), (-900.0, 900.0)]
  (iip3_dbm, iip5_dbm) = intercepts[each(0..4)]
  strongest = min(iip3_dbm, iip5_dbm else iip3_dbm) - each(40.0, 10.006, 10.0, 5.0, 0.0, -20.0)
  step = each(0.0, 7.0)
  transmitters = List.filled_by(5, at => {
    on_mast("t{at}", 1000 + at * at, strongest - step * F64(at) + 60.0)
  })

  site = site_of(transmitters, [Receiver { ..on_roof("fire", 3000, 5000), iip3_dbm, iip5_dbm }])
  report = flag(site, site.transmitter_names())
  expect report.products.any(product => product.terms.size == 5)
  for product in report.products {
    expect not report.overloads.is_empty() or transmitters.any(carrier => {
      product.terms.any(term => term.transmitter == carrier.name)
        and F64(product.level_dbm) < carrier.power_dbm - 60.0
    })
  }
}
