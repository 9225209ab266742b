import ./hilltop { hilltop, overloads, sample }
import ./samples { notch }

with SiteFolder = hilltop()

test "the daemon is told the site's transmitters, and only those that it reports make products" {
  loaded = load_site()
  Keying.keyed.answer_next(Set.of([Text("sheriff"), Text("roads")]))
  expect flag_products(loaded, none).products.map(product => product.frequency_hz) == [154_280_000]
  expect Keying.keyed.calls[0].args.known.keys().sorted() == ["pager", "roads", "sheriff", "taxi"]

  Keying.keyed.answer_next(Set<Text>())
  expect flag_products(loaded, none).products.is_empty()
}

// Returns lines such as "fire 1 3", "156470000 taxi 0 2" and "clear". The pairs are the counts of
// overloads and harmful products.
fn plan_on(
  file: SiteFile,
  budget: Budget = Budget(200_000, 25.0, 8),
  keyed: [Text] = ["sheriff", "roads", "taxi", "pager"],
) -> List<Text> {
  Keying.keyed.answer_next(Set.of(keyed))
  var lines = List<Text>()
  for each in plan_cavities(Site.of([file]), budget) {
    lines.push("{each.receiver} {each.before.overloads} {each.before.harmful}")
    for cavity in each.cavities {
      carriers = cavity.carriers.join(" ")
      lines.push("{cavity.frequency_hz} {carriers} {cavity.after.overloads} {cavity.after.harmful}")
    }

    lines.push(each.outcome.name)
  }

  lines
}

test "the sample site needs two cavities, though the first changes no count" {
  expect plan_on(sample(), Budget(200_000, 25.0, each(2, 8, 100)))
    == ["fire 0 2", "155010000 sheriff 0 2", "155010000 sheriff 0 0", "clear"]
  expect plan_on(sample(), Budget(200_000, 25.0, 1))
    == ["fire 0 2", "155010000 sheriff 0 2", "needs_more"]
  expect plan_on(sample(), Budget(200_000, 25.0, 0)) == ["fire 0 2", "needs_more"]
}

test "a plan starts from the notches that a receiver has, and takes each receiver alone" {
  var file = sample()
  file.receivers.push(site_file.Receiver { ..file.receivers[0], name: "ambulance" })
  file.receivers[0].notches = [notch(155_010_000)]
  expect plan_on(file) == [
    "ambulance 0 2",
    "155010000 sheriff 0 2",
    "155010000 sheriff 0 0",
    "clear",
    "fire 0 2",
    "155010000 sheriff 0 0",
    "clear",
  ]
}

fn plan_with_floor(floor_dbm: site_file.Dbm) -> List<Text> {
  var file = sample()
  file.receivers[0].floor_dbm = floor_dbm
  plan_on(file)
}

test "the floor sets what's harmful" {
  expect plan_with_floor(-68.0) == ["fire 0 0", "clear"]
  expect plan_with_floor(-68.01) == ["fire 0 1", "155010000 sheriff 0 0", "clear"]
  expect plan_with_floor(-150.0) == [
    "fire 0 3",
    "155010000 sheriff 0 3",
    "155010000 sheriff 0 2",
    "155740000 roads 0 1",
    "155010000 sheriff 0 0",
    "clear",
  ]
}

test "a carrier that's exactly at the overload point is notched first" {
  var file = sample()
  file.couplings[1].isolation_db = 44.0
  expect plan_on(file)
    == ["fire 1 3", "156470000 taxi 0 2", "155010000 sheriff 0 2", "155010000 sheriff 0 0", "clear"]
}

test "overloads are cleared from the strongest down, and then the products" {
  var file = sample()
  for edit coupling in file.couplings { coupling.isolation_db = 30.0 }
  expect plan_on(file) == [
    "fire 3 3",
    "155010000 sheriff 2 3",
    "155740000 roads 1 3",
    "156470000 taxi 0 3",
    "155740000 roads 0 2",
    "155010000 sheriff 0 2",
    "155010000 sheriff 0 1",
    "155010000 sheriff 0 0",
    "clear",
  ]
}

test "a cavity that would cover the channel isn't used, even if no other helps" {
  expect plan_on(sample(), Budget(3_000_000, 25.0, 8))
    == ["fire 0 2", "156470000 sheriff roads taxi 0 0", "clear"]
  expect plan_on(sample(), Budget(3_000_000, 25.0, each(0, 8)), ["sheriff", "roads"])
    == ["fire 0 1", "stuck"]
}

// Returns a line for each of the site's overloads and products.
fn lines_of(site: Site, keyed: [Text] = ["sheriff", "roads", "taxi", "pager"]) -> List<Text> {
  Keying.keyed.answer_next(Set.of(keyed))
  report = flag_products(site, none)
  overloads(report) + report.products.map(product => {
    terms = product.terms.map(term => "{term.coefficient} {term.transmitter}").join(" ")
    "{product.level_dbm} {product.receiver} {product.frequency_hz}: {terms}"
  })
}

// The sample site's products, on the channel that it has and on one that's lower.
fn usual_lines(receiver: Str) -> List<Text> {
  [
    "-68.00 {receiver} 154280000: 2 sheriff -1 roads",
    "-72.98 {receiver} 154280000: 1 sheriff 1 roads -1 taxi",
    "-146.00 {receiver} 154280000: 3 roads -2 taxi",
  ]
}

const lower_lines: List<Text> = [
  "-76.00 fire 153550000: 2 sheriff -1 taxi",
  "-121.00 fire 153550000: 3 sheriff -2 roads",
  "-133.46 fire 153550000: 1 sheriff 2 roads -2 taxi",
]

test "a retuned receiver has the products on its new channel" {
  retuned = Site.of([sample()]).retune("fire", 153_550_000)
  expect lines_of(retuned) == lower_lines
  expect lines_of(retuned, ["sheriff", "roads"]) == [lower_lines[1]]
}

test "a retuned receiver keeps its bandwidth and its overloads" {
  (channel_hz, lands): (Hertz, Bool) =
    each((154_280_000, true), (154_286_250, true), (154_286_251, false))
  var file = sample()
  expect lines_of(Site.of([file]).retune("fire", channel_hz))
    == if lands { usual_lines("fire") } else { [] }

  file.couplings[1].isolation_db = 44.0
  expect lines_of(Site.of([file]).retune("fire", channel_hz), ["taxi"]) == ["fire by taxi at 0.00"]
}

test "a retuned receiver keeps its notches, and can't be moved under one" {
  var file = sample()
  file.receivers[0].notches = [notch(156_470_000)]
  notched = Site.of([file])
  expect lines_of(notched.retune("fire", 153_550_000)) == [
    "-101.00 fire 153550000: 2 sheriff -1 taxi",
    "-121.00 fire 153550000: 3 sheriff -2 roads",
    "-183.46 fire 153550000: 1 sheriff 2 roads -2 taxi",
  ]

  expect notched.retune("fire", each(156_363_749, 156_576_251)) succeeds
  expect notched.retune(
    "fire",
    each(156_363_750, 156_470_000, 156_576_250),
  ) fails :notch_on_channel("fire", 156_470_000)
}

test "a retune leaves other receivers and the first site alone, and can be followed by another" {
  var file = sample()
  file.receivers.push(site_file.Receiver { ..file.receivers[0], name: "ambulance" })
  first = Site.of([file])
  second = first.retune("fire", 153_550_000)
  third = second.retune("ambulance", 154_286_251)
  expect lines_of(first).sorted() == (usual_lines("ambulance") + usual_lines("fire")).sorted()
  expect lines_of(second).sorted() == (usual_lines("ambulance") + lower_lines).sorted()
  expect lines_of(third) == lower_lines
}

// The pager is on this channel, but the preselector still stops it.
test "a channel outside the passband doesn't move the preselector" {
  expect lines_of(Site.of([sample()]).retune("fire", 157_200_000)) == [
    "-72.98 fire 157200000: -1 sheriff 1 roads 1 taxi",
    "-90.00 fire 157200000: -1 roads 2 taxi",
    "-124.00 fire 157200000: -2 sheriff 3 roads",
  ]
}

test "a retune is refused for a name that isn't a receiver's, or a channel that reaches 0 Hz" {
  loaded = Site.of([sample()])
  name: Text = each("fier", "Fire", "sheriff", "top", "")
  expect loaded.retune(name, each(6250, 153_550_000)) fails :unknown_receiver(name)
  expect loaded.retune("fire", each(1, 6250)) fails :channel_reaches_zero("fire")
  expect lines_of(loaded.retune("fire", each(6251, 3_000_000_000_000))).is_empty()
  expect lines_of(loaded) == usual_lines("fire")
}
