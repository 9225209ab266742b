import json
import sim
import tasks
import ./samples { notch, on_mast, on_roof }
import ./site_file { Notch }
import ./warnings { CarrierOnChannel }

const county: [u8] = embed "hosts/rust/hilltop/county.json"
const tenants: [u8] = embed "hosts/rust/hilltop/tenants.json"

shared type FakeFolder { files: Map<Text, List<u8>> }

FakeFolder is SiteFolder {
  fn list(self) -> SiteFolder.list { :ok(@files.keys()) }

  fn read(self, name: Str) -> SiteFolder.read {
    Sim.delay(100)
    :ok(@files.get(name) else return :failed("no such file"))
  }
}

fn hilltop() -> FakeFolder {
  var files = Map<Text, List<u8>>()
  files["tenants.json"] = tenants
  files["county.json"] = county
  files["notes.txt"] = copy "The gate code has changed.".bytes
  FakeFolder { files }
}

// A file with a receiver whose preselector passes none of the tests' transmitters.
fn lone_receiver() -> SiteFile {
  SiteFile { receivers: [on_roof("fire", 50, low_hz: 10, high_hz: 90)] }
}

fn hilltop_with_county(contents: [u8]) -> FakeFolder {
  var files = Map<Text, List<u8>>()
  files["tenants.json"] = tenants
  files["county.json"] = contents
  FakeFolder { files }
}

const empty_report = Report {
  overloads: [],
  on_channel: [],
  outside_passband: [],
  products: [],
  left_out: 0,
}

with SiteFolder = hilltop()

test "the site files are loaded, and other files aren't read" {
  loaded = load_site()
  expect loaded.transmitters.size == 4 and loaded.receivers.size == 1
  expect SiteFolder.read(name: "notes.txt") never called
}

test "a folder of a thousand files is loaded whole, or not at all" {
  var files = Map<Text, List<u8>>()
  files["0.json"] = json.encode(lone_receiver()).into_bytes()
  for at in 1000..2000 {
    transmitter = `{"name": "tN", "antenna": "mast", "frequency_hz": N, "power_dbm": 40}`
    contents = `{"transmitters": [` + transmitter.replace("N", "{at}") + "]}"
    files["{at}.json"] = copy contents.bytes
  }

  with SiteFolder = FakeFolder { files } {
    expect load_site().transmitters.map(each => Int(each.frequency_hz))
      == List.filled_by(1000, at => 1000 + at)

    for _ in 0..1000 { SiteFolder.read.answer_next(:ok(copy "\{}".bytes)) }
    for _ in 0..2 { SiteFolder.read.answer_next(:failed("no such file")) }
    expect load_site() fails :unreadable_file("1999.json", "no such file")
  }
}

test "a read that's never answered fails the load" {
  SiteFolder.read.answer_next(each(:timed_out, :canceled, :malformed))
  expect load_site() fails :unreadable_file("county.json", "there was no answer")
}

test "a folder that can't be listed, or has no site files, isn't a clean site" {
  SiteFolder.list.answer_next(:failed("denied"))
  expect load_site() fails :unreadable_folder("denied")
  SiteFolder.list.answer_next(:ok(["notes.txt"]))
  expect load_site() fails :no_site_files
}

fn folder_of(name: Str, contents: [u8]) -> FakeFolder {
  var files = Map<Text, List<u8>>()
  files[name] = contents
  FakeFolder { files }
}

test "a site needs a receiver, but not a transmitter" {
  with SiteFolder = folder_of("tenants.json", tenants) {
    expect load_site() fails :inconsistent(:no_receivers)
  }

  listening = SiteFile { ..site_file.parse(county), transmitters: [] }
  with SiteFolder = folder_of("county.json", json.encode(listening)) {
    Keying.keyed.answer_next(Set<Text>())
    expect flag_products(load_site(), none) == empty_report
  }
}

test "a file that's unreadable or wrong is named" {
  for _ in 0..2 {
    SiteFolder.list.answer_next(:ok(["county.json", "gone.json"]))
  }

  expect load_site() fails :unreadable_file("gone.json", "no such file")
  with SiteFolder = hilltop_with_county(county[..40]) {
    expect load_site() fails :invalid_file("county.json", _)
  }
}

test "a file that stays unreadable is named, though it was read at first" {
  for contents in [county, tenants] { SiteFolder.read.answer_next(:ok(copy contents)) }
  for _ in 0..2 { SiteFolder.read.answer_next(:failed("bad sector")) }
  expect load_site() fails :unreadable_file("county.json", "bad sector")
}

test "files that contradict each other are refused" {
  with SiteFolder = hilltop_with_county(tenants) {
    expect load_site() fails :inconsistent(:repeated_transmitter("taxi"))
  }
}

test "a site file that's added or rewritten fails the load, and any other file doesn't" {
  SiteFolder.list.answer_next(:ok(["county.json"]))
  expect load_site() fails :changed
  SiteFolder.read.answer_next(:ok(copy county[..40]))
  expect load_site() fails :changed
  SiteFolder.list.answer_next(:ok(["county.json", ".county.json.swp", "tenants.json"]))
  expect load_site() succeeds
}

fn message(problem: LoadError) -> Text { "{problem}" }

test message {
  :unreadable_folder("denied")              => "can't list the site folder: denied"
  :no_site_files                            => "the site folder has no .json files"
  :unreadable_file("a.json", "denied")      => "can't read a.json: denied"
  :invalid_file("a.json", "is cut off")     => "a.json: is cut off"
  :inconsistent(:repeated_receiver("fire")) => "two receivers are named fire"
  :changed                                  => "the site folder changed while it was being read"
}

test "loads that overlap each give the whole site or fail, whichever reads are lost" {
  simulate(() => {
    tasks.each_index(3, _ => {
      loaded = load_site() catch :unreadable_folder(_) | :unreadable_file(_, _) { return }
      expect loaded.transmitters.size == 4 and loaded.receivers.size == 1
    })
  })
}

// Where a version of a folder has each of three transmitters, if it has it at all.
type FileName = a | b | c
type Layout = [FileName?; 3]

fn folder_with(layout: Layout) -> Map<Text, List<u8>> {
  var files = Map<Text, SiteFile>()
  files["fire.json"] = lone_receiver()
  for at, place in layout {
    name = place else continue
    files.get_or_insert("{name}.json", SiteFile {}).transmitters.push(on_mast("t{at}", 1000))
  }

  Map.of_pairs(files.map((name, file) => (name, json.encode(file).into_bytes())))
}

fn names_in(layout: Layout) -> Set<Text> {
  var names = Set<Text>()
  for at, place in layout {
    if place is not none { names.add("t{at}") }
  }

  names
}

// It answers `calls_left` calls from the old version, isn't there for `gap` calls, and answers the
// rest from the new one. A swap has a gap if the old folder is moved away first.
shared type ChangingFolder { old_layout: Layout, new_layout: Layout, calls_left: Int, gap: Int }

fn ChangingFolder.next_files(edit self) -> Map<Text, List<u8>>? {
  @calls_left -= 1
  if @calls_left >= 0 { return folder_with(@old_layout) }
  if @calls_left < -@gap { folder_with(@new_layout) } else { none }
}

ChangingFolder is SiteFolder {
  fn list(edit self) -> SiteFolder.list {
    files = @next_files() else return :failed("no such folder")
    :ok(files.keys())
  }

  fn read(edit self, name: Str) -> SiteFolder.read {
    files = @next_files() else return :failed("no such folder")
    :ok(files.get(name) else return :failed("no such file"))
  }
}

test "a folder that's swapped gives one version, or says that it changed" (
  old_layout: Layout,
  new_layout: Layout,
) {
  for calls_left in 0..=10 {
    // A load that starts in the gap never sees a folder.
    for gap in 0..=if calls_left == 0 { 0 } else { 3 } {
      with SiteFolder = ChangingFolder { old_layout, new_layout, calls_left, gap } {
        names = load_site().transmitter_names() catch problem {
          // Each version is a good site, so only a change during the load can fail it.
          expect (old_layout != new_layout or gap > 0) and 0 < calls_left < 10
          expect problem == :changed
          continue
        }

        expect names == names_in(old_layout) or names == names_in(new_layout)
      }
    }
  }
}

test "the daemon is told the site's transmitters, and only those that it reports make products" {
  loaded = load_site()
  Keying.keyed.answer_next(Set.of([Text("sheriff"), Text("roads")]))
  expect flag_products(loaded, none).products.map(product => product.frequency_hz) == [154_280_000]
  expect Keying.keyed.calls[0].args.known.keys().sorted() == ["pager", "roads", "sheriff", "taxi"]

  Keying.keyed.answer_next(Set<Text>())
  expect flag_products(loaded, none).products.is_empty()
}

// The sample site as one file, for a test to change. Its transmitters begin with sheriff and roads,
// and its couplings with north to top.
fn sample() -> SiteFile {
  var file = site_file.parse(county)
  more = site_file.parse(tenants)
  file.transmitters += more.transmitters
  file.couplings += more.couplings
  file
}

fn report_on(
  file: SiteFile,
  keyed: [Text] = ["sheriff", "roads", "taxi", "pager"],
  limit: Size? = none,
) -> Report {
  Keying.keyed.answer_next(Set.of(keyed))
  flag_products(Site.of([file]), limit)
}

fn overloads(report: Report) -> List<Text> {
  report.overloads.map(each => "{each.receiver} by {each.transmitter} at {each.level_dbm}")
}

test "the sample site has no overload" { expect report_on(sample()).overloads.is_empty() }

test "overloads are listed whatever the limit, and whether or not a product lands" {
  var file = sample()
  for edit coupling in file.couplings { coupling.isolation_db = 30.0 }
  report = report_on(file)
  expect overloads(report)
    == ["fire by sheriff at 20.00", "fire by roads at 17.00", "fire by taxi at 14.00"]
  expect report.products.map(product => "{product.level_dbm}") == ["39.00", "37.02", "37.00"]
  expect report_on(file, limit: 0) == Report { ..report, products: [], left_out: 3 }

  alone = report_on(file, ["sheriff"])
  expect overloads(alone) == ["fire by sheriff at 20.00"] and alone.products.is_empty()
  expect report_on(file, ["pager"]) == empty_report
}

fn overloads_with_north_at(isolation_db: site_file.Loss) -> List<Text> {
  var file = sample()
  file.couplings[0].isolation_db = isolation_db
  overloads(report_on(file))
}

test overloads_with_north_at {
  50.0   => ["fire by sheriff at 0.00"]
  50.004 => ["fire by sheriff at 0.00"]
  50.006 => []
  50.01  => []
}

test "the lower intercept sets the overload point" {
  var file = sample()
  file.receivers[0].iip5_dbm = -8.0
  expect overloads(report_on(file)) == ["fire by sheriff at -15.00", "fire by roads at -18.00"]
}

test "a carrier that's exactly at the overload point overloads, even on half a hundredth" {
  var file = sample()
  file.transmitters[0].power_dbm = 30.005
  file.couplings[0].isolation_db = 30.0
  file.receivers[0].iip3_dbm = 10.005
  expect overloads(report_on(file, ["sheriff"])) == ["fire by sheriff at 0.00"]
}

test "overloads that tie go by the receiver's name, and then the transmitter's" {
  var file = sample()
  file.couplings[0].isolation_db = 50.0
  file.transmitters[1].power_dbm = 50.0
  file.receivers.push(site_file.Receiver { ..file.receivers[0], name: "ambulance" })
  expect overloads(report_on(file)) == [
    "ambulance by roads at 0.00",
    "ambulance by sheriff at 0.00",
    "fire by roads at 0.00",
    "fire by sheriff at 0.00",
  ]
}

// Returns the levels of sheriff + roads - taxi, 2 sheriff - roads and 3 roads - 2 taxi.
fn levels_on(receiver: Str, report: Report) -> Text {
  own = report.products.filter(product => product.receiver == receiver)
  own.sorted_by(each => (each.order, -each.terms.size)).map(each => "{each.level_dbm}").join(" ")
}

fn levels_with(notches: [Notch]) -> Text {
  var file = sample()
  file.receivers.push(site_file.Receiver { ..file.receivers[0], name: "ambulance" })
  file.receivers[0].notches = notches
  report = report_on(file)
  expect levels_on("ambulance", report) == "-72.98 -68.00 -146.00"
  levels_on("fire", report)
}

test levels_with {
  [notch(155_010_000)]                                     => "-97.98 -118.00 -146.00"
  [notch(155_110_000)]                                     => "-97.98 -118.00 -146.00"
  [notch(154_910_000)]                                     => "-97.98 -118.00 -146.00"
  [notch(155_110_000, 199_999)]                            => "-72.98 -68.00 -146.00"
  [notch(154_910_000, 199_999)]                            => "-72.98 -68.00 -146.00"
  [notch(155_010_000), notch(155_110_000, depth_db: 10.0)] => "-107.98 -138.00 -146.00"
  [notch(157_200_000)]                                     => "-72.98 -68.00 -146.00"
}

fn overloads_with_sheriff_notched(depth_db: site_file.Depth) -> List<Text> {
  var file = sample()
  for edit coupling in file.couplings { coupling.isolation_db = 30.0 }
  file.receivers[0].notches = [notch(155_010_000, depth_db: depth_db)]
  overloads(report_on(file))
}

test overloads_with_sheriff_notched {
  20.0  => ["fire by roads at 17.00", "fire by taxi at 14.00", "fire by sheriff at 0.00"]
  20.01 => ["fire by roads at 17.00", "fire by taxi at 14.00"]
}

fn load_with_notch(frequency_hz: Int, depth_db: F64) -> Text {
  notches = `"notches": [{"frequency_hz": F, "width_hz": 200000, "depth_db": D}], "preselector"`
  edited = county.replace(
    `"preselector"`,
    notches.replace("F", "{frequency_hz}").replace("D", "{depth_db}"),
  )
  with SiteFolder = hilltop_with_county(edited) {
    _ = load_site() catch problem { return "{problem}" }
  }

  "loaded"
}

test load_with_notch {
  154_386_250, 25.0 => "the notch at 154386250 Hz covers some of fire's channel"
  154_386_251, 25.0 => "loaded"
  154_386_251, 0.5  => `county.json: "receivers[0].notches[0].depth_db": must be 1 to 200`
}

// Returns lines such as "fire 1 3", "156470000 taxi 0 2" and "clear". The pairs are the counts of
// overloads and harmful products.
fn plan_on(
  file: SiteFile,
  budget: Budget = Budget(200_000, 25.0, 8),
  keyed: [Text] = ["sheriff", "roads", "taxi", "pager"],
) -> List<Text> {
  Keying.keyed.answer_next(Set.of(keyed))
  var lines = List<Text>()
  for each in plan_cavities(Site.of([file]), budget) {
    lines.push("{each.receiver} {each.before.overloads} {each.before.harmful}")
    for cavity in each.cavities {
      carriers = cavity.carriers.join(" ")
      lines.push("{cavity.frequency_hz} {carriers} {cavity.after.overloads} {cavity.after.harmful}")
    }

    lines.push(each.outcome.name)
  }

  lines
}

test "the sample site needs two cavities, though the first changes no count" {
  expect plan_on(sample(), Budget(200_000, 25.0, each(2, 8, 100)))
    == ["fire 0 2", "155010000 sheriff 0 2", "155010000 sheriff 0 0", "clear"]
  expect plan_on(sample(), Budget(200_000, 25.0, 1))
    == ["fire 0 2", "155010000 sheriff 0 2", "needs_more"]
  expect plan_on(sample(), Budget(200_000, 25.0, 0)) == ["fire 0 2", "needs_more"]
}

test "a plan starts from the notches that a receiver has, and takes each receiver alone" {
  var file = sample()
  file.receivers.push(site_file.Receiver { ..file.receivers[0], name: "ambulance" })
  file.receivers[0].notches = [notch(155_010_000)]
  expect plan_on(file) == [
    "ambulance 0 2",
    "155010000 sheriff 0 2",
    "155010000 sheriff 0 0",
    "clear",
    "fire 0 2",
    "155010000 sheriff 0 0",
    "clear",
  ]
}

fn plan_with_floor(floor_dbm: site_file.Dbm) -> List<Text> {
  var file = sample()
  file.receivers[0].floor_dbm = floor_dbm
  plan_on(file)
}

test "the floor sets what's harmful" {
  expect plan_with_floor(-68.0) == ["fire 0 0", "clear"]
  expect plan_with_floor(-68.01) == ["fire 0 1", "155010000 sheriff 0 0", "clear"]
  expect plan_with_floor(-150.0) == [
    "fire 0 3",
    "155010000 sheriff 0 3",
    "155010000 sheriff 0 2",
    "155740000 roads 0 1",
    "155010000 sheriff 0 0",
    "clear",
  ]
}

test "a carrier that's exactly at the overload point is notched first" {
  var file = sample()
  file.couplings[1].isolation_db = 44.0
  expect plan_on(file)
    == ["fire 1 3", "156470000 taxi 0 2", "155010000 sheriff 0 2", "155010000 sheriff 0 0", "clear"]
}

test "overloads are cleared from the strongest down, and then the products" {
  var file = sample()
  for edit coupling in file.couplings { coupling.isolation_db = 30.0 }
  expect plan_on(file) == [
    "fire 3 3",
    "155010000 sheriff 2 3",
    "155740000 roads 1 3",
    "156470000 taxi 0 3",
    "155740000 roads 0 2",
    "155010000 sheriff 0 2",
    "155010000 sheriff 0 1",
    "155010000 sheriff 0 0",
    "clear",
  ]
}

test "a cavity that would cover the channel isn't used, even if no other helps" {
  expect plan_on(sample(), Budget(3_000_000, 25.0, 8))
    == ["fire 0 2", "156470000 sheriff roads taxi 0 0", "clear"]
  expect plan_on(sample(), Budget(3_000_000, 25.0, each(0, 8)), ["sheriff", "roads"])
    == ["fire 0 1", "stuck"]
}

// Returns a line for each of the site's overloads and products.
fn lines_of(site: Site, keyed: [Text] = ["sheriff", "roads", "taxi", "pager"]) -> List<Text> {
  Keying.keyed.answer_next(Set.of(keyed))
  report = flag_products(site, none)
  overloads(report) + report.products.map(product => {
    terms = product.terms.map(term => "{term.coefficient} {term.transmitter}").join(" ")
    "{product.level_dbm} {product.receiver} {product.frequency_hz}: {terms}"
  })
}

// The sample site's products, on the channel that it has and on one that's lower.
fn usual_lines(receiver: Str) -> List<Text> {
  [
    "-68.00 {receiver} 154280000: 2 sheriff -1 roads",
    "-72.98 {receiver} 154280000: 1 sheriff 1 roads -1 taxi",
    "-146.00 {receiver} 154280000: 3 roads -2 taxi",
  ]
}

const lower_lines: List<Text> = [
  "-76.00 fire 153550000: 2 sheriff -1 taxi",
  "-121.00 fire 153550000: 3 sheriff -2 roads",
  "-133.46 fire 153550000: 1 sheriff 2 roads -2 taxi",
]

test "a retuned receiver has the products on its new channel" {
  retuned = Site.of([sample()]).retune("fire", 153_550_000)
  expect lines_of(retuned) == lower_lines
  expect lines_of(retuned, ["sheriff", "roads"]) == [lower_lines[1]]
}

test "a retuned receiver keeps its bandwidth and its overloads" {
  (channel_hz, lands): (Hertz, Bool) =
    each((154_280_000, true), (154_286_250, true), (154_286_251, false))
  var file = sample()
  expect lines_of(Site.of([file]).retune("fire", channel_hz))
    == if lands { usual_lines("fire") } else { [] }

  file.couplings[1].isolation_db = 44.0
  expect lines_of(Site.of([file]).retune("fire", channel_hz), ["taxi"]) == ["fire by taxi at 0.00"]
}

test "a retuned receiver keeps its notches, and can't be moved under one" {
  var file = sample()
  file.receivers[0].notches = [notch(156_470_000)]
  notched = Site.of([file])
  expect lines_of(notched.retune("fire", 153_550_000)) == [
    "-101.00 fire 153550000: 2 sheriff -1 taxi",
    "-121.00 fire 153550000: 3 sheriff -2 roads",
    "-183.46 fire 153550000: 1 sheriff 2 roads -2 taxi",
  ]

  expect notched.retune("fire", each(156_363_749, 156_576_251)) succeeds
  expect notched.retune(
    "fire",
    each(156_363_750, 156_470_000, 156_576_250),
  ) fails :notch_on_channel("fire", 156_470_000)
}

test "a retune leaves other receivers and the first site alone, and can be followed by another" {
  var file = sample()
  file.receivers.push(site_file.Receiver { ..file.receivers[0], name: "ambulance" })
  first = Site.of([file])
  second = first.retune("fire", 153_550_000)
  third = second.retune("ambulance", 154_286_251)
  expect lines_of(first).sorted() == (usual_lines("ambulance") + usual_lines("fire")).sorted()
  expect lines_of(second).sorted() == (usual_lines("ambulance") + lower_lines).sorted()
  expect lines_of(third) == lower_lines
}

test "a limit neither drops nor counts a carrier on the channel" {
  var file = sample()
  file.couplings[0].isolation_db = 45.0
  file.receivers[0].channel_hz = 155_010_000
  report = report_on(file, ["sheriff"], limit: 0)
  expect overloads(report) == ["fire by sheriff at 5.00"] and report.left_out == 0
  expect report.on_channel
    == [CarrierOnChannel { receiver: "fire", transmitter: "sheriff", level_dbm: 5.00 }]
}

// The pager is on this channel, but the preselector still stops it.
test "a channel outside the passband doesn't move the preselector" {
  expect lines_of(Site.of([sample()]).retune("fire", 157_200_000)) == [
    "-72.98 fire 157200000: -1 sheriff 1 roads 1 taxi",
    "-90.00 fire 157200000: -1 roads 2 taxi",
    "-124.00 fire 157200000: -2 sheriff 3 roads",
  ]
}

test "a retune is refused for a name that isn't a receiver's, or a channel that reaches 0 Hz" {
  loaded = Site.of([sample()])
  name: Text = each("fier", "Fire", "sheriff", "top", "")
  expect loaded.retune(name, each(6250, 153_550_000)) fails :unknown_receiver(name)
  expect loaded.retune("fire", each(1, 6250)) fails :channel_reaches_zero("fire")
  expect lines_of(loaded.retune("fire", each(6251, 3_000_000_000_000))).is_empty()
  expect lines_of(loaded) == usual_lines("fire")
}
