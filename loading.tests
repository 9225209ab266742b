import json
import sim
import tasks
import ./desense { Keying, flag_products, load_site }
import ./hilltop { county, empty_report, folder_of, hilltop, tenants }
import ./samples { on_mast, on_roof }

with SiteFolder = hilltop()

// A file with a receiver whose preselector passes none of the tests' transmitters.
fn lone_receiver() -> SiteFile {
  SiteFile { receivers: [on_roof("fire", 50, low_hz: 10, high_hz: 90)] }
}

test "the site files are loaded, and other files aren't read" {
  loaded = load_site()
  expect loaded.transmitters.size == 4 and loaded.receivers.size == 1
  expect SiteFolder.read(name: "notes.txt") never called
}

test "a folder of a thousand files is loaded whole, or not at all" {
  var files: List<(Text, List<u8>)> = [("0.json", json.encode(lone_receiver()).into_bytes())]
  for at in 1000..2000 {
    transmitter = `{"name": "tN", "antenna": "mast", "frequency_hz": N, "power_dbm": 40}`
    contents = `{"transmitters": [` + transmitter.replace("N", "{at}") + "]}"
    files.push(("{at}.json", copy contents.bytes))
  }

  with SiteFolder = folder_of(files) {
    expect load_site().transmitters.map(each => Int(each.frequency_hz))
      == List.filled_by(1000, at => 1000 + at)

    for _ in 0..1000 { SiteFolder.read.answer_next(:ok(copy "\{}".bytes)) }
    for _ in 0..2 { SiteFolder.read.answer_next(:failed("no such file")) }
    expect load_site() fails :unreadable_file("1999.json", "no such file")
  }
}

test "a read that's never answered fails the load" {
  SiteFolder.read.answer_next(each(:timed_out, :canceled, :malformed))
  expect load_site() fails :unreadable_file("county.json", "there was no answer")
}

test "a folder that can't be listed, or has no site files, isn't a clean site" {
  SiteFolder.list.answer_next(:failed("denied"))
  expect load_site() fails :unreadable_folder("denied")
  SiteFolder.list.answer_next(:ok(["notes.txt"]))
  expect load_site() fails :no_site_files
}

test "a site needs a receiver, but not a transmitter" {
  with SiteFolder = folder_of([("tenants.json", tenants)]) {
    expect load_site() fails :inconsistent(:no_receivers)
  }

  listening = SiteFile { ..site_file.parse(county), transmitters: [] }
  with SiteFolder = folder_of([("county.json", json.encode(listening).into_bytes())]) {
    Keying.keyed.answer_next(Set<Text>())
    expect flag_products(load_site(), none) == empty_report
  }
}

test "a file that's unreadable or wrong is named" {
  for _ in 0..2 {
    SiteFolder.list.answer_next(:ok(["county.json", "gone.json"]))
  }

  expect load_site() fails :unreadable_file("gone.json", "no such file")
  with SiteFolder = hilltop(county[..40]) {
    expect load_site() fails :invalid_file("county.json", _)
  }
}

test "a file that stays unreadable is named, though it was read at first" {
  for contents in [county, tenants] { SiteFolder.read.answer_next(:ok(copy contents)) }
  for _ in 0..2 { SiteFolder.read.answer_next(:failed("bad sector")) }
  expect load_site() fails :unreadable_file("county.json", "bad sector")
}

test "files that contradict each other are refused" {
  with SiteFolder = hilltop(tenants) {
    expect load_site() fails :inconsistent(:repeated_transmitter("taxi"))
  }
}

test "a site file that's added or rewritten fails the load, and any other file doesn't" {
  SiteFolder.list.answer_next(:ok(["county.json"]))
  expect load_site() fails :changed
  SiteFolder.read.answer_next(:ok(copy county[..40]))
  expect load_site() fails :changed
  SiteFolder.list.answer_next(:ok(["county.json", ".county.json.swp", "tenants.json"]))
  expect load_site() succeeds
}

fn message(problem: LoadError) -> Text { "{problem}" }

test message {
  :unreadable_folder("denied")              => "can't list the site folder: denied"
  :no_site_files                            => "the site folder has no .json files"
  :unreadable_file("a.json", "denied")      => "can't read a.json: denied"
  :invalid_file("a.json", "is cut off")     => "a.json: is cut off"
  :inconsistent(:repeated_receiver("fire")) => "two receivers are named fire"
  :changed                                  => "the site folder changed while it was being read"
}

test "loads that overlap each give the whole site or fail, whichever reads are lost" {
  simulate(() => {
    tasks.each_index(3, _ => {
      loaded = load_site() catch :unreadable_folder(_) | :unreadable_file(_, _) { return }
      expect loaded.transmitters.size == 4 and loaded.receivers.size == 1
    })
  })
}

// Where a version of a folder has each of three transmitters, if it has it at all.
type FileName = a | b | c
type Layout = [FileName?; 3]

fn folder_with(layout: Layout) -> Map<Text, List<u8>> {
  var files = Map<Text, SiteFile>()
  files["fire.json"] = lone_receiver()
  for at, place in layout {
    name = place else continue
    files.get_or_insert("{name}.json", SiteFile {}).transmitters.push(on_mast("t{at}", 1000))
  }

  Map.of_pairs(files.map((name, file) => (name, json.encode(file).into_bytes())))
}

fn names_in(layout: Layout) -> Set<Text> {
  var names = Set<Text>()
  for at, place in layout {
    if place is not none { names.add("t{at}") }
  }

  names
}

// It answers `calls_left` calls from the old version, isn't there for `gap` calls, and answers the
// rest from the new one. A swap has a gap if the old folder is moved away first.
shared type ChangingFolder { old_layout: Layout, new_layout: Layout, calls_left: Int, gap: Int }

fn ChangingFolder.next_files(edit self) -> Map<Text, List<u8>>? {
  @calls_left -= 1
  if @calls_left >= 0 { return folder_with(@old_layout) }
  if @calls_left < -@gap { folder_with(@new_layout) } else { none }
}

ChangingFolder is SiteFolder {
  fn list(edit self) -> SiteFolder.list {
    files = @next_files() else return :failed("no such folder")
    :ok(files.keys())
  }

  fn read(edit self, name: Str) -> SiteFolder.read {
    files = @next_files() else return :failed("no such folder")
    :ok(files.get(name) else return :failed("no such file"))
  }
}

test "a folder that's swapped gives one version, or says that it changed" (
  old_layout: Layout,
  new_layout: Layout,
) {
  for calls_left in 0..=10 {
    // A load that starts in the gap never sees a folder.
    for gap in 0..=if calls_left == 0 { 0 } else { 3 } {
      with SiteFolder = ChangingFolder { old_layout, new_layout, calls_left, gap } {
        names = load_site().transmitter_names() catch problem {
          // Each version is a good site, so only a change during the load can fail it.
          expect (old_layout != new_layout or gap > 0) and 0 < calls_left < 10
          expect problem == :changed
          continue
        }

        expect names == names_in(old_layout) or names == names_in(new_layout)
      }
    }
  }
}

fn load_with_notch(frequency_hz: Int, depth_db: F64) -> Text {
  notches = `"notches": [{"frequency_hz": F, "width_hz": 200000, "depth_db": D}], "preselector"`
  edited = county.replace(
    `"preselector"`,
    notches.replace("F", "{frequency_hz}").replace("D", "{depth_db}"),
  )
  with SiteFolder = hilltop(edited) {
    _ = load_site() catch problem { return "{problem}" }
  }

  "loaded"
}

test load_with_notch {
  154_386_250, 25.0 => "the notch at 154386250 Hz covers some of fire's channel"
  154_386_251, 25.0 => "loaded"
  154_386_251, 0.5  => `county.json: "receivers[0].notches[0].depth_db": must be 1 to 200`
}
