// The sample site, as a folder to load and as a file to change, and its reports.

import sim
import ./desense { Keying, flag_products }
import ./loading { SiteFolder }
import ./report { Report }
import ./site { Site }
import ./site_file { SiteFile }

pub const county: [u8] = embed "hosts/rust/hilltop/county.json"
pub const tenants: [u8] = embed "hosts/rust/hilltop/tenants.json"

pub shared type FakeFolder { files: Map<Text, List<u8>> }

pub FakeFolder is SiteFolder {
  fn list(self) -> SiteFolder.list { :ok(@files.keys()) }

  fn read(self, name: Str) -> SiteFolder.read {
    Sim.delay(100)
    :ok(@files.get(name) else return :failed("no such file"))
  }
}

pub fn folder_of(files: [(Text, List<u8>)]) -> FakeFolder {
  FakeFolder { files: Map.of_pairs(files) }
}

pub fn hilltop(county_json: [u8] = county) -> FakeFolder {
  folder_of([
    ("tenants.json", tenants),
    ("county.json", county_json),
    ("notes.txt", copy "The gate code has changed.".bytes),
  ])
}

// The sample site as one file, for a test to change. Its transmitters begin with sheriff and roads,
// and its couplings with north to top.
pub fn sample() -> SiteFile {
  var file = site_file.parse(county)
  more = site_file.parse(tenants)
  file.transmitters += more.transmitters
  file.couplings += more.couplings
  file
}

pub fn report_on(
  file: SiteFile,
  keyed: [Text] = ["sheriff", "roads", "taxi", "pager"],
  limit: Size? = none,
) -> Report {
  Keying.keyed.answer_next(Set.of(keyed))
  flag_products(Site.of([file]), limit)
}

pub const empty_report = Report {
  overloads: [],
  on_channel: [],
  outside_passband: [],
  products: [],
  left_out: 0,
}

pub fn overloads(report: Report) -> List<Text> {
  report.overloads.map(each => "{each.receiver} by {each.transmitter} at {each.level_dbm}")
}
