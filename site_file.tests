const sample = `
  {
    "transmitters": [
      {"name": "pager", "antenna": "mast", "frequency_hz": 152480000, "power_dbm": 46.9897}
    ],
    "receivers": [{
      "name": "fire", "antenna": "roof", "channel_hz": 154280000, "bandwidth_hz": 12500,
      "preselector": {"low_hz": 152000000, "high_hz": 156000000}
    }],
    "couplings": [{"antennas": ["mast", "roof"], "isolation_db": 55}]
  }
  `

// Returns why the sample is refused after one change.
fn complaint(before: Str, after: Str) -> Text {
  _ = parse(sample.replace(before, after)) catch e { return "{e}" }
  "accepted"
}

test "a file lists transmitters, receivers and couplings" {
  file = parse(sample)
  expect file.transmitters == [
    Transmitter { name: "pager", antenna: "mast", frequency_hz: 152_480_000, power_dbm: 46.9897 },
  ]
  expect file.receivers[0].preselector == Passband { low_hz: 152_000_000, high_hz: 156_000_000 }
  expect file.receivers[0].iip3_dbm == 10.0
  expect file.receivers[0].floor_dbm == -120.0 and file.receivers[0].notches.is_empty()
  expect file.couplings == [Coupling { antennas: ("mast", "roof"), isolation_db: 55.0 }]
}

test "a file needn't have every list" { expect parse("\{}") == SiteFile {} }

test "a receiver's intercepts are read, and the fifth-order one has no default of its own" {
  expect parse(sample).receivers[0].iip5_dbm is none
  receiver = parse(sample.replace("12500", `12500, "iip3_dbm": 15, "iip5_dbm": -2.5`)).receivers[0]
  expect receiver.iip3_dbm == 15.0 and receiver.iip5_dbm == -2.5
}

// Returns why a receiver with this notch is refused.
fn notch_complaint(frequency: Str, width: Str, depth: Str) -> Text {
  fields = `"frequency_hz": ` + frequency + `, "width_hz": ` + width + `, "depth_db": ` + depth
  complaint("12500", `12500, "notches": [{` + fields + "}]")
    .trim_prefix(`"receivers[0].notches[0].`)
}

test notch_complaint {
  "1", "1", "1"                           => "accepted"
  "3000000000000", "3000000000000", "200" => "accepted"
  "1", "1", "23.333333333333332"          => "accepted"
  "0", "1", "1"                           => `frequency_hz": must be 1 to 3000000000000`
  "1.0", "1", "1"                         => `frequency_hz": must be a whole number, without a point`
  "1", "0", "1"                           => `width_hz": must be 1 to 3000000000000`
  "1", "3000000000001", "1"               => `width_hz": must be 1 to 3000000000000`
  "1", "2e5", "1"                         => `width_hz": can't have an exponent`
  "1", "1", "0.5"                         => `depth_db": must be 1 to 200`
  "1", "1", "200.01"                      => `depth_db": must be 1 to 200`
}

test "a long file keeps every entry" {
  one = parse(sample)
  long = SiteFile {
    transmitters: List.filled_by(2000, at => Transmitter { ..one.transmitters[0], name: "t{at}" }),
    receivers: List.filled_by(2000, at => Receiver { ..one.receivers[0], name: "r{at}" }),
    couplings: List.filled_by(2000, at => Coupling {
      ..one.couplings[0],
      antennas: ("a{at}", "b"),
    }),
  }

  expect parse(json.encode(long)) == long
}

test "a file that's cut off, or gives a list twice, isn't taken for a smaller one" {
  whole = sample.trim()
  for size in 0..whole.size { expect parse(whole[..size]) fails _ }
  expect parse(whole + whole) fails _
  expect parse(sample.replace(`"couplings"`, `"transmitters": [], "couplings"`)) fails _
}

test "each limit is allowed, and what's just past it isn't" {
  (before, limit, past) = each(
    ("152480000", "1", "0"),
    ("152480000", "3000000000000", "3000000000001"),
    ("46.9897", "1000", "1000.01"),
    ("46.9897", "-1000", "-1000.01"),
    ("55", "0", "-0.01"),
    ("55", "1000", "1000.01"),
    ("12500", "1", "0"),
    ("12500", "308559999", "308560000"),
    ("156000000", "152000000", "151999999"),
    ("12500", `1, "iip3_dbm": 1000`, `1, "iip3_dbm": 1000.01`),
    ("12500", `1, "iip5_dbm": -1000`, `1, "iip5_dbm": -1000.01`),
    ("12500", `1, "floor_dbm": 1000`, `1, "floor_dbm": 1000.01`),
    ("12500", `1, "floor_dbm": -1000`, `1, "floor_dbm": -1000.01`),
  )

  expect complaint(before, limit) == "accepted"
  expect complaint(before, past) != "accepted"
}

test complaint {
  "152480000", "152.48"         => `"transmitters[0].frequency_hz": must be a whole number`
  "152480000", "152480000.0"    => `"transmitters[0].frequency_hz": must be a whole number, without a point`
  "152480000", "15248e4"        => `"transmitters[0].frequency_hz": can't have an exponent`
  "152480000", "0"              => `"transmitters[0].frequency_hz": must be 1 to 3000000000000`
  "152480000", "3000000000001"  => `"transmitters[0].frequency_hz": must be 1 to 3000000000000`
  "46.9897", `"NaN"`            => `"transmitters[0].power_dbm": must be -1000 to 1000`
  "55", "-55"                   => `"couplings[0].isolation_db": is a loss, so it must be 0 to 1000`
  "156000000", "151000000"      => `"receivers[0].preselector": has its low edge above its high edge`
  "12500", "308560000"          => `"receivers[0]": has a channel that reaches down to 0 Hz`
  `"pager"`, `" "`              => `"transmitters[0].name": can't be blank`
  "transmitters", "transmiters" => `line 2: transmiters isn't allowed here. Did you mean transmitters?`
  `, "power_dbm": 46.9897`, ""  => `"transmitters[0].power_dbm": is needed`
}

// Returns the sample with a character, written as an escape, put at the end of one of its strings.
fn with_character(string: Int, code: Int) -> Text {
  var pieces = sample.split('"').map(piece => Text(piece))
  pieces[2 * string + 1] += `\u` + code.hex(4)
  pieces.join(`"`)
}

test "no control character gets through any string in a file, or into its error" {
  code = if each(true, false) { each(0..=0x1f) } else { each(0x7f..=0x9f) }
  for string in 0..sample.count(`"`) / 2 {
    answer = complaint(sample, with_character(string, code))
    expect answer != "accepted" and answer.chars.all(c => ' ' <= c <= '~')
  }
}

test "any other character may be in each of the six names" {
  code = each(0x20, 0x7e, 0xa0, 0xe9, 0x200d, 0x2028, 0x4e2d)
  var accepted = 0
  for string in 0..sample.count(`"`) / 2 {
    _ = parse(with_character(string, code)) catch _ { continue }
    accepted += 1
  }

  expect accepted == 6
}

test is_site_file {
  "county.json"   => true
  "COUNTY.JSON"   => true
  ".#county.json" => false
  "county.json~"  => false
  "README.md"     => false
}
