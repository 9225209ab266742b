import random
import ./draws { near }
import ./hilltop { empty_report, overloads, report_on, sample }
import ./mixing { Hertz }
import ./models { plain_overloads }
import ./report { Report, flag }
import ./samples { coupling, on_mast, on_roof, site_of }
import ./site_file { SiteFile, Transmitter }

test "the sample site has no overload" { expect report_on(sample()).overloads.is_empty() }

test "overloads are listed whatever the limit, and whether or not a product lands" {
  var file = sample()
  for edit coupling in file.couplings { coupling.isolation_db = 30.0 }
  report = report_on(file)
  expect overloads(report)
    == ["fire by sheriff at 20.00", "fire by roads at 17.00", "fire by taxi at 14.00"]
  expect report.products.map(product => "{product.level_dbm}") == ["39.00", "37.02", "37.00"]
  expect report_on(file, limit: 0) == Report { ..report, products: [], left_out: 3 }

  alone = report_on(file, ["sheriff"])
  expect overloads(alone) == ["fire by sheriff at 20.00"] and alone.products.is_empty()
  expect report_on(file, ["pager"]) == empty_report
}

fn overloads_with_north_at(isolation_db: site_file.Loss) -> List<Text> {
  var file = sample()
  file.couplings[0].isolation_db = isolation_db
  overloads(report_on(file))
}

test overloads_with_north_at {
  50.0   => ["fire by sheriff at 0.00"]
  50.004 => ["fire by sheriff at 0.00"]
  50.006 => []
  50.01  => []
}

test "the lower intercept sets the overload point" {
  var file = sample()
  file.receivers[0].iip5_dbm = -8.0
  expect overloads(report_on(file)) == ["fire by sheriff at -15.00", "fire by roads at -18.00"]
}

test "a carrier that's exactly at the overload point overloads, even on half a hundredth" {
  var file = sample()
  file.transmitters[0].power_dbm = 30.005
  file.couplings[0].isolation_db = 30.0
  file.receivers[0].iip3_dbm = 10.005
  expect overloads(report_on(file, ["sheriff"])) == ["fire by sheriff at 0.00"]
}

test "overloads that tie go by the receiver's name, and then the transmitter's" {
  var file = sample()
  file.couplings[0].isolation_db = 50.0
  file.transmitters[1].power_dbm = 50.0
  file.receivers.push(site_file.Receiver { ..file.receivers[0], name: "ambulance" })
  expect overloads(report_on(file)) == [
    "ambulance by roads at 0.00",
    "ambulance by sheriff at 0.00",
    "fire by roads at 0.00",
    "fire by sheriff at 0.00",
  ]
}

test "overloads agree with the plain rule, at and around the overload point, whatever the limit" {
  var rng = random.new(each(0..200))
  var file = SiteFile {}, keyed = Set<Text>()
  (point, loss) = (rng.below(41) - 20, 20 + rng.below(60))
  for at in 0..5 {
    frequency = [899, 900, 990, 1000, 1100, 1101][rng.below(6)]
    transmitter = on_mast("t{at}", frequency, near(point + loss, edit rng))
    file.transmitters.push(Transmitter { ..transmitter, antenna: "m{rng.below(2)}" })
    if rng.below(4) > 0 { keyed.add(transmitter.name) }
  }

  for at in 0..3 {
    (lower, higher) = (near(point + 10, edit rng), near(point + 15, edit rng))
    receiver = Receiver { ..on_roof("r{at}", 980 + at * 10), antenna: "r{at}", iip3_dbm: lower }
    file.receivers.push(match rng.below(3) {
      0 => receiver
      1 => Receiver { ..receiver, iip5_dbm: higher }
      else => Receiver { ..receiver, iip3_dbm: higher, iip5_dbm: lower }
    })

    for mast in ["m0", "m1"] {
      file.couplings.push(coupling(mast, "r{at}", near(loss, edit rng)))
    }
  }

  site = Site.of([file])
  limits: List<Size?> = [none, 0, 1]
  for limit in limits {
    expect flag(site, keyed, limit).overloads == plain_overloads(site, keyed)
  }
}

fn on_channel(transmitters: [site_file.Transmitter], receivers: [Receiver]) -> List<Text> {
  site = site_of(transmitters, receivers)
  flag(site, site.transmitter_names(), 0).on_channel
    .map(each => "{each.receiver} {each.transmitter} {each.level_dbm}")
}

// The channel is centered on 1000 Hz.
fn is_listed(frequency: Hertz, bandwidth: Hertz, passband_top: Hertz) -> Bool {
  receiver = on_roof("fire", 1000, bandwidth, high_hz: passband_top)
  not on_channel([on_mast("a", frequency)], [receiver]).is_empty()
}

test is_listed {
  1000, 1, 1100  => true
  995, 10, 1100  => true
  1005, 10, 1100 => true
  994, 11, 1100  => false
  1006, 11, 1100 => false
  1005, 10, 1005 => true
  1005, 10, 1004 => false
}

test "carriers on a channel are rounded and ranked as overloads are, however weak" {
  transmitters = [
    on_mast("faint", 999, -1000.0),
    on_mast("b", 1000, 60.005),
    on_mast("a", 1001, 60.0),
    on_mast("loud", 1002, 60.015),
  ]

  expect on_channel(transmitters, [on_roof("police", 1001), on_roof("fire", 1000)]) == [
    "police loud 0.02",
    "fire a 0.00",
    "fire b 0.00",
    "police a 0.00",
    "police b 0.00",
    "fire faint -1060.00",
  ]
}

test "a limit neither drops nor counts a carrier on the channel" {
  var file = sample()
  file.couplings[0].isolation_db = 45.0
  file.receivers[0].channel_hz = 155_010_000
  report = report_on(file, ["sheriff"], limit: 0)
  expect overloads(report) == ["fire by sheriff at 5.00"] and report.left_out == 0
  expect report.on_channel
    == [CarrierOnChannel { receiver: "fire", transmitter: "sheriff", level_dbm: 5.00 }]
}

// The passband is from 900 to 1100 Hz, and each channel is partly inside it.
test "receivers whose centers are outside are named in order, whatever is keyed or left out" {
  site = site_of(
    [on_mast("a", 1000), on_mast("b", 1050)],
    [on_roof("d", 899, 10), on_roof("c", 900, 10), on_roof("b", 1100, 10), on_roof("a", 1101, 10)],
  )

  report = flag(site, site.transmitter_names(), 0)
  expect report.outside_passband == ["a", "d"] and report.left_out == 4
  expect flag(site, Set<Text>()).outside_passband == ["a", "d"]
}
