import ./mixing { Hertz }
import ./products { flag }
import ./samples { on_mast, on_roof, site_of }

fn on_channel(transmitters: [site_file.Transmitter], receivers: [Receiver]) -> List<Text> {
  site = site_of(transmitters, receivers)
  flag(site, site.transmitter_names(), 0).on_channel
    .map(each => "{each.receiver} {each.transmitter} {each.level_dbm}")
}

// The channel is centered on 1000 Hz.
fn is_listed(frequency: Hertz, bandwidth: Hertz, passband_top: Hertz) -> Bool {
  receiver = on_roof("fire", 1000, bandwidth, high_hz: passband_top)
  not on_channel([on_mast("a", frequency)], [receiver]).is_empty()
}

test is_listed {
  1000, 1, 1100  => true
  995, 10, 1100  => true
  1005, 10, 1100 => true
  994, 11, 1100  => false
  1006, 11, 1100 => false
  1005, 10, 1005 => true
  1005, 10, 1004 => false
}

test "carriers on a channel are rounded and ranked as overloads are, however weak" {
  transmitters = [
    on_mast("faint", 999, -1000.0),
    on_mast("b", 1000, 60.005),
    on_mast("a", 1001, 60.0),
    on_mast("loud", 1002, 60.015),
  ]

  expect on_channel(transmitters, [on_roof("police", 1001), on_roof("fire", 1000)]) == [
    "police loud 0.02",
    "fire a 0.00",
    "fire b 0.00",
    "police a 0.00",
    "police b 0.00",
    "fire faint -1060.00",
  ]
}

// The passband is from 900 to 1100 Hz, and each channel is partly inside it.
test "receivers whose centers are outside are named in order, whatever is keyed or left out" {
  site = site_of(
    [on_mast("a", 1000), on_mast("b", 1050)],
    [on_roof("d", 899, 10), on_roof("c", 900, 10), on_roof("b", 1100, 10), on_roof("a", 1101, 10)],
  )

  report = flag(site, site.transmitter_names(), 0)
  expect report.outside_passband == ["a", "d"] and report.left_out == 4
  expect flag(site, Set<Text>()).outside_passband == ["a", "d"]
}
