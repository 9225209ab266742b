// Short ways to describe a site in a test.

import ./mixing { Hertz }
import ./site { Site }
import ./site_file { Coupling, Dbm, Depth, Loss, Notch, Passband, Receiver, SiteFile, Transmitter }

pub fn on_mast(name: Str, frequency_hz: Hertz, power_dbm: Dbm = 40.0) -> Transmitter {
  Transmitter { name, antenna: "mast", frequency_hz, power_dbm }
}

pub fn on_roof(
  name: Str,
  channel_hz: Hertz,
  bandwidth_hz: Hertz = 2,
  low_hz: Hertz = 900,
  high_hz: Hertz = 1100,
) -> Receiver {
  Receiver {
    name,
    antenna: "roof",
    channel_hz,
    bandwidth_hz,
    preselector: Passband { low_hz, high_hz },
  }
}

pub fn coupling(a: Str, b: Str, isolation_db: Loss) -> Coupling {
  Coupling { antennas: (a, b), isolation_db }
}

pub fn notch(frequency_hz: Hertz, width_hz: Hertz = 200_000, depth_db: Depth = 25.0) -> Notch {
  Notch { frequency_hz, width_hz, depth_db }
}

pub fn site_of(transmitters: [Transmitter], receivers: [Receiver]) -> Site {
  Site.of([SiteFile { transmitters, receivers, couplings: [coupling("mast", "roof", 60.0)] }])
}
