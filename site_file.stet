// What a site file holds, and how it's read.

import json { Json }
import ./level_rules
import ./mixing { Hertz }
import ./site_rules

// A name is printed as it is, so a control character in one could forge a line of a report.
pub type Name = Text
  where not it.is_blank(), "can't be blank", not it.has_controls(), "can't have a control character"

// These ranges are far wider than any radio needs, and keep an estimated level finite.
pub type Dbm = F64 where -1000.0 <= it <= 1000.0, "must be -1000 to 1000"
pub type Loss = F64 where 0.0 <= it <= 1000.0, "is a loss, so it must be 0 to 1000"
pub type Depth = F64 where 1.0 <= it <= 200.0, "must be 1 to 200"

pub data Transmitter { name: Name, antenna: Name, frequency_hz: Hertz, power_dbm: Dbm }

pub data Passband { low_hz: Hertz, high_hz: Hertz }
  where low_hz <= high_hz, "has its low edge above its high edge"

pub fn Passband.passes(self, frequency: Hertz) -> Bool { @low_hz <= frequency <= @high_hz }

// A filter ahead of one receiver. It's modeled as flat across its width.
pub data Notch { frequency_hz: Hertz, width_hz: Hertz, depth_db: Depth }

pub fn Notch.covers(self, frequency: Hertz) -> Bool {
  (frequency - @frequency_hz).abs() <= @width_hz / 2
}

pub data Receiver {
  name: Name,
  antenna: Name,
  channel_hz: Hertz,  // The center of the channel.
  bandwidth_hz: Hertz,
  preselector: Passband,
  iip3_dbm: Dbm = 10.0,
  iip5_dbm: Dbm? = none,  // If it isn't given, it's the same as `iip3_dbm`.
  notches: List<Notch> = [],
  floor_dbm: Dbm = -120.0,  // A product is harmful if it's above this.
} where bandwidth_hz < 2 * channel_hz, "has a channel that reaches down to 0 Hz"

// Returns the lowest and highest whole hertz in the channel. An odd bandwidth puts each edge on a
// half, and the hertz beyond it is outside.
pub fn Receiver.channel_edges(self) -> (Int, Int) {
  (@channel_hz - @bandwidth_hz / 2, @channel_hz + @bandwidth_hz / 2)
}

pub fn Receiver.is_outside_passband(self) -> Bool { not @preselector.passes(@channel_hz) }

// Whether the notch covers any whole hertz of the channel.
pub fn Receiver.is_blocked_by(self, notch: Notch) -> Bool {
  claim result == not site_rules.spares_channel(notch, self)

  (low, high) = @channel_edges()
  spec nearest = max(low, min(notch.frequency_hz, high))
  prove if site_rules.spares_channel(notch, self) { not level_rules.is_covered(nearest, notch) }
  low - notch.width_hz / 2 <= notch.frequency_hz <= high + notch.width_hz / 2
}

// The loss between two antennas, which is the same in both directions.
pub data Coupling { antennas: (Name, Name), isolation_db: Loss }

pub data SiteFile {
  transmitters: List<Transmitter> = [],
  receivers: List<Receiver> = [],
  couplings: List<Coupling> = [],
}

SiteFile is Json

// Hidden files are left out, since editors and file sharing leave those beside the real ones.
pub fn is_site_file(name: Str) -> Bool {
  name.lower_ascii().ends_with(".json") and not name.starts_with(".")
}

// An unknown field is refused, since a misspelled "transmitters" would make a site look clean.
pub fn parse(contents: [u8]) -> SiteFile fails json.Error { json.decode_strict<SiteFile>(contents) }
