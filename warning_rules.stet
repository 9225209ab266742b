// The rules for overloads, and for the warnings that a channel can't be used. They call none of the
// code that they judge.

import ./level { Level }
import ./level_rules
import ./site { Site }
import ./site_file { Receiver, Transmitter }
import ./warnings { CarrierOnChannel, CarrierWarning, Overload }

// The transmitter is keyed, the preselector passes it, and it arrives at this level, which is at or
// above the receiver's overload point.
pub spec fn overloads_at(
  level_dbm: Level,
  transmitter: Transmitter,
  receiver: Receiver,
  site: Site,
  keyed: Set<Text>,
) -> Bool {
  keyed.has(transmitter.name)
    and receiver.preselector.low_hz <= transmitter.frequency_hz <= receiver.preselector.high_hz
    and site.isolation(transmitter, receiver) is some(loss)
    and level_rules.to_hundredths(level_rules.arriving_dbm(transmitter, loss, receiver))
      == level_dbm
    and level_rules.overload_point(receiver) is some(point)
    and level_dbm >= point
}

pub spec fn is_overload_of(
  overload: Overload,
  receiver: Receiver,
  site: Site,
  keyed: Set<Text>,
) -> Bool {
  overload.receiver == receiver.name and any transmitter in site.transmitters {
    overload.transmitter == transmitter.name
      and overloads_at(overload.level_dbm, transmitter, receiver, site, keyed)
  }
}

// Every overload is listed, and nothing else is.
pub spec fn are_the_overloads(overloads: [Overload], site: Site, keyed: Set<Text>) -> Bool {
  every overload: Overload {
    overloads.has(overload)
      == any receiver in site.receivers { is_overload_of(overload, receiver, site, keyed) }
  }
}

// It's keyed, inside the passband and within the channel's edges, however weak it is.
pub spec fn is_on_channel(transmitter: Transmitter, receiver: Receiver, keyed: Set<Text>) -> Bool {
  keyed.has(transmitter.name)
    and receiver.preselector.low_hz <= transmitter.frequency_hz <= receiver.preselector.high_hz
    and 2 * (transmitter.frequency_hz - receiver.channel_hz).abs() <= receiver.bandwidth_hz
}

// The center of its channel is outside its passband.
pub spec fn is_outside_passband(receiver: Receiver) -> Bool {
  receiver.channel_hz < receiver.preselector.low_hz
    or receiver.channel_hz > receiver.preselector.high_hz
}

// The names of those that are, in the same order.
pub spec fn names_outside_passband(receivers: [Receiver]) -> [Text] {
  receivers.filter(each => is_outside_passband(each)).map(each => Text(each.name))
}

// It names the receiver and a transmitter that's on its channel, with the level that arrives.
pub spec fn is_true_of(
  carrier: CarrierOnChannel,
  receiver: Receiver,
  site: Site,
  keyed: Set<Text>,
) -> Bool {
  carrier.receiver == receiver.name and any transmitter in site.transmitters {
    carrier.transmitter == transmitter.name
      and is_on_channel(transmitter, receiver, keyed)
      and site.isolation(transmitter, receiver) is some(loss)
      and level_rules.to_hundredths(level_rules.arriving_dbm(transmitter, loss, receiver))
        == carrier.level_dbm
  }
}

pub spec fn misses_none(
  carriers: [CarrierOnChannel],
  receiver: Receiver,
  site: Site,
  keyed: Set<Text>,
) -> Bool {
  every transmitter in site.transmitters {
    if is_on_channel(transmitter, receiver, keyed) {
      any carrier in carriers {
        carrier.receiver == receiver.name and carrier.transmitter == transmitter.name
      }
    }
  }
}

// Every carrier on this receiver's channel is listed, and nothing else is.
pub spec fn are_on_channel_of(
  carriers: [CarrierOnChannel],
  receiver: Receiver,
  site: Site,
  keyed: Set<Text>,
) -> Bool {
  (every carrier in carriers { is_true_of(carrier, receiver, site, keyed) })
    and misses_none(carriers, receiver, site, keyed)
}

// Every carrier on any receiver's channel is listed, and nothing else is.
pub spec fn are_on_channels(carriers: [CarrierOnChannel], site: Site, keyed: Set<Text>) -> Bool {
  (every carrier in carriers {
    any receiver in site.receivers { is_true_of(carrier, receiver, site, keyed) }
  }) and every receiver in site.receivers { misses_none(carriers, receiver, site, keyed) }
}

// The strongest come first. Ties go by the receiver's name, and then the transmitter's.
pub spec fn are_ranked_once_each<Reason>(carriers: [CarrierWarning<Reason>]) -> Bool {
  carriers.all_distinct(carrier => (carrier.receiver, carrier.transmitter))
    and carriers.sorted((a, b) => {
      a.level_dbm > b.level_dbm
        or (a.level_dbm == b.level_dbm
          and (a.receiver, a.transmitter) < (b.receiver, b.transmitter))
    })
}
