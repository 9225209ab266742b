// Finds what may make a channel useless though no product lands on it: a carrier that overloads its
// receiver, a carrier that's right on it, and a preselector that doesn't pass it.

import ./front_end { input_level, is_carrier_in }
import ./level { Level }
import ./site { Site }
import ./site_file { Receiver }
import ./warning_rules

// A carrier that a receiver is warned of. `Reason` holds nothing, and only keeps the two kinds
// apart, so that the daemon gets a struct for each.
pub data CarrierWarning<Reason> {
  receiver: Text,
  transmitter: Text,
  // The carrier's level at the receiver's input.
  level_dbm: Level,
}

pub data TooStrong {}
pub data OnChannel {}

// A carrier that's too strong for a receiver's front end, so that the levels of that receiver's
// products can't be trusted.
pub type Overload = CarrierWarning<TooStrong>

// A keyed carrier that the preselector passes, and that's within a receiver's channel.
pub type CarrierOnChannel = CarrierWarning<OnChannel>

// Returns every receiver's overloads, strongest first.
pub fn find_overloads(site: Site, keyed: Set<Text>) -> List<Overload> {
  claim warning_rules.are_the_overloads(result, site, keyed)
  claim warning_rules.are_ranked_once_each(result)

  var found = List<Overload>()
  for at, receiver in site.receivers {
    invariant found.all_distinct(overload => (overload.receiver, overload.transmitter))
    invariant every overload: Overload {
      found.has(overload) == any i in 0..at {
        warning_rules.is_overload_of(overload, site.receivers[i], site, keyed)
      }
    }

    found.append(overloads_in(site, keyed, receiver))
  }

  rank(edit found)
  found
}

// Returns one receiver's overloads, in the site's order.
pub fn overloads_in(site: Site, keyed: Set<Text>, receiver: Receiver) -> List<Overload> {
  proved require site.couples(receiver)

  claim result.all_distinct(overload => overload.transmitter)
  claim every overload: Overload {
    result.has(overload) == warning_rules.is_overload_of(overload, receiver, site, keyed)
  }

  point = level.overload_point(receiver)
  var overloads = List<Overload>()
  for at, each in site.transmitters {
    invariant overloads.all_distinct(overload => overload.transmitter)
    invariant every overload: Overload {
      overloads.has(overload)
        == (overload.receiver == receiver.name and any i in 0..at {
          overload.transmitter == site.transmitters[i].name
            and warning_rules.overloads_at(
              overload.level_dbm,
              site.transmitters[i],
              receiver,
              site,
              keyed,
            )
        })
    }

    if not is_carrier_in(each, keyed, receiver) { continue }
    level_dbm = level.round_level(input_level(site, each, receiver))
    if level_dbm >= point {
      overloads.push(Overload { receiver: receiver.name, transmitter: each.name, level_dbm })
    }
  }

  overloads
}

// Returns the carriers on every receiver's channel, strongest first.
pub fn find_on_channel(site: Site, keyed: Set<Text>) -> List<CarrierOnChannel> {
  claim warning_rules.are_on_channels(result, site, keyed)
  claim warning_rules.are_ranked_once_each(result)

  var found = List<CarrierOnChannel>()
  for at, receiver in site.receivers {
    invariant found.all_distinct(carrier => (carrier.receiver, carrier.transmitter))
    invariant every i in 0..at {
      warning_rules.misses_none(found, site.receivers[i], site, keyed)
    }

    invariant every carrier in found {
      any i in 0..at {
        warning_rules.is_true_of(carrier, site.receivers[i], site, keyed)
      }
    }

    found.append(on_channel_in(site, keyed, receiver))
  }

  rank(edit found)
  found
}

// Returns the carriers on one receiver's channel, strongest first.
pub fn on_channel_in(site: Site, keyed: Set<Text>, receiver: Receiver) -> List<CarrierOnChannel> {
  proved require site.couples(receiver)

  claim warning_rules.are_on_channel_of(result, receiver, site, keyed)
  claim warning_rules.are_ranked_once_each(result)

  (low, high) = receiver.channel_edges()
  carriers = site.transmitters.filter(each => {
    low <= each.frequency_hz <= high and is_carrier_in(each, keyed, receiver)
  })

  var found = carriers.map(carrier => CarrierOnChannel {
    receiver: receiver.name,
    transmitter: carrier.name,
    level_dbm: level.round_level(input_level(site, carrier, receiver)),
  })

  rank(edit found)
  found
}

// Returns the names of the receivers whose channel's center is outside their passband, in order.
pub fn find_outside_passband(site: Site) -> List<Text> {
  claim result == warning_rules.names_outside_passband(site.receivers)

  site.receivers.filter(each => each.is_outside_passband()).map(each => Text(each.name))
}

// Puts the strongest first. Ties go by the receiver's name, and then the transmitter's.
fn rank<Reason>(edit warnings: List<CarrierWarning<Reason>>) {
  warnings.sort_by(each => (-each.level_dbm, each.receiver[..], each.transmitter[..]))
}
