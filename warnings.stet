// Finds the carriers that are right on a receiver's channel. They make it useless, though they
// aren't products, and needn't be overloads.

import ./front_end { input_level, is_carrier_in }
import ./level { Level }
import ./site { Site }
import ./site_file { Receiver }
import ./warning_rules

// A keyed carrier that the preselector passes, and that's within a receiver's channel.
pub data CarrierOnChannel {
  receiver: Text,
  transmitter: Text,
  // The carrier's level at the receiver's input.
  level_dbm: Level,
}

// Returns the carriers on one receiver's channel, strongest first.
pub fn on_channel_in(site: Site, keyed: Set<Text>, receiver: Receiver) -> List<CarrierOnChannel> {
  proved require site.couples(receiver)

  claim warning_rules.are_on_channel_of(result, receiver, site, keyed)
  claim warning_rules.are_ranked_once_each(result)

  (low, high) = receiver.channel_edges()
  carriers = site.transmitters.filter(each => {
    low <= each.frequency_hz <= high and is_carrier_in(each, keyed, receiver)
  })

  var found = carriers.map(carrier => CarrierOnChannel {
    receiver: receiver.name,
    transmitter: carrier.name,
    level_dbm: level.round_level(input_level(site, carrier, receiver)),
  })

  rank(edit found)
  found
}

// Puts them in the order that overloads have.
pub fn rank(edit carriers: List<CarrierOnChannel>) {
  carriers.sort_by(each => (-each.level_dbm, each.receiver[..], each.transmitter[..]))
}
