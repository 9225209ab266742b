// The rules for the warnings that a channel can't be used. They call none of the code that they
// judge.

import ./site_file { Receiver, Transmitter }

// It's keyed, inside the passband and within the channel's edges, however weak it is.
pub spec fn is_on_channel(transmitter: Transmitter, receiver: Receiver, keyed: Set<Text>) -> Bool {
  keyed.has(transmitter.name)
    and receiver.preselector.low_hz <= transmitter.frequency_hz <= receiver.preselector.high_hz
    and 2 * (transmitter.frequency_hz - receiver.channel_hz).abs() <= receiver.bandwidth_hz
}
