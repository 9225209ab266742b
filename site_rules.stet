// The rules that a site is proved to keep, in terms of the files that it's made from.

import ./level_rules
import ./site { Site }
import ./site_file { Coupling, Loss, Notch, Receiver, SiteFile, Transmitter }

// The name ends in .json, in either case, and isn't hidden.
pub spec fn names_a_site_file(name: Str) -> Bool {
  name.lower_ascii().ends_with(".json") and name[0] != '.'
}

// The coupling is between these two antennas, in either direction.
pub spec fn joins(coupling: Coupling, a: Text, b: Text) -> Bool {
  (first, second) = coupling.antennas
  (first == a and second == b) or (first == b and second == a)
}

pub spec fn agree(couplings: [Coupling]) -> Bool {
  every one in couplings {
    every other in couplings {
      if joins(other, one.antennas.0, one.antennas.1) { other.isolation_db == one.isolation_db }
    }
  }
}

pub spec fn is_in_passband(transmitter: Transmitter, receiver: Receiver) -> Bool {
  receiver.preselector.low_hz <= transmitter.frequency_hz <= receiver.preselector.high_hz
}

// No whole hertz is both in the receiver's channel and covered by the notch.
pub spec fn spares_channel(notch: Notch, receiver: Receiver) -> Bool {
  every hertz: Int {
    if 2 * (hertz - receiver.channel_hz).abs() <= receiver.bandwidth_hz {
      not level_rules.is_covered(hertz, notch)
    }
  }
}

pub spec fn have_open_channels(receivers: [Receiver]) -> Bool {
  every receiver in receivers {
    every notch in receiver.notches { spares_channel(notch, receiver) }
  }
}

// The files have a receiver, and no repeated name, no contradiction, no gap and no notch on a
// channel.
pub spec fn describe_a_site(files: [SiteFile]) -> Bool {
  transmitters = files.flat_map(file => file.transmitters)
  receivers = files.flat_map(file => file.receivers)
  couplings = files.flat_map(file => file.couplings)
  not receivers.is_empty()
    and transmitters.all_distinct(transmitter => transmitter.name)
    and receivers.all_distinct(receiver => receiver.name)
    and have_open_channels(receivers)
    and agree(couplings)
    and every receiver in receivers {
      every transmitter in transmitters {
        if is_in_passband(transmitter, receiver) {
          any coupling in couplings { joins(coupling, transmitter.antenna, receiver.antenna) }
        }
      }
    }
}

// The site has all that the files give, and nothing else.
pub spec fn is_made_of(site: Site, files: [SiteFile]) -> Bool {
  is_permutation(site.transmitters, files.flat_map(file => file.transmitters))
    and is_permutation(site.receivers, files.flat_map(file => file.receivers))
    and every receiver in site.receivers {
      every transmitter in site.transmitters {
        is_given(
          site.isolation(transmitter, receiver),
          files.flat_map(file => file.couplings),
          transmitter.antenna,
          receiver.antenna,
        )
      }
    }
}

// `loss` is what each coupling between the two antennas says, and is none if there's no such one.
pub spec fn is_given(loss: Loss?, couplings: [Coupling], a: Text, b: Text) -> Bool {
  (loss is none or any coupling in couplings { joins(coupling, a, b) })
    and every coupling in couplings {
      if joins(coupling, a, b) { loss == coupling.isolation_db }
    }
}

// These are the names of all of the site's transmitters, and no others.
pub spec fn are_transmitter_names(names: Set<Text>, site: Site) -> Bool {
  every name: Text {
    names.has(name) == site.transmitters.any(each => each.name == name)
  }
}

pub spec fn names_only_transmitters(names: Set<Text>, site: Site) -> Bool {
  every name in names { site.transmitters.any(each => each.name == name) }
}

// A site is the same in whatever order its entries are listed, and in whichever of its files.
pub proof fn listing_order_is_ignored(a: Site, a_files: [SiteFile], b: Site, b_files: [SiteFile]) {
  require is_made_of(a, a_files), is_made_of(b, b_files)
  require is_permutation(
    a_files.flat_map(file => file.transmitters),
    b_files.flat_map(file => file.transmitters),
  )
  require is_permutation(
    a_files.flat_map(file => file.receivers),
    b_files.flat_map(file => file.receivers),
  )
  require is_permutation(
    a_files.flat_map(file => file.couplings),
    b_files.flat_map(file => file.couplings),
  )

  claim identical(a.transmitters, b.transmitters) and identical(a.receivers, b.receivers)
  claim every receiver in a.receivers {
    every transmitter in a.transmitters {
      a.isolation(transmitter, receiver) == b.isolation(transmitter, receiver)
    }
  }

  permutation_sorted(
    a.transmitters,
    b.transmitters,
    (x, y) => (x.frequency_hz, x.name) < (y.frequency_hz, y.name),
  )
  permutation_sorted(a.receivers, b.receivers, (x, y) => x.name < y.name)
  prove every receiver in a.receivers {
    every transmitter in a.transmitters {
      a.isolation(transmitter, receiver) == b.isolation(transmitter, receiver)
    }
  } by {
    losses_agree(
      a.isolation(transmitter, receiver),
      a_files.flat_map(file => file.couplings),
      b.isolation(transmitter, receiver),
      b_files.flat_map(file => file.couplings),
      transmitter.antenna,
      receiver.antenna,
    )
  }
}

proof fn losses_agree(
  loss: Loss?,
  couplings: [Coupling],
  other_loss: Loss?,
  reordered: [Coupling],
  a: Text,
  b: Text,
) {
  require is_given(loss, couplings, a, b), is_given(other_loss, reordered, a, b)
  require is_permutation(couplings, reordered)

  claim loss == other_loss
}
