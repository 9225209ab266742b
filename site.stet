// Joins a folder's files into one site, and refuses a site that they don't fully describe.

import ./site_file { Coupling, Loss, Receiver, SiteFile, Transmitter }

// Why the files don't add up to a site.
pub type SiteError =
  | repeated_transmitter(name: Text)
  | repeated_receiver(name: Text)
  | conflicting_couplings(first_antenna: Text, second_antenna: Text)
  | missing_coupling(transmitter_antenna: Text, receiver_antenna: Text)

SiteError is Shown {
  fn text(self) -> Text {
    match self {
      :repeated_transmitter(name) => "two transmitters are named {name}"
      :repeated_receiver(name) => "two receivers are named {name}"
      :conflicting_couplings(a, b) => "antennas {a} and {b} are given two different isolations"
      :missing_coupling(a, b) => "no coupling is given between antennas {a} and {b}"
    }
  }
}

// All that a folder of site files describes. It never changes once it's loaded.
pub type Site {
  // Both lists are sorted, so that nothing depends on the order in which the files list things.
  pub readonly transmitters: List<Transmitter>,
  pub readonly receivers: List<Receiver>,
  isolations: Map<(Text, Text), Loss>,
}
  claim is_in_order(@transmitters)
  claim @transmitters.all_distinct(transmitter => transmitter.name)
  claim @receivers.all_distinct(receiver => receiver.name)

// By frequency, and then by name.
pub spec fn is_in_order(transmitters: [Transmitter]) -> Bool {
  every i in 0..transmitters.size {
    every j in 0..i {
      (transmitters[j].frequency_hz, transmitters[j].name)
        < (transmitters[i].frequency_hz, transmitters[i].name)
    }
  }
}

pub fn Site.of(files: [SiteFile]) -> Site fails SiteError {
  claim if succeeds {
    is_permutation(result.transmitters, files.flat_map(file => file.transmitters))
      and is_permutation(result.receivers, files.flat_map(file => file.receivers))
  }

  transmitters = files.flat_map(file => file.transmitters)
  if find_repeat(transmitters.map(transmitter => transmitter.name)) is some(name) {
    fail :repeated_transmitter(name)
  }

  receivers = files.flat_map(file => file.receivers)
  if find_repeat(receivers.map(receiver => receiver.name)) is some(name) {
    fail :repeated_receiver(name)
  }

  site = Site {
    transmitters: transmitters.sorted_by(each => (each.frequency_hz, each.name[..])),
    receivers: receivers.sorted_by(receiver => receiver.name[..]),
    isolations: index_couplings(files.flat_map(file => file.couplings)),
  }

  site.check_couplings()
  site
}

pub fn Site.transmitter_names(self) -> Set<Text> {
  claim every name: Text {
    result.has(name) == @transmitters.any(each => each.name == name)
  }

  Set.of(@transmitters.map(transmitter => Text(transmitter.name)))
}

// Returns the loss from a transmitter to a receiver. There always is one if the receiver's
// preselector passes that transmitter.
pub fn Site.isolation(self, transmitter: Transmitter, receiver: Receiver) -> Loss? {
  @isolations.get(antenna_pair(transmitter.antenna, receiver.antenna))
}

// Without a coupling, a carrier's products would have to be left out or given a made-up level.
fn Site.check_couplings(self) fails SiteError {
  for receiver in @receivers {
    for transmitter in @transmitters {
      if not receiver.preselector.passes(transmitter.frequency_hz) { continue }
      if @isolation(transmitter, receiver) is none {
        fail :missing_coupling(transmitter.antenna, receiver.antenna)
      }
    }
  }
}

// Two files may both give a coupling, as long as they agree.
fn index_couplings(couplings: [Coupling]) -> Map<(Text, Text), Loss> fails SiteError {
  var isolations = Map<(Text, Text), Loss>()
  for coupling in couplings {
    pair = antenna_pair(coupling.antennas.0, coupling.antennas.1)
    if isolations.get(pair) is some(known) and known != coupling.isolation_db {
      fail :conflicting_couplings(pair.0, pair.1)
    }

    isolations[pair] = coupling.isolation_db
  }

  isolations
}

fn antenna_pair(a: Str, b: Str) -> (Text, Text) {
  if a <= b { (a, b) } else { (b, a) }
}

fn find_repeat(names: [Text]) -> Text? {
  claim (result is none) == names.all_distinct(name => name)

  var seen = Set<Text>()
  for at, name in names {
    invariant every each: Text { seen.has(each) == names[..at].has(each) }

    if not seen.add(name) { return name }
  }

  none
}
