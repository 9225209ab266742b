// Joins a folder's files into one site, and refuses a site that they don't fully describe. It also
// makes a second site from one, with a receiver on another channel.

import ./mixing { Hertz }
import ./retune_rules
import ./site_file { Coupling, Loss, Receiver, SiteFile, Transmitter }
import ./site_rules

type Isolations = Map<(Text, Text), Loss>

// Why the files don't add up to a site.
pub type SiteError =
  | repeated_transmitter(name: Text)
  | repeated_receiver(name: Text)
  | conflicting_couplings(first_antenna: Text, second_antenna: Text)
  | missing_coupling(transmitter_antenna: Text, receiver_antenna: Text)
  | no_receivers
  | notch_on_channel(receiver: Text, frequency_hz: Hertz)

SiteError is Shown {
  fn text(self) -> Text {
    match self {
      :repeated_transmitter(name) => "two transmitters are named {name}"
      :repeated_receiver(name) => "two receivers are named {name}"
      :conflicting_couplings(a, b) => "antennas {a} and {b} are given two different isolations"
      :missing_coupling(a, b) => "no coupling is given between antennas {a} and {b}"
      :no_receivers => "the site files have no receivers"
      :notch_on_channel(name, hertz) => "the notch at {hertz} Hz covers some of {name}'s channel"
    }
  }
}

// Why a receiver wasn't retuned.
pub type RetuneError =
  | unknown_receiver(name: Text)
  | channel_reaches_zero(receiver: Text)
  | notch_on_channel(receiver: Text, frequency_hz: Hertz)

RetuneError is Shown {
  fn text(self) -> Text {
    match self {
      :unknown_receiver(name) => "no receiver is named \"{name}\""
      :channel_reaches_zero(name) => "{name}'s channel would reach down to 0 Hz"
      :notch_on_channel(name, hertz) =>
        "the notch at {hertz} Hz would cover some of {name}'s channel"
    }
  }
}

// All that a folder of site files describes. It never changes once it's loaded.
pub type Site {
  // Both lists are sorted, so that nothing depends on the order in which the files list things.
  pub readonly transmitters: List<Transmitter>,
  pub readonly receivers: List<Receiver>,
  isolations: Isolations,
}
  claim not @receivers.is_empty()
  claim is_in_order(@transmitters)
  claim @transmitters.all_distinct(transmitter => transmitter.name)
  claim @receivers.all_distinct(receiver => receiver.name)
  claim @receivers.sorted((a, b) => a.name < b.name)
  claim are_coupled(@transmitters, @receivers, @isolations)
  claim site_rules.have_open_channels(@receivers)

// By frequency, and then by name.
pub spec fn is_in_order(transmitters: [Transmitter]) -> Bool {
  every i in 0..transmitters.size {
    every j in 0..i {
      (transmitters[j].frequency_hz, transmitters[j].name)
        < (transmitters[i].frequency_hz, transmitters[i].name)
    }
  }
}

spec fn are_coupled(
  transmitters: [Transmitter],
  receivers: [Receiver],
  isolations: Isolations,
) -> Bool {
  every receiver in receivers {
    every transmitter in transmitters {
      if site_rules.is_in_passband(transmitter, receiver) {
        isolations.has(antenna_pair(transmitter.antenna, receiver.antenna))
      }
    }
  }
}

pub fn Site.of(files: [SiteFile]) -> Site fails SiteError {
  claim succeeds == site_rules.describe_a_site(files)
  claim if succeeds { site_rules.is_made_of(result, files) }

  var transmitters = files.flat_map(file => file.transmitters)
  if find_repeat(transmitters.map(transmitter => transmitter.name)) is some(name) {
    fail :repeated_transmitter(name)
  }

  var receivers = files.flat_map(file => file.receivers)
  if find_repeat(receivers.map(receiver => receiver.name)) is some(name) {
    fail :repeated_receiver(name)
  }

  transmitters.sort_by(each => (each.frequency_hz, each.name[..]))
  receivers.sort_by(receiver => receiver.name[..])
  isolations = index_couplings(files.flat_map(file => file.couplings))
  check_couplings(transmitters, receivers, isolations)
  check_notches(receivers)

  // It would look clean, with nothing checked. Any other fault in the files is reported first.
  if receivers.is_empty() { fail :no_receivers }
  Site { transmitters, receivers, isolations }
}

// Returns the names that a report of keyed transmitters may have.
export fn Site.transmitter_names(self) -> Set<Text> {
  claim site_rules.are_transmitter_names(result, self)

  Set.of(@transmitters.map(transmitter => Text(transmitter.name)))
}

// Returns a second site, where the receiver with this name has its channel centered on
// `channel_hz`. All else is the same, and this site isn't changed.
export fn Site.retune(self, name: Str, channel_hz: Hertz) -> Site fails RetuneError uses nothing {
  claim never panics
  claim succeeds == retune_rules.can_retune(self, name, channel_hz)
  claim if succeeds { retune_rules.is_retuned(result, self, name, channel_hz) }

  at = @receivers.find_where(each => each.name == name) else fail :unknown_receiver(name)
  if @receivers[at].bandwidth_hz >= 2 * channel_hz { fail :channel_reaches_zero(name) }

  retuned = Receiver { ..@receivers[at], channel_hz }
  if retuned.notches.first_where(each => retuned.is_blocked_by(each)) is some(notch) {
    fail :notch_on_channel(name, notch.frequency_hz)
  }

  var receivers = copy @receivers
  receivers[at] = retuned
  Site { ..self, receivers }
}

// Returns the loss from a transmitter to a receiver. There always is one if the receiver's
// preselector passes that transmitter.
pub fn Site.isolation(self, transmitter: Transmitter, receiver: Receiver) -> Loss? {
  @isolations.get(antenna_pair(transmitter.antenna, receiver.antenna))
}

// The site has each coupling that this receiver needs, though it may not be one of the site's own.
pub spec fn Site.couples(self, receiver: Receiver) -> Bool {
  every transmitter in @transmitters {
    if site_rules.is_in_passband(transmitter, receiver) {
      @isolation(transmitter, receiver) is not none
    }
  }
}

// The two sites have the same transmitters and couplings, whatever their receivers.
pub spec fn Site.differs_only_in_receivers(self, other: Site) -> Bool {
  identical(@transmitters, other.transmitters) and identical(@isolations, other.isolations)
}

// Without a coupling, a carrier's products would have to be left out or given a made-up level.
fn check_couplings(transmitters: [Transmitter], receivers: [Receiver], isolations: Isolations)
    fails SiteError {
  claim succeeds == are_coupled(transmitters, receivers, isolations)

  for receiver in receivers {
    for transmitter in transmitters {
      if not receiver.preselector.passes(transmitter.frequency_hz) { continue }
      if not isolations.has(antenna_pair(transmitter.antenna, receiver.antenna)) {
        fail :missing_coupling(transmitter.antenna, receiver.antenna)
      }
    }
  }
}

fn check_notches(receivers: [Receiver]) fails SiteError {
  claim succeeds == site_rules.have_open_channels(receivers)

  for receiver in receivers {
    for notch in receiver.notches {
      if receiver.is_blocked_by(notch) { fail :notch_on_channel(receiver.name, notch.frequency_hz) }
    }
  }
}

// Two files may both give a coupling, as long as they agree.
fn index_couplings(couplings: [Coupling]) -> Isolations fails SiteError {
  claim succeeds == site_rules.agree(couplings)
  claim if succeeds { is_index_of(result, couplings) }

  var isolations = Isolations()
  for at, coupling in couplings {
    invariant is_index_of(isolations, couplings[..at])

    pair = antenna_pair(coupling.antennas.0, coupling.antennas.1)
    if isolations.get(pair) is some(known) and known != coupling.isolation_db {
      fail :conflicting_couplings(pair.0, pair.1)
    }

    isolations[pair] = coupling.isolation_db
  }

  isolations
}

spec fn is_index_of(isolations: Isolations, couplings: [Coupling]) -> Bool {
  every a: Text {
    every b: Text {
      site_rules.is_given(isolations.get(antenna_pair(a, b)), couplings, a, b)
    }
  }
}

fn antenna_pair(a: Str, b: Str) -> (Text, Text) {
  if a <= b { (a, b) } else { (b, a) }
}

fn find_repeat(names: [Text]) -> Text? {
  claim (result is none) == names.all_distinct(name => name)

  var seen = Set<Text>()
  for at, name in names {
    invariant every each: Text { seen.has(each) == names[..at].has(each) }

    if not seen.add(name) { return name }
  }

  none
}
