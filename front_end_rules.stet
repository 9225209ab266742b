// What's proved of the carriers that a search is given, in the words of rules.stet. These call none
// of the code that they judge.

import ./mixing { Part }
import ./products { Term }
import ./rules
import ./site { Site, is_in_order }
import ./site_file { Receiver, Transmitter }

pub spec fn is_term_of(term: Term, carrier: Transmitter) -> Bool {
  carrier.name == term.transmitter and carrier.frequency_hz == term.frequency_hz
}

// A list in a proof may have any size, but a part's position has to fit in a Size. So this also
// says that there are no more carriers than a real list has room for.
pub spec fn are_those_reaching(
  carriers: [Transmitter],
  receiver: Receiver,
  site: Site,
  keyed: Set<Text>,
) -> Bool {
  carriers.size <= 1 << 48 and is_in_order(carriers) and every term: Term {
    rules.reaches(term, receiver, site, keyed)
      == any carrier in carriers { is_term_of(term, carrier) }
  }
}

pub spec fn is_input_of(dbm: F64, carrier: Transmitter, receiver: Receiver, site: Site) -> Bool {
  every term: Term {
    if is_term_of(term, carrier) { identical(dbm, rules.input_dbm(term, receiver, site)) }
  }
}

pub spec fn are_inputs_of(
  input_dbm: [F64],
  carriers: [Transmitter],
  receiver: Receiver,
  site: Site,
) -> Bool {
  input_dbm.size == carriers.size
    and every at, carrier in carriers { is_input_of(input_dbm[at], carrier, receiver, site) }
}

pub spec fn lands_in(parts: [Part], receiver: Receiver, carriers: [Transmitter]) -> Bool {
  reach = receiver.bandwidth_hz / 2
  frequencies = carriers.map(carrier => carrier.frequency_hz)
  mixing.lands(parts, frequencies, receiver.channel_hz - reach, receiver.channel_hz + reach)
}
