// Finds the carriers that reach a receiver's front end, and how strong they are there. Reports and
// plans both start from these.

import ./front_end_rules { are_inputs_of, are_those_reaching, lands_in }
import ./level
import ./level_rules
import ./mixing { Collector, Combination }
import ./search
import ./site { Site, is_in_order }
import ./site_file { Receiver, Transmitter }
import ./site_rules

// What there is to mix in one receiver.
pub data FrontEnd {
  carriers: List<Transmitter>,
  // Each carrier's level at the receiver's input.
  input_dbm: List<F64>,
}

pub fn FrontEnd.new(site: Site, keyed: Set<Text>, receiver: Receiver) -> FrontEnd {
  proved require site.couples(receiver)

  claim are_those_reaching(result.carriers, receiver, site, keyed)
  claim are_inputs_of(result.input_dbm, result.carriers, receiver, site)

  carriers = carriers_in(site, keyed, receiver)
  input_dbm = carriers.map(carrier => input_level(site, carrier, receiver))
  FrontEnd { carriers, input_dbm }
}

// Offers the collector each combination of the carriers that lands on the receiver's channel.
pub fn FrontEnd.offer_products(self, receiver: Receiver, edit found: any Collector) {
  proved require is_in_order(@carriers)

  claim every parts: Combination {
    found.times_offered(parts)
      == (old found).times_offered(parts) + Int(lands_in(parts, receiver, @carriers))
  }

  (low, high) = receiver.channel_edges()
  search.offer_products(@carriers.map(carrier => carrier.frequency_hz), low, high, edit found)
}

// A transmitter reaches the front end if it's keyed, and the preselector passes it.
pub fn is_carrier_in(transmitter: Transmitter, keyed: Set<Text>, receiver: Receiver) -> Bool {
  receiver.preselector.passes(transmitter.frequency_hz) and keyed.has(transmitter.name)
}

// Returns the carriers that reach the receiver's front end.
pub fn carriers_in(site: Site, keyed: Set<Text>, receiver: Receiver) -> List<Transmitter> {
  claim are_those_reaching(result, receiver, site, keyed)
  claim every carrier in result {
    any each in site.transmitters { identical(each, carrier) }
  }

  claim result.all_distinct(carrier => carrier.name)
  claim every transmitter in site.transmitters {
    (keyed.has(transmitter.name) and site_rules.is_in_passband(transmitter, receiver))
      == any carrier in result { identical(carrier, transmitter) }
  }

  site.transmitters.filter(transmitter => is_carrier_in(transmitter, keyed, receiver))
}

// Returns a carrier's level at the receiver's input, after its coupling and any notches.
pub fn input_level(site: Site, carrier: Transmitter, receiver: Receiver) -> F64 {
  proved require any each in site.transmitters { identical(each, carrier) }
  proved require site.couples(receiver), site_rules.is_in_passband(carrier, receiver)

  claim never panics
  claim site.isolation(carrier, receiver) is some(loss)
    and identical(result, level_rules.arriving_dbm(carrier, loss, receiver))
  claim front_end_rules.is_input_of(result, carrier, receiver, site)

  loss = site.isolation(carrier, receiver) else panic("a site has each coupling that's needed")
  level.after_notches(carrier.power_dbm - loss, carrier.frequency_hz, receiver.notches)
}
