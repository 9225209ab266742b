// Flags the products that each receiver's front end makes on its own channel.

import ./level { Level, estimate_level }
import ./mixing { Coefficient, Hertz, Part }
import ./site { Site }
import ./site_file { Receiver, Transmitter }

// One carrier's share of a product. In 2A - B, A's coefficient is 2 and B's is -1.
pub data Term { transmitter: Text, frequency_hz: Hertz, coefficient: Coefficient }

// A signal that a receiver's own front end makes on its channel.
pub data Product {
  receiver: Text,
  // 3 or 5.
  order: Int,
  frequency_hz: Int,
  // The estimated level, as a signal at the receiver's input.
  level_dbm: Level,
  // One for each carrier, from the lowest frequency to the highest.
  terms: List<Term>,
}

// Returns the products of the keyed transmitters, strongest first.
pub fn flag(site: Site, keyed: Set<Text>) -> List<Product> {
  var products = List<Product>()
  for receiver in site.receivers { products.append(flag_in(site, keyed, receiver)) }
  products.sort_by_int(product => -product.level_dbm.units)
  products
}

fn flag_in(site: Site, keyed: Set<Text>, receiver: Receiver) -> List<Product> {
  carriers = site.transmitters.filter(transmitter => {
    keyed.has(transmitter.name) and receiver.preselector.passes(transmitter.frequency_hz)
  })

  input_dbm = carriers.map(carrier => input_level(site, carrier, receiver))
  (low, high) = receiver.channel_edges()
  combinations = mixing.products_between(carriers.map(carrier => carrier.frequency_hz), low, high)
  combinations.map(parts => {
    describe(receiver, carriers, parts, estimate_level(receiver, input_dbm, parts))
  })
}

fn input_level(site: Site, carrier: Transmitter, receiver: Receiver) -> F64 {
  loss = site.isolation(carrier, receiver) else panic("a site has each coupling that's needed")
  carrier.power_dbm - loss
}

fn describe(
  receiver: Receiver,
  carriers: [Transmitter],
  parts: [Part],
  level_dbm: Level,
) -> Product {
  terms = parts.map(part => Term {
    transmitter: carriers[part.carrier].name,
    frequency_hz: carriers[part.carrier].frequency_hz,
    coefficient: part.coefficient,
  })

  Product {
    receiver: receiver.name,
    order: terms.sum(term => term.coefficient.abs()),
    frequency_hz: terms.sum(term => term.coefficient * term.frequency_hz),
    level_dbm,
    terms,
  }
}
