// Flags the products that each receiver's front end makes on its own channel.

import ./level { Level, estimate_level }
import ./mixing { Coefficient, Hertz, Part }
import ./site { Site }
import ./site_file { Receiver, Transmitter }

// One carrier's share of a product. In 2A - B, A's coefficient is 2 and B's is -1.
pub data Term { transmitter: Text, frequency_hz: Hertz, coefficient: Coefficient }

// A signal that a receiver's own front end makes on its channel.
pub data Product {
  receiver: Text,
  // 3 or 5.
  order: Int,
  frequency_hz: Int,
  // The estimated level, as a signal at the receiver's input.
  level_dbm: Level,
  // One for each carrier, from the lowest frequency to the highest.
  terms: List<Term>,
}

pub data Report {
  // The strongest products, strongest first.
  products: List<Product>,
  // How many weaker ones were left out, to keep to the caller's limit.
  left_out: Int,
}

// Returns the products of the keyed transmitters, or just the `limit` strongest.
pub fn flag(site: Site, keyed: Set<Text>, limit: Size? = none) -> Report {
  var products = List<Product>(), left_out = 0
  for receiver in site.receivers {
    report = flag_in(site, keyed, receiver, limit)
    left_out += report.left_out
    products.append(take report.products)
  }

  products.sort_by_int(product => -product.level_dbm.units)
  left_out += keep_first(edit products, limit)
  Report { products, left_out }
}

// A crowded receiver has millions of products, so those past the limit are dropped while they're
// still small combinations.
fn flag_in(site: Site, keyed: Set<Text>, receiver: Receiver, limit: Size?) -> Report {
  carriers = site.transmitters.filter(transmitter => {
    keyed.has(transmitter.name) and receiver.preselector.passes(transmitter.frequency_hz)
  })

  input_dbm = carriers.map(carrier => input_level(site, carrier, receiver))
  (low, high) = receiver.channel_edges()
  var found = mixing.products_between(carriers.map(carrier => carrier.frequency_hz), low, high)
  found.sort_by_int(parts => -estimate_level(receiver, input_dbm, parts).units)
  left_out = keep_first(edit found, limit)
  products = found.map(parts => {
    describe(receiver, carriers, parts, estimate_level(receiver, input_dbm, parts))
  })

  Report { products, left_out }
}

// Returns how many items it removed.
fn keep_first<T: Owned>(edit items: List<T>, limit: Size?) -> Int {
  before = items.size
  if limit is some(size) { items.truncate(size) }
  before - items.size
}

fn input_level(site: Site, carrier: Transmitter, receiver: Receiver) -> F64 {
  loss = site.isolation(carrier, receiver) else panic("a site has each coupling that's needed")
  carrier.power_dbm - loss
}

fn describe(
  receiver: Receiver,
  carriers: [Transmitter],
  parts: [Part],
  level_dbm: Level,
) -> Product {
  terms = parts.map(part => Term {
    transmitter: carriers[part.carrier].name,
    frequency_hz: carriers[part.carrier].frequency_hz,
    coefficient: part.coefficient,
  })

  Product {
    receiver: receiver.name,
    order: terms.sum(term => term.coefficient.abs()),
    frequency_hz: terms.sum(term => term.coefficient * term.frequency_hz),
    level_dbm,
    terms,
  }
}
