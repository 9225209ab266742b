// The rules that a report's products are proved to keep. They're worded from the spec, and call
// none of the code that they judge.

import ./level { Level }
import ./level_rules { Arrival }
import ./products { Product, Term }
import ./site { Site }
import ./site_file { Receiver }
import ./warning_rules
import ./warnings { Overload }

// The term is one of the site's transmitters, which is keyed and which the preselector passes.
pub spec fn reaches(term: Term, receiver: Receiver, site: Site, keyed: Set<Text>) -> Bool {
  keyed.has(term.transmitter)
    and receiver.preselector.low_hz <= term.frequency_hz <= receiver.preselector.high_hz
    and any transmitter in site.transmitters {
      transmitter.name == term.transmitter and transmitter.frequency_hz == term.frequency_hz
    }
}

// Each carrier appears once, by frequency and then by name, so two lists of terms that differ are
// different combinations.
pub spec fn is_canonical(terms: [Term]) -> Bool {
  (every term in terms { term.coefficient != 0 }) and every i in 0..terms.size {
    every j in 0..i {
      (terms[j].frequency_hz, terms[j].transmitter) < (terms[i].frequency_hz, terms[i].transmitter)
    }
  }
}

pub spec fn order_of(terms: [Term]) -> Int { terms.sum(term => term.coefficient.abs()) }

pub spec fn frequency_of(terms: [Term]) -> Int {
  terms.sum(term => term.coefficient * term.frequency_hz)
}

// The receiver's front end makes this combination, on its own channel.
pub spec fn is_generated(terms: [Term], receiver: Receiver, site: Site, keyed: Set<Text>) -> Bool {
  is_canonical(terms)
    and (every term in terms { reaches(term, receiver, site, keyed) })
    and order_of(terms) is 3 | 5
    and 2 * (frequency_of(terms) - receiver.channel_hz).abs() <= receiver.bandwidth_hz
}

// A term that `reaches` the receiver has a transmitter and an isolation, so the 0 is never used.
pub spec fn input_dbm(term: Term, receiver: Receiver, site: Site) -> F64 {
  transmitter = site.transmitters.first_where(each => each.name == term.transmitter) else return 0.0
  loss = site.isolation(transmitter, receiver) else return 0.0
  level_rules.arriving_dbm(transmitter, loss, receiver)
}

pub spec fn arrivals_of(terms: [Term], receiver: Receiver, site: Site) -> [Arrival] {
  terms.map(term => Arrival { coefficient: term.coefficient, dbm: input_dbm(term, receiver, site) })
}

pub spec fn level_of(terms: [Term], receiver: Receiver, site: Site) -> Level? {
  opaque

  level_rules.level_of(arrivals_of(terms, receiver, site), receiver)
}

pub spec fn is_true_of(product: Product, receiver: Receiver, site: Site, keyed: Set<Text>) -> Bool {
  product.receiver == receiver.name
    and is_generated(product.terms, receiver, site, keyed)
    and product.order == order_of(product.terms)
    and product.frequency_hz == frequency_of(product.terms)
    and level_of(product.terms, receiver, site) == product.level_dbm
}

pub spec fn lists(products: [Product], receiver: Receiver, terms: [Term]) -> Bool {
  any product in products { product.receiver == receiver.name and product.terms == terms }
}

pub spec fn flags_nothing_false(products: [Product], site: Site, keyed: Set<Text>) -> Bool {
  every product in products {
    any receiver in site.receivers { is_true_of(product, receiver, site, keyed) }
  }
}

pub spec fn misses_nothing(products: [Product], site: Site, keyed: Set<Text>) -> Bool {
  every receiver in site.receivers {
    every terms: List<Term> {
      if is_generated(terms, receiver, site, keyed) { lists(products, receiver, terms) }
    }
  }
}

pub spec fn counts_each_once(products: [Product]) -> Bool {
  products.all_distinct(product => (product.receiver, product.terms))
}

// What decides a product's place in a report.
pub spec data Rank { level_dbm: Level, receiver: Text, order: Int }

pub spec fn rank_of(product: Product) -> Rank {
  Rank { level_dbm: product.level_dbm, receiver: product.receiver, order: product.order }
}

// The stronger comes first. Ties go by the receiver's name, and then third order before fifth.
pub spec fn outranks(a: Rank, b: Rank) -> Bool {
  a.level_dbm > b.level_dbm
    or (a.level_dbm == b.level_dbm and (a.receiver, a.order) < (b.receiver, b.order))
}

pub spec fn is_ranked(products: [Product]) -> Bool {
  products.sorted((a, b) => outranks(rank_of(a), rank_of(b)))
}

// The rank that this combination's product has, or would have if it were listed.
pub spec fn rank_for(terms: [Term], receiver: Receiver, site: Site) -> Rank? {
  level_dbm = level_of(terms, receiver, site) else return none
  Rank { level_dbm, receiver: receiver.name, order: order_of(terms) }
}

pub spec fn is_listed_or_last(
  products: [Product],
  receiver: Receiver,
  terms: [Term],
  site: Site,
) -> Bool {
  lists(products, receiver, terms)
    or (rank_for(terms, receiver, site) is some(rank) and outranks_none(rank, products))
}

pub spec fn outranks_none(rank: Rank, products: [Product]) -> Bool {
  every product in products { not outranks(rank, rank_of(product)) }
}

// No product that's left out should have come before one that's listed.
pub spec fn keeps_the_strongest(products: [Product], site: Site, keyed: Set<Text>) -> Bool {
  every receiver in site.receivers {
    every terms: List<Term> {
      if is_generated(terms, receiver, site, keyed) {
        is_listed_or_last(products, receiver, terms, site)
      }
    }
  }
}

// These are all of the products, once each, as a report without a limit has them.
pub spec fn is_whole(products: [Product], site: Site, keyed: Set<Text>) -> Bool {
  flags_nothing_false(products, site, keyed)
    and misses_nothing(products, site, keyed)
    and counts_each_once(products)
}

pub spec fn counts_the_rest(
  products: [Product],
  left_out: Int,
  site: Site,
  keyed: Set<Text>,
) -> Bool {
  every whole: List<Product> {
    if is_whole(whole, site, keyed) { products.size + left_out == whole.size }
  }
}

// Products are only left out of a report that's full.
pub spec fn keeps_to(products: [Product], left_out: Int, limit: Size?) -> Bool {
  left_out >= 0
    and (if limit is some(size) { products.size <= size })
    and if left_out > 0 { limit is some(size) and products.size == size }
}

// A receiver's products and overloads don't depend on the site's other receivers, or on their
// notches.
pub proof fn other_receivers_are_ignored(receiver: Receiver, a: Site, b: Site, keyed: Set<Text>) {
  require identical(a.transmitters, b.transmitters)
  require every transmitter in a.transmitters {
    identical(a.isolation(transmitter, receiver), b.isolation(transmitter, receiver))
  }

  claim every product: Product {
    is_true_of(product, receiver, a, keyed) == is_true_of(product, receiver, b, keyed)
  }

  claim every overload: Overload {
    warning_rules.is_overload_of(overload, receiver, a, keyed)
      == warning_rules.is_overload_of(overload, receiver, b, keyed)
  }

  prove every term: Term {
    identical(input_dbm(term, receiver, a), input_dbm(term, receiver, b))
  }

  prove every terms: List<Term> { level_of(terms, receiver, a) == level_of(terms, receiver, b) }
}
