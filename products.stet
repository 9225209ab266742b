// Flags the products that each receiver's front end makes on its own channel, and the carriers that
// overload it.

part proofs/products, proofs/ranking, proofs/counting, proofs/recounting

import ./front_end { FrontEnd }
import ./front_end_rules { are_inputs_of, are_those_reaching, is_term_of, lands_in }
import ./level { Level }
import ./level_rules
import ./mixing { Coefficient, Combination, Hertz, Part }
import ./plan { Counts }
import ./plan_rules
import ./rules
import ./shortlist { Estimate, Shortlist }
import ./site { Site, is_in_order }
import ./site_file { Receiver, Transmitter }
import ./tally { Tally, is_harmful }
import ./warning_rules
import ./warnings { CarrierOnChannel, Overload, overloads_in }

// One carrier's share of a product. In 2A - B, A's coefficient is 2 and B's is -1.
pub data Term { transmitter: Text, frequency_hz: Hertz, coefficient: Coefficient }

// A signal that a receiver's own front end makes on its channel.
pub data Product {
  receiver: Text,
  // 3 or 5.
  order: Int,
  frequency_hz: Int,
  // The estimated level, as a signal at the receiver's input.
  level_dbm: Level,
  // One for each carrier, from the lowest frequency to the highest.
  terms: List<Term>,
}

pub data Report {
  // Every overload, whatever the caller's limit, strongest first.
  overloads: List<Overload>,
  // Every carrier that's on a receiver's channel, whatever the limit, strongest first.
  on_channel: List<CarrierOnChannel>,
  // Every receiver whose channel's center is outside its passband, in order of name.
  outside_passband: List<Text>,
  // The strongest products, strongest first.
  products: List<Product>,
  // How many weaker products were left out, to keep to the caller's limit.
  left_out: Int,
}

// Returns the keyed transmitters' overloads and warnings, and their products or just the `limit`
// strongest.
pub fn flag(site: Site, keyed: Set<Text>, limit: Size? = none) -> Report {
  claim rules.flags_nothing_false(result.products, site, keyed)
  claim rules.keeps_the_strongest(result.products, site, keyed)
  claim rules.counts_the_rest(result, site, keyed)
  claim if result.left_out == 0 { rules.misses_nothing(result.products, site, keyed) }
  claim rules.counts_each_once(result.products)
  claim rules.is_ranked(result.products)
  claim rules.keeps_to(result, limit)
  claim warning_rules.are_the_overloads(result.overloads, site, keyed)
  claim warning_rules.are_ranked_once_each(result.overloads)
  claim warning_rules.are_on_channels(result.on_channel, site, keyed)
  claim warning_rules.are_ranked_once_each(result.on_channel)
  claim result.outside_passband == warning_rules.names_outside_passband(site.receivers)

  var overloads = List<Overload>(), products = List<Product>(), left_out = 0
  var on_channel = List<CarrierOnChannel>(), outside_passband = List<Text>()
  for at, receiver in site.receivers {
    invariant every product in products {
      any i in 0..at { rules.is_true_of(product, site.receivers[i], site, keyed) }
    }

    invariant rules.counts_each_once(products)
    invariant has_ties_in_order(products)
    invariant left_out >= 0 and if left_out > 0 { limit is some(size) and products.size >= size }
    invariant if left_out == 0 {
      every i in 0..at {
        every terms: List<Term> {
          if rules.is_generated(terms, site.receivers[i], site, keyed) {
            rules.lists(products, site.receivers[i], terms)
          }
        }
      }
    }

    invariant every i in 0..at { covers(products, site.receivers[i], site, keyed, limit) }
    invariant is_count_for(products.size + left_out, site.receivers[..at], site, keyed)
    invariant overloads.all_distinct(overload => (overload.receiver, overload.transmitter))
    invariant every overload: Overload {
      overloads.has(overload) == any i in 0..at {
        warning_rules.is_overload_of(overload, site.receivers[i], site, keyed)
      }
    }

    invariant on_channel.all_distinct(carrier => (carrier.receiver, carrier.transmitter))
    invariant every i in 0..at {
      warning_rules.misses_none(on_channel, site.receivers[i], site, keyed)
    }

    invariant every carrier in on_channel {
      any i in 0..at {
        warning_rules.is_true_of(carrier, site.receivers[i], site, keyed)
      }
    }

    invariant outside_passband == warning_rules.names_outside_passband(site.receivers[..at])

    report = flag_in(site, keyed, receiver, limit)
    spec more = report.products.size + report.left_out
    proof counts_add(products.size + left_out, more, at, site, keyed)
    prove every i in 0..at + 1 {
      covers(products + report.products, site.receivers[i], site, keyed, limit)
    } by {
      joining_covers(products, report.products, site.receivers[i], site, keyed, limit)
    }

    left_out += report.left_out
    products.append(take report.products)
    overloads.append(take report.overloads)
    on_channel.append(take report.on_channel)
    outside_passband.append(take report.outside_passband)
  }

  warnings.rank(edit overloads)
  warnings.rank(edit on_channel)

  proof all_are_counted(products.size + left_out, site, keyed)
  spec unsorted = products

  // The sort is stable, so ties stay by the receiver's name, with third order before fifth.
  products.sort_with((a, b) => a.level_dbm > b.level_dbm)
  spec sorted = products
  left_out += keep_first(edit products, limit)
  proof first_are_strongest(unsorted, sorted, products, site, keyed, limit)
  Report { overloads, on_channel, outside_passband, products, left_out }
}

// Returns one receiver's overloads and warnings, and its products or just the `limit` strongest.
fn flag_in(site: Site, keyed: Set<Text>, receiver: Receiver, limit: Size?) -> Report {
  proved require any each in site.receivers { identical(each, receiver) }

  claim every product in result.products { rules.is_true_of(product, receiver, site, keyed) }
  claim if result.left_out == 0 {
    every terms: List<Term> {
      if rules.is_generated(terms, receiver, site, keyed) {
        rules.lists(result.products, receiver, terms)
      }
    }
  }

  claim covers(result.products, receiver, site, keyed, limit)
  claim is_count_in(result.products.size + result.left_out, receiver, site, keyed)
  claim rules.counts_each_once(result.products)
  claim rules.is_ranked(result.products)
  claim rules.keeps_to(result, limit)
  claim result.overloads.all_distinct(overload => overload.transmitter)
  claim every overload: Overload {
    result.overloads.has(overload) == warning_rules.is_overload_of(overload, receiver, site, keyed)
  }

  claim warning_rules.are_on_channel_of(result.on_channel, receiver, site, keyed)
  claim warning_rules.are_ranked_once_each(result.on_channel)
  claim result.outside_passband == warning_rules.names_outside_passband([receiver])

  overloads = overloads_in(site, keyed, receiver)
  on_channel = warnings.on_channel_in(site, keyed, receiver)
  outside_passband: List<Text> = if receiver.is_outside_passband() { [receiver.name] } else { [] }
  front = FrontEnd(site, keyed, receiver)
  carriers = front.carriers
  var best = Shortlist.new(receiver, front.input_dbm, limit)
  front.offer_products(receiver, edit best)
  best.trim()

  spec all = best.kept + best.dropped
  proof offers_are_those_landing(best, receiver, carriers)
  proof combinations_are_counted(all.map(each => each.parts), carriers, receiver, site, keyed)
  products =
    best.kept.map(each => describe(receiver, carriers, each.parts, each.strength.level_dbm))
  proof first_make_a_report(products, all, carriers, best.input_dbm, receiver, site, keyed, limit)
  Report { overloads, on_channel, outside_passband, products, left_out: best.left_out }
}

// Returns how many items it removed.
fn keep_first(edit items: List<Product>, limit: Size?) -> Int {
  before = items.size
  if limit is some(size) { items.truncate(size) }
  before - items.size
}

fn describe(
  receiver: Receiver,
  carriers: [Transmitter],
  parts: [Part],
  level_dbm: Level,
) -> Product {
  claim result.receiver == receiver.name and result.terms == terms_of(parts, carriers)
  claim result.level_dbm == level_dbm
  claim result.order == rules.order_of(result.terms)
  claim result.frequency_hz == rules.frequency_of(result.terms)

  terms = parts.map(part => Term {
    transmitter: carriers[part.carrier].name,
    frequency_hz: carriers[part.carrier].frequency_hz,
    coefficient: part.coefficient,
  })

  Product {
    receiver: receiver.name,
    order: terms.sum(term => term.coefficient.abs()),
    frequency_hz: terms.sum(term => term.coefficient * term.frequency_hz),
    level_dbm,
    terms,
  }
}
