// Ranks the products that each receiver's front end makes on its own channel.

part proofs/products, proofs/ranking, proofs/counting, proofs/recounting

import ./front_end { FrontEnd }
import ./front_end_rules { are_inputs_of, are_those_reaching, is_term_of, lands_in }
import ./level { Level }
import ./level_rules
import ./mixing { Coefficient, Combination, Hertz, Part }
import ./plan { Counts }
import ./plan_rules
import ./rules
import ./shortlist { Estimate, Shortlist }
import ./site { Site, is_in_order }
import ./site_file { Receiver, Transmitter }
import ./tally { Tally, is_harmful }
import ./warning_rules
import ./warnings { Overload }

// One carrier's share of a product. In 2A - B, A's coefficient is 2 and B's is -1.
pub data Term { transmitter: Text, frequency_hz: Hertz, coefficient: Coefficient }

// A signal that a receiver's own front end makes on its channel.
pub data Product {
  receiver: Text,
  // 3 or 5.
  order: Int,
  frequency_hz: Int,
  // The estimated level, as a signal at the receiver's input.
  level_dbm: Level,
  // One for each carrier, from the lowest frequency to the highest.
  terms: List<Term>,
}

// The strongest products, strongest first, and how many weaker ones were left out.
pub data Ranking { products: List<Product>, left_out: Int }

// Returns the keyed transmitters' products, or just the `limit` strongest.
pub fn strongest(site: Site, keyed: Set<Text>, limit: Size?) -> Ranking {
  claim rules.flags_nothing_false(result.products, site, keyed)
  claim rules.keeps_the_strongest(result.products, site, keyed)
  claim rules.counts_the_rest(result.products, result.left_out, site, keyed)
  claim if result.left_out == 0 { rules.misses_nothing(result.products, site, keyed) }
  claim rules.counts_each_once(result.products)
  claim rules.is_ranked(result.products)
  claim rules.keeps_to(result.products, result.left_out, limit)

  var products = List<Product>(), left_out = 0
  for at, receiver in site.receivers {
    invariant every product in products {
      any i in 0..at { rules.is_true_of(product, site.receivers[i], site, keyed) }
    }

    invariant rules.counts_each_once(products)
    invariant has_ties_in_order(products)
    invariant left_out >= 0 and if left_out > 0 { limit is some(size) and products.size >= size }
    invariant if left_out == 0 {
      every i in 0..at {
        every terms: List<Term> {
          if rules.is_generated(terms, site.receivers[i], site, keyed) {
            rules.lists(products, site.receivers[i], terms)
          }
        }
      }
    }

    invariant every i in 0..at { covers(products, site.receivers[i], site, keyed, limit) }
    invariant is_count_for(products.size + left_out, site.receivers[..at], site, keyed)

    own = strongest_in(site, keyed, receiver, limit)
    spec more = own.products.size + own.left_out
    proof counts_add(products.size + left_out, more, at, site, keyed)
    prove every i in 0..at + 1 {
      covers(products + own.products, site.receivers[i], site, keyed, limit)
    } by {
      joining_covers(products, own.products, site.receivers[i], site, keyed, limit)
    }

    left_out += own.left_out
    products.append(take own.products)
  }

  proof all_are_counted(products.size + left_out, site, keyed)
  spec unsorted = products

  // The sort is stable, so ties stay by the receiver's name, with third order before fifth.
  products.sort_with((a, b) => a.level_dbm > b.level_dbm)
  spec sorted = products
  left_out += keep_first(edit products, limit)
  proof first_are_strongest(unsorted, sorted, products, site, keyed, limit)
  Ranking { products, left_out }
}

// Does the same for one receiver.
fn strongest_in(site: Site, keyed: Set<Text>, receiver: Receiver, limit: Size?) -> Ranking {
  proved require any each in site.receivers { identical(each, receiver) }

  claim every product in result.products { rules.is_true_of(product, receiver, site, keyed) }
  claim if result.left_out == 0 {
    every terms: List<Term> {
      if rules.is_generated(terms, receiver, site, keyed) {
        rules.lists(result.products, receiver, terms)
      }
    }
  }

  claim covers(result.products, receiver, site, keyed, limit)
  claim is_count_in(result.products.size + result.left_out, receiver, site, keyed)
  claim rules.counts_each_once(result.products)
  claim rules.is_ranked(result.products)
  claim rules.keeps_to(result.products, result.left_out, limit)

  front = FrontEnd(site, keyed, receiver)
  carriers = front.carriers
  var best = Shortlist.new(receiver, front.input_dbm, limit)
  front.offer_products(receiver, edit best)
  best.trim()

  spec all = best.kept + best.dropped
  proof offers_are_those_landing(all, each => each.parts, receiver, carriers)
  proof combinations_are_counted(all.map(each => each.parts), carriers, receiver, site, keyed)
  products =
    best.kept.map(each => describe(receiver, carriers, each.parts, each.strength.level_dbm))
  proof first_make_a_report(products, all, carriers, best.input_dbm, receiver, site, keyed, limit)
  Ranking { products, left_out: best.left_out }
}

// Returns how many items it removed.
fn keep_first(edit items: List<Product>, limit: Size?) -> Int {
  before = items.size
  if limit is some(size) { items.truncate(size) }
  before - items.size
}

fn describe(
  receiver: Receiver,
  carriers: [Transmitter],
  parts: [Part],
  level_dbm: Level,
) -> Product {
  claim result.receiver == receiver.name and result.terms == terms_of(parts, carriers)
  claim result.level_dbm == level_dbm
  claim result.order == rules.order_of(result.terms)
  claim result.frequency_hz == rules.frequency_of(result.terms)

  terms = parts.map(part => Term {
    transmitter: carriers[part.carrier].name,
    frequency_hz: carriers[part.carrier].frequency_hz,
    coefficient: part.coefficient,
  })

  Product {
    receiver: receiver.name,
    order: terms.sum(term => term.coefficient.abs()),
    frequency_hz: terms.sum(term => term.coefficient * term.frequency_hz),
    level_dbm,
    terms,
  }
}
