// Why sorting by level ranks the ties, and why cutting each receiver's list loses none of the
// strongest products.

part of products

// A stable sort by level is all that it takes to rank these.
spec fn has_ties_in_order(products: [Product]) -> Bool {
  products.sorted((a, b) => {
    a.level_dbm == b.level_dbm and rules.outranks(rules.rank_of(a), rules.rank_of(b))
  })
}

spec fn rank_of(estimate: Estimate, receiver: Receiver) -> rules.Rank {
  rules.Rank {
    level_dbm: estimate.strength.level_dbm,
    receiver: receiver.name,
    order: mixing.order_of(estimate.parts),
  }
}

// Returns how many of the products may come before one of this rank.
spec fn ahead_of(rank: rules.Rank, products: [Product]) -> Int {
  products.count(product => not rules.outranks(rank, rules.rank_of(product)))
}

// The combination is listed, or enough others are to fill a report ahead of it.
spec fn is_covered(
  products: [Product],
  receiver: Receiver,
  terms: [Term],
  site: Site,
  limit: Size?,
) -> Bool {
  rules.lists(products, receiver, terms)
    or (limit is some(size)
      and rules.rank_for(terms, receiver, site) is some(rank)
      and ahead_of(rank, products) >= size)
}

spec fn covers(
  products: [Product],
  receiver: Receiver,
  site: Site,
  keyed: Set<Text>,
  limit: Size?,
) -> Bool {
  every terms: List<Term> {
    if rules.is_generated(terms, receiver, site, keyed) {
      is_covered(products, receiver, terms, site, limit)
    }
  }
}

proof fn joining_covers(
  a: [Product],
  b: [Product],
  receiver: Receiver,
  site: Site,
  keyed: Set<Text>,
  limit: Size?,
) {
  require covers(a, receiver, site, keyed, limit) or covers(b, receiver, site, keyed, limit)

  claim covers(a + b, receiver, site, keyed, limit)
}

proof fn those_ahead_come_first(products: [Product], rank: rules.Rank, size: Int) {
  require rules.is_ranked(products), 0 <= size <= ahead_of(rank, products)

  claim size <= products.size and rules.outranks_none(rank, products[..size])
}

proof fn first_are_strongest(
  unsorted: [Product],
  sorted: [Product],
  kept: [Product],
  site: Site,
  keyed: Set<Text>,
  limit: Size?,
) {
  require every receiver in site.receivers { covers(unsorted, receiver, site, keyed, limit) }
  require rules.flags_nothing_false(unsorted, site, keyed)
  require is_permutation(sorted, unsorted), rules.is_ranked(sorted)
  require kept == sorted[..min(limit else sorted.size, sorted.size)]

  claim rules.keeps_the_strongest(kept, site, keyed)

  prove every receiver in site.receivers {
    every terms: List<Term> {
      if rules.is_generated(terms, receiver, site, keyed) {
        rules.is_listed_or_last(kept, receiver, terms, site)
      }
    }
  } by {
    covered_is_listed_or_last(unsorted, sorted, kept, receiver, terms, site, limit)
  }
}

proof fn covered_is_listed_or_last(
  unsorted: [Product],
  sorted: [Product],
  kept: [Product],
  receiver: Receiver,
  terms: [Term],
  site: Site,
  limit: Size?,
) {
  require is_covered(unsorted, receiver, terms, site, limit)
  require is_permutation(sorted, unsorted), rules.is_ranked(sorted)
  require kept == sorted[..min(limit else sorted.size, sorted.size)]
  require every product in sorted {
    if product.receiver == receiver.name and product.terms == terms {
      rules.rank_for(terms, receiver, site) == rules.rank_of(product)
    }
  }

  claim rules.is_listed_or_last(kept, receiver, terms, site)

  if not rules.lists(unsorted, receiver, terms)
      and rules.rank_for(terms, receiver, site) is some(rank) {
    those_ahead_come_first(sorted, rank, kept.size)
  }
}

// `all` is a receiver's combinations, and `products` describes the first of them. Those are in
// order of rank, and none of the rest should come before them.
proof fn first_make_a_report(
  products: [Product],
  all: [Estimate],
  carriers: [Transmitter],
  input_dbm: [F64],
  receiver: Receiver,
  site: Site,
  keyed: Set<Text>,
  limit: Size?,
) {
  require are_those_reaching(carriers, receiver, site, keyed)
  require are_inputs_of(input_dbm, carriers, receiver, site)
  require are_those_landing(all.map(each => each.parts), receiver, carriers)
  require every each in all { shortlist.is_right(each, receiver, input_dbm) }
  require products.size == min(limit else all.size, all.size)
  require every i in 0..products.size {
    every j in i..all.size {
      not rules.outranks(rank_of(all[j], receiver), rank_of(all[i], receiver))
    }
  }

  require every at, product in products {
    product.receiver == receiver.name
      and product.terms == terms_of(all[at].parts, carriers)
      and product.level_dbm == all[at].strength.level_dbm
      and product.order == rules.order_of(product.terms)
      and product.frequency_hz == rules.frequency_of(product.terms)
  }

  claim every product in products { rules.is_true_of(product, receiver, site, keyed) }
  claim rules.counts_each_once(products) and rules.is_ranked(products)
  claim covers(products, receiver, site, keyed, limit)
  claim every terms: List<Term> {
    if products.size == all.size and rules.is_generated(terms, receiver, site, keyed) {
      rules.lists(products, receiver, terms)
    }
  }

  spec found = all[..products.size].map(each => each.parts)
  prove every i in 0..found.size {
    rules.is_generated(products[i].terms, receiver, site, keyed)
  } by {
    landing_is_generated(found[i], carriers, receiver, site, keyed)
  }

  prove every i in 0..found.size {
    rules.level_of(products[i].terms, receiver, site) == products[i].level_dbm
  } by {
    levels_agree(found[i], carriers, input_dbm, receiver, site)
  }

  prove every i in 0..found.size { rules.rank_of(products[i]) == rank_of(all[i], receiver) } by {
    sums_agree(found[i], carriers)
  }

  prove every i in 0..found.size {
    every j in 0..i { products[i].terms != products[j].terms }
  } by {
    terms_identify_parts(found[i], found[j], carriers)
  }

  prove every terms: List<Term> {
    if products.size == all.size and rules.is_generated(terms, receiver, site, keyed) {
      rules.lists(products, receiver, terms)
    }
  } by {
    generated_lands(terms, carriers, receiver, site, keyed)
    prove found.has(parts_of(terms, carriers))
  }

  prove every terms: List<Term> {
    if rules.is_generated(terms, receiver, site, keyed) {
      is_covered(products, receiver, terms, site, limit)
    }
  } by {
    generated_lands(terms, carriers, receiver, site, keyed)
    prove all.map(each => each.parts).has(parts_of(terms, carriers))
    sums_agree(parts_of(terms, carriers), carriers)
    prove every at in 0..all.size {
      if all[at].parts == parts_of(terms, carriers) {
        is_covered(products, receiver, terms, site, limit)
      }
    } by {
      prove if at >= products.size { rules.outranks_none(rank_of(all[at], receiver), products) }
    }
  }
}
