// Why sorting by level ranks the ties, and why cutting each receiver's list loses none of the
// strongest products.

part of products

// A stable sort by level is all that it takes to rank these.
spec fn has_ties_in_order(products: [Product]) -> Bool {
  products.sorted((a, b) => {
    a.level_dbm == b.level_dbm and rules.outranks(rules.rank_of(a), rules.rank_of(b))
  })
}

spec fn rank_of(estimate: Estimate, receiver: Receiver) -> rules.Rank {
  rules.Rank {
    level_dbm: estimate.level_dbm,
    receiver: receiver.name,
    order: mixing.order_of(estimate.parts),
  }
}

spec fn has_its_level(estimate: Estimate, receiver: Receiver, input_dbm: [F64]) -> Bool {
  level_rules.level_of(level.arrivals_of(estimate.parts, input_dbm), receiver) == estimate.level_dbm
}

// Returns how many of the products may come before one of this rank.
spec fn ahead_of(rank: rules.Rank, products: [Product]) -> Int {
  products.count(product => not rules.outranks(rank, rules.rank_of(product)))
}

// The combination is listed, or enough others are to fill a report ahead of it.
spec fn is_covered(
  products: [Product],
  receiver: Receiver,
  terms: [Term],
  site: Site,
  limit: Size?,
) -> Bool {
  rules.lists(products, receiver, terms)
    or (limit is some(size)
      and rules.rank_for(terms, receiver, site) is some(rank)
      and ahead_of(rank, products) >= size)
}

spec fn covers(
  products: [Product],
  receiver: Receiver,
  site: Site,
  keyed: Set<Text>,
  limit: Size?,
) -> Bool {
  every terms: List<Term> {
    if rules.is_generated(terms, receiver, site, keyed) {
      is_covered(products, receiver, terms, site, limit)
    }
  }
}

proof fn joining_covers(
  a: [Product],
  b: [Product],
  receiver: Receiver,
  site: Site,
  keyed: Set<Text>,
  limit: Size?,
) {
  require covers(a, receiver, site, keyed, limit) or covers(b, receiver, site, keyed, limit)

  claim covers(a + b, receiver, site, keyed, limit)
}

proof fn those_ahead_come_first(products: [Product], rank: rules.Rank, size: Int) {
  require rules.is_ranked(products), 0 <= size <= ahead_of(rank, products)

  claim size <= products.size and rules.outranks_none(rank, products[..size])
}

proof fn first_are_strongest(
  unsorted: [Product],
  sorted: [Product],
  kept: [Product],
  receiver: Receiver,
  terms: [Term],
  site: Site,
  limit: Size?,
) {
  require is_covered(unsorted, receiver, terms, site, limit)
  require is_permutation(sorted, unsorted), rules.is_ranked(sorted)
  require kept == sorted[..min(limit else sorted.size, sorted.size)]
  require every product in sorted {
    if product.receiver == receiver.name and product.terms == terms {
      rules.rank_for(terms, receiver, site) == rules.rank_of(product)
    }
  }

  claim rules.is_listed_or_last(kept, receiver, terms, site)

  if not rules.lists(unsorted, receiver, terms)
      and rules.rank_for(terms, receiver, site) is some(rank) {
    those_ahead_come_first(sorted, rank, kept.size)
  }
}
