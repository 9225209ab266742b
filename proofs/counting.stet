// Why the combinations that the search finds add up to the number of products that there are.

part of products

// The receiver has `count` products.
spec fn is_count_in(count: Int, receiver: Receiver, site: Site, keyed: Set<Text>) -> Bool {
  opaque

  every whole: List<Product> {
    if rules.is_whole(whole, site, keyed) {
      whole.count(product => product.receiver == receiver.name) == count
    }
  }
}

// The receivers have `count` products between them.
spec fn is_count_for(count: Int, receivers: [Receiver], site: Site, keyed: Set<Text>) -> Bool {
  opaque

  every whole: List<Product> {
    if rules.is_whole(whole, site, keyed) { count_for(whole, receivers) == count }
  }
}

spec fn count_for(products: [Product], receivers: [Receiver]) -> Int {
  products.count(product => receivers.any(receiver => receiver.name == product.receiver))
}

proof fn combinations_are_counted(
  found: [Combination],
  carriers: [Transmitter],
  receiver: Receiver,
  site: Site,
  keyed: Set<Text>,
) {
  require any each in site.receivers { identical(each, receiver) }
  require are_those_reaching(carriers, receiver, site, keyed)
  require are_those_landing(found, receiver, carriers)

  claim is_count_in(found.size, receiver, site, keyed)

  prove every whole: List<Product> {
    if rules.is_whole(whole, site, keyed) {
      whole.count(product => product.receiver == receiver.name) == found.size
    }
  } by {
    counts_agree(whole, found, carriers, receiver, site, keyed, _ => true)
  }
}

// A receiver's products and the combinations that land on it pair off. So the same number of each
// pass any test of their terms.
proof fn counts_agree(
  whole: [Product],
  found: [Combination],
  carriers: [Transmitter],
  receiver: Receiver,
  site: Site,
  keyed: Set<Text>,
  is_counted: fn([Term]) -> Bool,
) {
  require any each in site.receivers { identical(each, receiver) }
  require rules.is_whole(whole, site, keyed)
  require are_those_reaching(carriers, receiver, site, keyed)
  require are_those_landing(found, receiver, carriers)

  spec own =
    whole.filter(product => product.receiver == receiver.name and is_counted(product.terms))
  spec counted = found.filter(parts => is_counted(terms_of(parts, carriers)))
  claim own.size == counted.size

  prove every product in own { rules.is_generated(product.terms, receiver, site, keyed) }
  prove every product in own {
    counted.has(parts_of(product.terms, carriers))
      and terms_of(parts_of(product.terms, carriers), carriers) == product.terms
  } by {
    generated_lands(product.terms, carriers, receiver, site, keyed)
  }

  prove own.all_distinct(product => product.terms)
  pigeonhole(own, product => parts_of(product.terms, carriers), counted)
  prove every parts in counted {
    own.map(product => product.terms).has(terms_of(parts, carriers))
  } by {
    landing_is_generated(parts, carriers, receiver, site, keyed)
    prove rules.lists(whole, receiver, terms_of(parts, carriers))
    prove rules.lists(own, receiver, terms_of(parts, carriers))
  }

  prove every i in 0..counted.size {
    every j in 0..i {
      terms_of(counted[i], carriers) != terms_of(counted[j], carriers)
    }
  } by {
    terms_identify_parts(counted[i], counted[j], carriers)
  }

  pigeonhole(counted, parts => terms_of(parts, carriers), own.map(product => product.terms))
}

proof fn counts_add(so_far: Int, more: Int, at: Int, site: Site, keyed: Set<Text>) {
  require 0 <= at < site.receivers.size
  require is_count_for(so_far, site.receivers[..at], site, keyed)
  require is_count_in(more, site.receivers[at], site, keyed)

  claim is_count_for(so_far + more, site.receivers[..at + 1], site, keyed)
}

proof fn all_are_counted(count: Int, site: Site, keyed: Set<Text>) {
  require is_count_for(count, site.receivers, site, keyed)

  claim every whole: List<Product> {
    if rules.is_whole(whole, site, keyed) { whole.size == count }
  }
}
