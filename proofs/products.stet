// The search knows a carrier by its position, and a report knows it by name. These lemmas show that
// both describe the same combinations.

part of products

spec fn are_those_landing(
  found: [Combination],
  receiver: Receiver,
  carriers: [Transmitter],
) -> Bool {
  found.all_distinct(parts => parts)
    and (every parts in found { lands_in(parts, receiver, carriers) })
    and every parts: Combination {
      if lands_in(parts, receiver, carriers) { found.has(parts) }
    }
}

// `offers` are a collector's records of what a search offered it, and each has a combination.
proof fn offers_are_those_landing<Record: Exact>(
  offers: [Record],
  parts_in: fn(Record) -> Combination,
  receiver: Receiver,
  carriers: [Transmitter],
) {
  require every parts: Combination {
    offers.count(each => parts_in(each) == parts) == Int(lands_in(parts, receiver, carriers))
  }

  spec found = offers.map(each => parts_in(each))
  claim are_those_landing(found, receiver, carriers)

  prove every parts: Combination {
    found.count_of(parts) == offers.count(each => parts_in(each) == parts)
  }
}

spec fn term_of(part: Part, carriers: [Transmitter]) -> Term {
  carrier = carriers.get(part.carrier)
    else return Term { transmitter: "", frequency_hz: 1, coefficient: 0 }
  Term {
    transmitter: carrier.name,
    frequency_hz: carrier.frequency_hz,
    coefficient: part.coefficient,
  }
}

spec fn terms_of(parts: [Part], carriers: [Transmitter]) -> [Term] {
  parts.map(part => term_of(part, carriers))
}

spec fn part_of(term: Term, carriers: [Transmitter]) -> Part {
  position = carriers.find_where(carrier => is_term_of(term, carrier)) else 0
  Part { carrier: Size.of(position) else 0, coefficient: term.coefficient }
}

spec fn parts_of(terms: [Term], carriers: [Transmitter]) -> [Part] {
  terms.map(term => part_of(term, carriers))
}

proof fn sums_agree(parts: [Part], carriers: [Transmitter]) {
  require every part in parts { part.carrier < carriers.size }

  claim rules.order_of(terms_of(parts, carriers)) == mixing.order_of(parts)
  claim rules.frequency_of(terms_of(parts, carriers))
    == mixing.sum_of(parts, carriers.map(carrier => carrier.frequency_hz))
}

proof fn landing_is_generated(
  parts: [Part],
  carriers: [Transmitter],
  receiver: Receiver,
  site: Site,
  keyed: Set<Text>,
) {
  require are_those_reaching(carriers, receiver, site, keyed), lands_in(parts, receiver, carriers)

  claim rules.is_generated(terms_of(parts, carriers), receiver, site, keyed)

  sums_agree(parts, carriers)
}

proof fn generated_lands(
  terms: [Term],
  carriers: [Transmitter],
  receiver: Receiver,
  site: Site,
  keyed: Set<Text>,
) {
  require are_those_reaching(carriers, receiver, site, keyed)
  require rules.is_generated(terms, receiver, site, keyed)

  claim lands_in(parts_of(terms, carriers), receiver, carriers)
  claim terms_of(parts_of(terms, carriers), carriers) == terms

  spec parts = parts_of(terms, carriers)

  sums_agree(parts, carriers)
}

proof fn terms_identify_parts(a: [Part], b: [Part], carriers: [Transmitter]) {
  require is_in_order(carriers)
  require mixing.is_combination(a, carriers.size), mixing.is_combination(b, carriers.size)

  claim if terms_of(a, carriers) == terms_of(b, carriers) { a == b }
}

proof fn levels_agree(
  parts: [Part],
  carriers: [Transmitter],
  input_dbm: [F64],
  receiver: Receiver,
  site: Site,
) {
  require are_inputs_of(input_dbm, carriers, receiver, site)
  require every part in parts { part.carrier < carriers.size }

  claim rules.level_of(terms_of(parts, carriers), receiver, site)
    == level_rules.level_of(level.arrivals_of(parts, input_dbm), receiver)

  prove identical(
    rules.arrivals_of(terms_of(parts, carriers), receiver, site),
    level.arrivals_of(parts, input_dbm),
  )
}
