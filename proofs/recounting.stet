// Why what's counted for a receiver with more notches is what a report has once the site has them.

part of products

pub proof fn counts_are_reported(
  counts: Counts,
  overloads: [Overload],
  tally: Tally,
  carriers: [Transmitter],
  receiver: Receiver,
  site: Site,
  keyed: Set<Text>,
) {
  require are_those_reaching(carriers, receiver, site, keyed)
  require are_inputs_of(tally.input_dbm, carriers, receiver, site)
  require identical(tally.receiver, receiver)
  require every parts: Combination {
    tally.times_offered(parts) == Int(lands_in(parts, receiver, carriers))
  }

  require are_overloads_in(overloads, receiver, site, keyed)
  require counts.overloads == overloads.size, counts.harmful == tally.harmful

  claim plan_rules.are_counts_with(counts, receiver.notches, receiver, site, keyed)

  spec found = tally.offered.map(each => each.parts)
  offers_are_those_landing(tally.offered, each => each.parts, receiver, carriers)
  prove counts.harmful == found.count(parts => is_harmful(parts, tally.input_dbm, receiver))
  prove every edited: Site {
    every fitted in edited.receivers {
      if plan_rules.is_refit(fitted, edited, receiver.notches, receiver, site) {
        plan_rules.are_reported(counts, fitted, edited, keyed)
      }
    }
  } by {
    // The order of the notches changes no level, so the rest is the same in the edited site.
    refit_arrives_alike(fitted, edited, receiver, site)
    refit_has_the_overloads(overloads, fitted, edited, receiver, site, keyed)
    overloads_are_counted(overloads, fitted, edited, keyed)
    harmful_are_counted(found, carriers, tally.input_dbm, fitted, edited, keyed)
  }
}

spec fn are_overloads_in(
  overloads: [Overload],
  receiver: Receiver,
  site: Site,
  keyed: Set<Text>,
) -> Bool {
  overloads.all_distinct(overload => overload.transmitter) and every overload: Overload {
    overloads.has(overload) == warning_rules.is_overload_of(overload, receiver, site, keyed)
  }
}

spec fn arrive_alike(fitted: Receiver, edited: Site, receiver: Receiver, site: Site) -> Bool {
  identical(fitted, Receiver { ..receiver, notches: fitted.notches })
    and identical(edited.transmitters, site.transmitters)
    and every transmitter in site.transmitters {
      identical(edited.isolation(transmitter, fitted), site.isolation(transmitter, receiver))
        and if site.isolation(transmitter, receiver) is some(loss) {
          identical(
            level_rules.arriving_dbm(transmitter, loss, fitted),
            level_rules.arriving_dbm(transmitter, loss, receiver),
          )
        }
    }
}

proof fn refit_arrives_alike(fitted: Receiver, edited: Site, receiver: Receiver, site: Site) {
  require plan_rules.is_refit(fitted, edited, receiver.notches, receiver, site)

  claim arrive_alike(fitted, edited, receiver, site)

  // The two receivers differ only in the order of their notches, which changes no level.
  prove every transmitter in site.transmitters {
    if site.isolation(transmitter, receiver) is some(loss) {
      identical(
        level_rules.arriving_dbm(transmitter, loss, fitted),
        level_rules.arriving_dbm(transmitter, loss, receiver),
      )
    }
  } by {
    // The prover finds this by itself, but it's the reason.
    level_rules.notch_order_is_ignored(transmitter.frequency_hz, fitted.notches, receiver.notches)
  }
}

proof fn refit_has_the_overloads(
  overloads: [Overload],
  fitted: Receiver,
  edited: Site,
  receiver: Receiver,
  site: Site,
  keyed: Set<Text>,
) {
  require arrive_alike(fitted, edited, receiver, site)
  require are_overloads_in(overloads, receiver, site, keyed)

  claim are_overloads_in(overloads, fitted, edited, keyed)
}

proof fn overloads_are_counted(
  found: [Overload],
  receiver: Receiver,
  site: Site,
  keyed: Set<Text>,
) {
  require any each in site.receivers { identical(each, receiver) }
  require are_overloads_in(found, receiver, site, keyed)

  claim plan_rules.has_overloads(found.size, receiver, site, keyed)

  prove every all: List<Overload> {
    if warning_rules.are_the_overloads(all, site, keyed)
        and warning_rules.are_ranked_once_each(all) {
      all.count(overload => overload.receiver == receiver.name) == found.size
    }
  } by {
    spec own = all.filter(overload => overload.receiver == receiver.name)
    pigeonhole(own, overload => overload, found)
    pigeonhole(found, overload => overload, own)
  }
}

proof fn harmful_are_counted(
  found: [Combination],
  carriers: [Transmitter],
  input_dbm: [F64],
  receiver: Receiver,
  site: Site,
  keyed: Set<Text>,
) {
  require any each in site.receivers { identical(each, receiver) }
  require are_those_reaching(carriers, receiver, site, keyed)
  require are_inputs_of(input_dbm, carriers, receiver, site)
  require are_those_landing(found, receiver, carriers)

  spec harmful = found.filter(parts => is_harmful(parts, input_dbm, receiver))
  claim plan_rules.has_harmful(harmful.size, receiver, site, keyed)

  prove every whole: List<Product> {
    if rules.is_whole(whole, site, keyed) {
      whole.count(product => {
        product.receiver == receiver.name and level_rules.is_harmful(product.level_dbm, receiver)
      }) == harmful.size
    }
  } by {
    prove every parts in found {
      is_harmful(parts, input_dbm, receiver)
        == is_above_floor(terms_of(parts, carriers), receiver, site)
    } by {
      levels_agree(parts, carriers, input_dbm, receiver, site)
    }

    prove every product in whole {
      if product.receiver == receiver.name {
        rules.level_of(product.terms, receiver, site) == product.level_dbm
      }
    }

    counts_agree(
      whole,
      found,
      carriers,
      receiver,
      site,
      keyed,
      terms => is_above_floor(terms, receiver, site),
    )
  }
}

spec fn is_above_floor(terms: [Term], receiver: Receiver, site: Site) -> Bool {
  rules.level_of(terms, receiver, site) is some(level_dbm)
    and level_rules.is_harmful(level_dbm, receiver)
}
