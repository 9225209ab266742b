// The rules that a plan is proved to keep. They're worded in terms of the reports that the site
// would give, and call none of the code that they judge.

import ./level { Level }
import ./level_rules
import ./plan { Budget, Cavity, Counts, ReceiverPlan }
import ./products { Product }
import ./rules
import ./site { Site }
import ./site_file { Notch, Receiver }
import ./site_rules
import ./warning_rules
import ./warnings { Overload }

// These are the counts in the site's full report.
pub spec fn are_reported(counts: Counts, receiver: Receiver, site: Site, keyed: Set<Text>) -> Bool {
  has_overloads(counts.overloads, receiver, site, keyed)
    and has_harmful(counts.harmful, receiver, site, keyed)
}

pub spec fn has_overloads(count: Int, receiver: Receiver, site: Site, keyed: Set<Text>) -> Bool {
  every overloads: List<Overload> {
    if warning_rules.are_the_overloads(overloads, site, keyed)
        and warning_rules.are_ranked_once_each(overloads) {
      overloads.count(overload => overload.receiver == receiver.name) == count
    }
  }
}

pub spec fn has_harmful(count: Int, receiver: Receiver, site: Site, keyed: Set<Text>) -> Bool {
  every whole: List<Product> {
    if rules.is_whole(whole, site, keyed) {
      whole.count(product => {
        product.receiver == receiver.name and level_rules.is_harmful(product.level_dbm, receiver)
      }) == count
    }
  }
}

// `fitted` is the receiver with these notches, in any order, and it's in a site that has the same
// transmitters and the same couplings to it. That site's other receivers may be anything.
pub spec fn is_refit(
  fitted: Receiver,
  edited: Site,
  notches: [Notch],
  receiver: Receiver,
  site: Site,
) -> Bool {
  is_permutation(fitted.notches, notches)
    and identical(fitted, Receiver { ..receiver, notches: fitted.notches })
    and identical(edited.transmitters, site.transmitters)
    and every transmitter in site.transmitters {
      identical(edited.isolation(transmitter, fitted), site.isolation(transmitter, receiver))
    }
}

// However the site's files are edited to give the receiver these notches, its counts are these.
pub spec fn are_counts_with(
  counts: Counts,
  notches: [Notch],
  receiver: Receiver,
  site: Site,
  keyed: Set<Text>,
) -> Bool {
  opaque

  every edited: Site {
    every fitted in edited.receivers {
      if is_refit(fitted, edited, notches, receiver, site) {
        are_reported(counts, fitted, edited, keyed)
      }
    }
  }
}

pub spec fn notch_of(cavity: Cavity, budget: Budget) -> Notch {
  Notch { frequency_hz: cavity.frequency_hz, width_hz: budget.width_hz, depth_db: budget.depth_db }
}

pub spec fn notches_with(cavities: [Cavity], receiver: Receiver, budget: Budget) -> [Notch] {
  receiver.notches + cavities.map(cavity => notch_of(cavity, budget))
}

// The cavity is centered on a keyed carrier in the passband, is off the channel, and lists just the
// keyed carriers in the passband that it covers, in the site's order.
pub spec fn is_usable(
  cavity: Cavity,
  receiver: Receiver,
  site: Site,
  keyed: Set<Text>,
  budget: Budget,
) -> Bool {
  notch = notch_of(cavity, budget)
  carriers = site.transmitters.filter(
    each => keyed.has(each.name) and site_rules.is_in_passband(each, receiver)
  )
  covered = carriers.filter(each => level_rules.is_covered(each.frequency_hz, notch))
  carriers.any(each => each.frequency_hz == cavity.frequency_hz)
    and site_rules.spares_channel(notch, receiver)
    and cavity.carriers == covered.map(each => Text(each.name))
}

// It's clear just if nothing is left and it has no warning. It only needs more if something is
// left, and it has had the most that it may.
pub spec fn ends_truly(plan: ReceiverPlan, budget: Budget) -> Bool {
  left = if plan.cavities.last() is some(cavity) { cavity.after } else { plan.before }
  is_cleared = left.overloads == 0 and left.harmful == 0
  plan.cavities.size <= budget.most
    and (plan.outcome is :clear)
      == (is_cleared and plan.on_channel.is_empty() and not plan.is_outside_passband)
    and if plan.outcome is :needs_more { not is_cleared and plan.cavities.size == budget.most }
}

pub spec fn is_plan_of(
  plan: ReceiverPlan,
  receiver: Receiver,
  site: Site,
  keyed: Set<Text>,
  budget: Budget,
) -> Bool {
  plan.receiver == receiver.name
    and warning_rules.are_on_channel_of(plan.on_channel, receiver, site, keyed)
    and warning_rules.are_ranked_once_each(plan.on_channel)
    and plan.is_outside_passband == warning_rules.is_outside_passband(receiver)
    and ends_truly(plan, budget)
    and are_counts_with(plan.before, receiver.notches, receiver, site, keyed)
    and (every cavity in plan.cavities { is_usable(cavity, receiver, site, keyed, budget) })
    and every at, cavity in plan.cavities {
      are_counts_with(
        cavity.after,
        notches_with(plan.cavities[..at + 1], receiver, budget),
        receiver,
        site,
        keyed,
      )
    }
}

// There's one for each receiver, in the site's order, which is by name.
pub spec fn are_plans_of(
  plans: [ReceiverPlan],
  site: Site,
  keyed: Set<Text>,
  budget: Budget,
) -> Bool {
  plans.size == site.receivers.size
    and every at, plan in plans { is_plan_of(plan, site.receivers[at], site, keyed, budget) }
}

pub proof fn centers_are_off_channel(
  plans: [ReceiverPlan],
  site: Site,
  keyed: Set<Text>,
  budget: Budget,
) {
  require are_plans_of(plans, site, keyed, budget)

  claim every plan in plans {
    every receiver in site.receivers {
      every cavity in plan.cavities {
        plan.receiver != receiver.name
          or 2 * (cavity.frequency_hz - receiver.channel_hz).abs() > budget.width_hz
      }
    }
  }

  prove every at, plan in plans {
    every cavity in plan.cavities {
      not level_rules.is_covered(site.receivers[at].channel_hz, notch_of(cavity, budget))
    }
  }
}
