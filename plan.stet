// Plans which cavities to add to each receiver.

import ./choices { Carrier, Choices }
import ./front_end { FrontEnd, carriers_in, input_level }
import ./level
import ./mixing { Hertz }
import ./plan_rules
import ./products
import ./site { Site }
import ./site_file { Depth, Notch, Receiver, Transmitter }
import ./site_rules
import ./tally { Tally }
import ./warnings { CarrierOnChannel, on_channel_in, overloads_in }

pub type CavityCount = Int where 0 <= it <= 100

// The cavity that can be bought, and the most to add to any one receiver.
pub type Budget {
  pub readonly width_hz: Hertz,
  pub readonly depth_db: Depth,
  pub readonly most: CavityCount,
}

// A width, a depth or a count that's out of range is refused.
export fn Budget.new(width_hz: Hertz, depth_db: Depth, most: CavityCount) -> Budget {
  claim result.width_hz == width_hz and result.depth_db == depth_db and result.most == most

  Budget { width_hz, depth_db, most }
}

fn Budget.cavity_at(self, frequency_hz: Hertz) -> Notch {
  Notch { frequency_hz, width_hz: @width_hz, depth_db: @depth_db }
}

// How many overloads a receiver has in a full report, and how many products above its floor.
pub data Counts { overloads: Int, harmful: Int }

pub data Cavity {
  // Its center.
  frequency_hz: Hertz,
  // The keyed carriers in the passband that it covers, by frequency and then by name.
  carriers: List<Text>,
  // With this cavity and those before it.
  after: Counts,
}

// How a receiver stands with all of its cavities. It's `clear` if both counts are 0 and it has no
// warning, or else `needs_more` if another cavity would help.
pub type Outcome = clear | needs_more | stuck

pub data ReceiverPlan {
  receiver: Text,
  // With just the notches that it has.
  before: Counts,
  // Its own, as a report has them. No cavity can cover one.
  on_channel: List<CarrierOnChannel>,
  // Whether its channel's center is outside its passband.
  is_outside_passband: Bool,
  // In the order to add them.
  cavities: List<Cavity>,
  outcome: Outcome,
}

// Returns a plan for each receiver, in order of name.
pub fn make(site: Site, keyed: Set<Text>, budget: Budget) -> List<ReceiverPlan> {
  claim plan_rules.are_plans_of(result, site, keyed, budget)

  // Each receiver is planned alone, so a retune of one leaves the others' plans as they were.
  claim every at, receiver in site.receivers {
    result[at] == plan_for(site, keyed, receiver, budget)
  }

  site.receivers.map(receiver => plan_for(site, keyed, receiver, budget))
}

fn plan_for(site: Site, keyed: Set<Text>, receiver: Receiver, budget: Budget) -> ReceiverPlan {
  proved require site.couples(receiver)

  claim plan_rules.is_plan_of(result, receiver, site, keyed, budget)

  carriers = carriers_in(site, keyed, receiver)
  first = survey(site, keyed, receiver, budget)
  var fitted = copy receiver, last = first, cavities = List<Cavity>()
  while cavities.size < budget.most {
    invariant cavities.size <= budget.most
    invariant identical(fitted, Receiver { ..receiver, notches: fitted.notches })
    invariant identical(fitted.notches[..], plan_rules.notches_with(cavities, receiver, budget))
    invariant last.counts
      == if cavities.last() is some(cavity) { cavity.after } else { first.counts }
    invariant if last.best is some(best) { is_choice(best, receiver, site, keyed, budget) }
    invariant every cavity in cavities {
      plan_rules.is_usable(cavity, receiver, site, keyed, budget)
    }

    invariant every at, cavity in cavities {
      plan_rules.are_counts_with(
        cavity.after,
        plan_rules.notches_with(cavities[..at + 1], receiver, budget),
        receiver,
        site,
        keyed,
      )
    }

    notch = last.best else break
    fitted.notches.push(notch)
    last = survey(site, keyed, fitted, budget)
    prove plan_rules.are_counts_with(last.counts, fitted.notches, receiver, site, keyed)
    covered = carriers.filter(carrier => notch.covers(carrier.frequency_hz))
    cavities.push(Cavity {
      frequency_hz: notch.frequency_hz,
      carriers: covered.map(carrier => Text(carrier.name)),
      after: last.counts,
    })
  }

  on_channel = on_channel_in(site, keyed, receiver)
  is_outside_passband = receiver.is_outside_passband()
  outcome = last.outcome(has_warning: is_outside_passband or not on_channel.is_empty())
  ReceiverPlan {
    receiver: receiver.name,
    before: first.counts,
    on_channel,
    is_outside_passband,
    cavities,
    outcome,
  }
}

// `best` is the cavity that would help most, if any would.
data Survey { counts: Counts, best: Notch? }

fn Survey.outcome(self, has_warning: Bool) -> Outcome {
  if @counts.overloads == 0 and @counts.harmful == 0 {
    return if has_warning { :stuck } else { :clear }
  }

  if @best is none { :stuck } else { :needs_more }
}

spec fn is_choice(
  notch: Notch,
  receiver: Receiver,
  site: Site,
  keyed: Set<Text>,
  budget: Budget,
) -> Bool {
  site_rules.spares_channel(notch, receiver) and any each in site.transmitters {
    keyed.has(each.name)
      and site_rules.is_in_passband(each, receiver)
      and identical(notch, budget.cavity_at(each.frequency_hz))
  }
}

// Takes one pass over a receiver's products. It may have more notches than it has in the site.
fn survey(site: Site, keyed: Set<Text>, receiver: Receiver, budget: Budget) -> Survey {
  proved require site.couples(receiver)

  claim plan_rules.are_counts_with(result.counts, receiver.notches, receiver, site, keyed)
  claim if result.best is some(best) { is_choice(best, receiver, site, keyed, budget) }

  front = FrontEnd(site, keyed, receiver)
  carriers = front.carriers
  var choices = choices_for(site, carriers, receiver, budget)
  choices.weigh_overloads(level.overload_point(receiver))

  var tally = Tally.new(receiver, front.input_dbm, choices)
  front.offer_products(receiver, edit tally)
  overloads = overloads_in(site, keyed, receiver)
  counts = Counts { overloads: overloads.size, harmful: tally.harmful }
  proof products.counts_are_reported(counts, overloads, tally, carriers, receiver, site, keyed)
  Survey { counts, best: tally.choices.best() }
}

fn choices_for(site: Site, carriers: [Transmitter], receiver: Receiver, budget: Budget) -> Choices {
  proved require site.couples(receiver),
    every carrier in carriers {
      site_rules.is_in_passband(carrier, receiver)
        and any each in site.transmitters { identical(each, carrier) }
    }

  claim every cavity in result.cavities {
    site_rules.spares_channel(cavity, receiver)
      and any carrier in carriers { identical(cavity, budget.cavity_at(carrier.frequency_hz)) }
  }

  var cavities = carriers.map(carrier => budget.cavity_at(carrier.frequency_hz))
  cavities.dedup()
  cavities.retain(cavity => not receiver.is_blocked_by(cavity))

  reach = budget.width_hz / 2
  covered = carriers.map(carrier => {
    hertz = carrier.frequency_hz
    Carrier {
      first: cavities.partition_point(cavity => cavity.frequency_hz + reach < hertz),
      end: cavities.partition_point(cavity => cavity.frequency_hz - reach <= hertz),
      input_dbm: input_level(site, carrier, receiver),
      notched_dbm: input_level(site, carrier, with_notch(copy receiver, budget.cavity_at(hertz))),
    }
  })

  Choices.new(cavities, covered)
}

fn with_notch(take receiver: Receiver, notch: Notch) -> Receiver {
  Receiver { ..receiver, notches: receiver.notches + [notch] }
}
