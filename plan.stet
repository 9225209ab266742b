// Plans which cavities to add to each receiver.

import ./choices { Carrier, Choices }
import ./level
import ./mixing { Hertz }
import ./products { carriers_in, input_level, overloads_in }
import ./site { Site }
import ./site_file { Depth, Notch, Receiver, Transmitter }
import ./tally { Tally }

pub type CavityCount = Int where 0 <= it <= 100

// The cavity that can be bought, and the most to add to any one receiver.
pub type Budget {
  pub readonly width_hz: Hertz,
  pub readonly depth_db: Depth,
  pub readonly most: CavityCount,
}

pub fn Budget.new(width_hz: Hertz, depth_db: Depth, most: CavityCount) -> Budget {
  Budget { width_hz, depth_db, most }
}

fn Budget.cavity_at(self, frequency_hz: Hertz) -> Notch {
  Notch { frequency_hz, width_hz: @width_hz, depth_db: @depth_db }
}

// How many overloads a receiver has in a full report, and how many products above its floor.
pub data Counts { overloads: Int, harmful: Int }

// Returns a receiver's counts, and the cavity that would help it most, if any would. The receiver
// may have more notches than it has in the site.
fn survey(site: Site, keyed: Set<Text>, receiver: Receiver, budget: Budget) -> (Counts, Notch?) {
  proved require site.couples(receiver)

  carriers = carriers_in(site, keyed, receiver)
  input_dbm = carriers.map(carrier => input_level(site, carrier, receiver))
  var choices = choices_for(site, carriers, receiver, budget)
  choices.weigh_overloads(level.overload_point(receiver))

  (low, high) = receiver.channel_edges()
  var tally = Tally.new(receiver, input_dbm, choices)
  mixing.offer_products(carriers.map(carrier => carrier.frequency_hz), low, high, edit tally)
  counts = Counts { overloads: overloads_in(site, keyed, receiver).size, harmful: tally.harmful }
  (counts, tally.choices.best())
}

fn choices_for(site: Site, carriers: [Transmitter], receiver: Receiver, budget: Budget) -> Choices {
  var cavities = carriers.map(carrier => budget.cavity_at(carrier.frequency_hz))
  cavities.dedup()
  cavities.retain(cavity => not receiver.is_blocked_by(cavity))

  reach = budget.width_hz / 2
  covered = carriers.map(carrier => {
    hertz = carrier.frequency_hz
    Carrier {
      first: cavities.partition_point(cavity => cavity.frequency_hz + reach < hertz),
      end: cavities.partition_point(cavity => cavity.frequency_hz - reach <= hertz),
      input_dbm: input_level(site, carrier, receiver),
      notched_dbm: input_level(site, carrier, with_notch(copy receiver, budget.cavity_at(hertz))),
    }
  })

  Choices.new(cavities, covered)
}

fn with_notch(take receiver: Receiver, notch: Notch) -> Receiver {
  Receiver { ..receiver, notches: receiver.notches + [notch] }
}
