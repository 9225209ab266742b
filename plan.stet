// Plans which cavities to add to each receiver.

import ./mixing
import ./products { carriers_in, input_level, overloads_in }
import ./site { Site }
import ./site_file { Receiver }
import ./tally { Tally }

// How many overloads a receiver has in a full report, and how many products above its floor.
pub data Counts { overloads: Int, harmful: Int }

// The receiver may have more notches than it has in the site.
fn survey(site: Site, keyed: Set<Text>, receiver: Receiver) -> Counts {
  proved require site.couples(receiver)

  carriers = carriers_in(site, keyed, receiver)
  input_dbm = carriers.map(carrier => input_level(site, carrier, receiver))
  (low, high) = receiver.channel_edges()
  var tally = Tally.new(receiver, input_dbm)
  mixing.offer_products(carriers.map(carrier => carrier.frequency_hz), low, high, edit tally)
  Counts { overloads: overloads_in(site, keyed, receiver).size, harmful: tally.harmful }
}
