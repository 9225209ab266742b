// Puts a site's overloads, warnings and products together as a report.

import ./products { Product }
import ./site { Site }
import ./warnings { CarrierOnChannel, Overload }

pub data Report {
  // Every overload, whatever the caller's limit, strongest first.
  overloads: List<Overload>,
  // Every carrier that's on a receiver's channel, whatever the limit, strongest first.
  on_channel: List<CarrierOnChannel>,
  // Every receiver whose channel's center is outside its passband, in order of name.
  outside_passband: List<Text>,
  // The strongest products, strongest first.
  products: List<Product>,
  // How many weaker products were left out, to keep to the caller's limit.
  left_out: Int,
}

// Returns the keyed transmitters' overloads and warnings, and their products or just the `limit`
// strongest. `flag_products` has the claims on the whole report.
pub fn flag(site: Site, keyed: Set<Text>, limit: Size? = none) -> Report {
  ranking = products.strongest(site, keyed, limit)
  Report {
    overloads: warnings.find_overloads(site, keyed),
    on_channel: warnings.find_on_channel(site, keyed),
    outside_passband: warnings.find_outside_passband(site),
    products: ranking.products,
    left_out: ranking.left_out,
  }
}
