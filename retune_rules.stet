// The rules that a retune is proved to keep. They call none of the code that they judge.

import ./mixing { Hertz }
import ./plan { Budget }
import ./products { Product }
import ./rules
import ./site { Site }
import ./site_file { Receiver }
import ./site_rules
import ./warning_rules
import ./warnings { Overload }

// A receiver has this name. Its channel would lie above 0 Hz, and none of its notches would cover
// any of it.
pub spec fn can_retune(site: Site, name: Str, channel_hz: Hertz) -> Bool {
  any receiver in site.receivers {
    receiver.name == name
      and 2 * channel_hz - receiver.bandwidth_hz > 0
      and every notch in receiver.notches {
        site_rules.spares_channel(notch, Receiver { ..receiver, channel_hz })
      }
  }
}

// `second` is `first`, but for the center of the named receiver's channel.
pub spec fn is_retuned(second: Site, first: Site, name: Str, channel_hz: Hertz) -> Bool {
  second.differs_only_in_receivers(first)
    and second.receivers.size == first.receivers.size
    and every at, before in first.receivers {
      after = second.receivers[at]
      if before.name == name {
        before.bandwidth_hz < 2 * channel_hz and identical(after, Receiver { ..before, channel_hz })
      } else {
        identical(after, before)
      }
    }
}

// The harm, apart from those rules: trying a channel never hides or invents an overload.
pub proof fn overloads_stay(
  second: Site,
  first: Site,
  name: Str,
  channel_hz: Hertz,
  keyed: Set<Text>,
) {
  require is_retuned(second, first, name, channel_hz)

  claim every overloads: List<Overload> {
    warning_rules.are_the_overloads(overloads, second, keyed)
      == warning_rules.are_the_overloads(overloads, first, keyed)
  }
}

// Nor does it hide, invent or alter a product on another receiver.
pub proof fn other_products_stay(
  second: Site,
  first: Site,
  name: Str,
  channel_hz: Hertz,
  keyed: Set<Text>,
) {
  require is_retuned(second, first, name, channel_hz)

  claim every product: Product {
    if product.receiver != name {
      (any receiver in second.receivers { rules.is_true_of(product, receiver, second, keyed) })
        == any receiver in first.receivers { rules.is_true_of(product, receiver, first, keyed) }
    }
  }

  prove every at, receiver in first.receivers {
    if receiver.name != name {
      every product: Product {
        rules.is_true_of(product, second.receivers[at], second, keyed)
          == rules.is_true_of(product, receiver, first, keyed)
      }
    }
  } by {
    if receiver.name != name {
      rules.other_receivers_are_ignored(receiver, second, first, keyed)
    }
  }
}

// Nor does it change another receiver's plan.
pub proof fn other_plans_stay(
  second: Site,
  first: Site,
  name: Str,
  channel_hz: Hertz,
  keyed: Set<Text>,
  budget: Budget,
) {
  require is_retuned(second, first, name, channel_hz)

  claim if plan.make(first, keyed, budget) returns before
      and plan.make(second, keyed, budget) returns after {
    every at, each in before { each.receiver == name or after[at] == each }
  }
}
