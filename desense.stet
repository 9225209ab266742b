// Flags the intermodulation products that a receiver's own front end makes on its channel, and
// plans the cavities that would stop them.
//
// This file has what the daemon calls, and what's proved of each call. The work is done in
// loading.stet for `load_site`, in report.stet for `flag_products`, and in plan.stet for
// `plan_cavities`. The claims are worded in the terms of the rules files.
//
// The daemon can also call `Site.transmitter_names` and `Site.retune`, which are in site.stet, and
// `Budget.new`, which is in plan.stet.

import ./loading { LoadError, SiteFolder }
import ./loading_rules {
  files_listed, has_bad_file, has_changed, has_nothing_to_load, is_whole_folder,
}
import ./mixing { Hertz }
import ./plan { Budget, ReceiverPlan }
import ./plan_rules
import ./report { Report }
import ./rules
import ./site { Site }
import ./site_file { SiteFile }
import ./site_rules
import ./warning_rules

// What the daemon sees on the air.
pub port Keying {
  // Returns the names of the transmitters that are keyed now. `known` has the names in the site
  // files. A report with any other name aborts the call, since that carrier's products would be
  // missed.
  keyed(known: Set<Text>) readonly -> Set<Text>
    guarded claim known.has_all(result)
}

claim never uses SiteFolder.list except [load_site]
claim never uses SiteFolder.read except [load_site]
claim never uses Keying.keyed except [flag_products, plan_cavities]

// Loads the folder's .json files as one site. It fails if any of them is unreadable or wrong, or if
// they change during the load. To tell, it lists the folder twice, and reads each file twice. It
// looks once more before it blames a file that it can't read.
export fn load_site() waits -> Site fails LoadError uses SiteFolder {
  claim SiteFolder.list.calls.size <= 3
  claim if succeeds { SiteFolder.list.calls.size == 2 }

  // The site is all that the folder's site files hold, and nothing else.
  claim if succeeds {
    any files: List<SiteFile> {
      is_whole_folder(files) and site_rules.is_made_of(result, files)
    }
  }

  // Unless a read has failed, the second listing comes between the two reads of each file.
  claim before SiteFolder.list() {
    SiteFolder.read.calls.size == files_listed(0).size or SiteFolder.read returned :failed(_)
  }

  // The daemon is never sent to load again from a folder whose answers stayed the same.
  claim if fails :changed { has_changed() }

  // A good folder is never refused.
  claim if fails {
    has_nothing_to_load() or has_bad_file() or has_changed() or any files: List<SiteFile> {
      is_whole_folder(files) and not site_rules.describe_a_site(files)
    }
  }

  claim before SiteFolder.read(name) {
    site_rules.names_a_site_file(name)
      and any SiteFolder.list returned :ok(listed) { listed.has(name) }
  }

  files = loading.read_site_files()
  Site.of(files) catch problem { fail :inconsistent(problem) }
}

// Asks which transmitters are keyed, and returns the products that they make on each receiver's
// channel, strongest first. With a `limit`, it returns that many at most, and counts the rest. It
// also lists every carrier that overloads a receiver or is on its channel, and every receiver whose
// channel is outside its passband, whatever the limit.
//
// It computes on the calling thread, which takes a while if a preselector passes dozens of keyed
// carriers.
export fn flag_products(site: Site, limit: Size?) -> Report uses Keying {
  claim Keying.keyed.calls.size == 1
  claim before Keying.keyed(known) { site_rules.are_transmitter_names(known, site) }
  claim every Keying.keyed returned keyed { site_rules.names_only_transmitters(keyed, site) }

  claim every Keying.keyed returned keyed {
    rules.flags_nothing_false(result.products, site, keyed)
      and rules.keeps_the_strongest(result.products, site, keyed)
      and rules.counts_the_rest(result.products, result.left_out, site, keyed)
      and if result.left_out == 0 { rules.misses_nothing(result.products, site, keyed) }
  }

  claim every Keying.keyed returned keyed {
    warning_rules.are_the_overloads(result.overloads, site, keyed)
  }

  claim warning_rules.are_ranked_once_each(result.overloads)
  claim every Keying.keyed returned keyed {
    warning_rules.are_on_channels(result.on_channel, site, keyed)
  }

  claim warning_rules.are_ranked_once_each(result.on_channel)
  claim result.outside_passband == warning_rules.names_outside_passband(site.receivers)
  claim rules.counts_each_once(result.products)
  claim rules.is_ranked(result.products)
  claim rules.keeps_to(result.products, result.left_out, limit)

  // The harm, apart from those rules: the engineer is never sent after a product that has no real
  // frequency, or told to filter a transmitter that the preselector already stops.
  claim every product in result.products {
    product.frequency_hz > 0 and not product.terms.is_empty()
  }

  claim every product in result.products {
    every receiver in site.receivers {
      every transmitter in site.transmitters {
        if transmitter.frequency_hz < receiver.preselector.low_hz
            or transmitter.frequency_hz > receiver.preselector.high_hz {
          product.receiver != receiver.name
            or product.terms.all(term => term.transmitter != transmitter.name)
        }
      }
    }
  }

  report.flag(site, Keying.keyed(site.transmitter_names()), limit)
}

// Asks which transmitters are keyed, and returns the cavities to add to each receiver, in order of
// the receivers' names. The site isn't changed.
//
// It computes on the calling thread. For each receiver, it goes through the products once at first,
// and once more for each cavity.
export fn plan_cavities(site: Site, budget: Budget) -> List<ReceiverPlan> uses Keying {
  claim Keying.keyed.calls.size == 1
  claim before Keying.keyed(known) { site_rules.are_transmitter_names(known, site) }
  claim every Keying.keyed returned keyed { site_rules.names_only_transmitters(keyed, site) }

  claim every Keying.keyed returned keyed { plan_rules.are_plans_of(result, site, keyed, budget) }

  // What retune_rules.stet proves of `plan.make` holds of this answer too.
  claim every Keying.keyed returned keyed { result == plan.make(site, keyed, budget) }

  // The harm, apart from those rules: the engineer is never told to buy a cavity that would notch
  // out the middle of the channel.
  claim every each in result {
    every receiver in site.receivers {
      every cavity in each.cavities {
        each.receiver != receiver.name
          or 2 * (cavity.frequency_hz - receiver.channel_hz).abs() > budget.width_hz
      }
    }
  }

  // Nor is a channel called clear while the receiver hears a transmitter on it.
  claim every Keying.keyed returned keyed {
    every at, receiver in site.receivers {
      result[at].outcome is not :clear
        or site.transmitters.all(each => not warning_rules.is_on_channel(each, receiver, keyed))
    }
  }

  // Or while the receiver can't hear that channel.
  claim every at, receiver in site.receivers {
    result[at].outcome is not :clear or not warning_rules.is_outside_passband(receiver)
  }

  keyed = Keying.keyed(site.transmitter_names())
  plans = plan.make(site, keyed, budget)
  proof plan_rules.centers_are_off_channel(plans, site, keyed, budget)
  plans
}

// Whether a number is in the range of a frequency, for a caller that has no site yet.
export fn is_frequency(hertz: Int) -> Bool { Hertz.of(hertz) is not none }
