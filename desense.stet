// Flags the intermodulation products that a receiver's own front end makes on its channel.

import ./products { Report }
import ./rules
import ./site { Site, SiteError }
import ./site_file { SiteFile }

// A folder of site files. The daemon reaches the disk in its own asynchronous way, because a read
// that the library made itself would block the thread that polls it.
pub port SiteFolder {
  // Returns the names in the folder, or why it can't be listed.
  list() readonly within forever -> ok(List<Text>) | failed(Text)

  // Returns what a file holds, or why it can't be read.
  read(name: Str) readonly within forever -> ok(List<u8>) | failed(Text)
}

// What the daemon sees on the air.
pub port Keying {
  // Returns the names of the transmitters that are keyed now. `known` has the names in the site
  // files. A report with any other name aborts the call, since that carrier's products would be
  // missed.
  keyed(known: Set<Text>) readonly -> Set<Text>
    guarded claim known.has_all(result)
}

// Why a site wasn't loaded.
pub type LoadError =
  | unreadable_folder(reason: Text)
  | no_site_files
  | unreadable_file(name: Text, reason: Text)
  | invalid_file(name: Text, reason: Text)
  | inconsistent(SiteError)

LoadError is Shown {
  fn text(self) -> Text {
    match self {
      :unreadable_folder(reason) => "can't list the site folder: {reason}"
      :no_site_files => "the site folder has no .json files"
      :unreadable_file(name, reason) => "can't read {name}: {reason}"
      :invalid_file(name, reason) => "{name}: {reason}"
      :inconsistent(problem) => "{problem}"
    }
  }
}

// Loads the folder's .json files as one site. It fails if any of them is unreadable or wrong.
export fn load_site() waits -> Site fails LoadError uses SiteFolder {
  names = list_site_files()

  // The wrong folder would otherwise look like a site with nothing to flag.
  if names.is_empty() { fail :no_site_files }

  files = names.map(name => read_site_file(name))
  Site.of(files) catch problem { fail :inconsistent(problem) }
}

// Asks which transmitters are keyed, and returns the products that they make on each receiver's
// channel, strongest first. With a `limit`, it returns that many at most, and counts the rest.
//
// It computes on the calling thread, which takes a while if a preselector passes dozens of keyed
// carriers.
export fn flag_products(site: Site, limit: Size?) -> Report uses Keying {
  claim Keying.keyed.calls.size == 1
  claim every Keying.keyed returned keyed {
    (every name in keyed {
      site.transmitters.any(transmitter => transmitter.name == name)
    })
      and rules.flags_nothing_false(result.products, site, keyed)
      and if result.left_out == 0 { rules.misses_nothing(result.products, site, keyed) }
  }

  claim rules.counts_each_once(result.products)
  claim rules.is_ranked(result.products)
  claim rules.keeps_to(result, limit)

  // The harm, apart from those rules: the engineer is never sent after a product that has no real
  // frequency, or told to filter a transmitter that the preselector already stops.
  claim every product in result.products {
    product.frequency_hz > 0 and not product.terms.is_empty()
  }

  claim every product in result.products {
    every receiver in site.receivers {
      every transmitter in site.transmitters {
        if transmitter.frequency_hz < receiver.preselector.low_hz
            or transmitter.frequency_hz > receiver.preselector.high_hz {
          product.receiver != receiver.name
            or product.terms.all(term => term.transmitter != transmitter.name)
        }
      }
    }
  }

  products.flag(site, Keying.keyed(site.transmitter_names()), limit)
}

const no_answer = "there was no answer"

fn list_site_files() -> List<Text> fails LoadError {
  match SiteFolder.list() {
    :ok(names) => names.filter(name => site_file.is_site_file(name)).sorted()
    :failed(reason) => fail :unreadable_folder(reason)
    :timed_out | :canceled | :malformed => fail :unreadable_folder(no_answer)
  }
}

fn read_site_file(name: Str) -> SiteFile fails LoadError {
  match SiteFolder.read(name) {
    :ok(contents) => site_file.parse(contents) catch e { fail :invalid_file(name, "{e}") }
    :failed(reason) => fail :unreadable_file(name, reason)
    :timed_out | :canceled | :malformed => fail :unreadable_file(name, no_answer)
  }
}
