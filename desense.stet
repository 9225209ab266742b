// Flags the intermodulation products that a receiver's own front end makes on its channel, and
// plans the cavities that would stop them.

import ./mixing { Hertz }
import ./plan { Budget, ReceiverPlan }
import ./plan_rules
import ./products { Report }
import ./rules
import ./site { Site, SiteError }
import ./site_file { SiteFile }
import ./site_rules
import ./warning_rules

// A folder of site files. The daemon reaches the disk in its own asynchronous way, because a read
// that the library made itself would block the thread that polls it.
pub port SiteFolder {
  // Returns the names of all the files in the folder, but not its subfolders, or why it can't be
  // listed.
  list() readonly within forever -> ok(List<Text>) | failed(Text)

  // Returns what a file holds, or why it can't be read.
  read(name: Str) readonly within forever -> ok(List<u8>) | failed(Text)
}

// What the daemon sees on the air.
pub port Keying {
  // Returns the names of the transmitters that are keyed now. `known` has the names in the site
  // files. A report with any other name aborts the call, since that carrier's products would be
  // missed.
  keyed(known: Set<Text>) readonly -> Set<Text>
    guarded claim known.has_all(result)
}

// Why a site wasn't loaded.
pub type LoadError =
  | unreadable_folder(reason: Text)
  | no_site_files
  | unreadable_file(name: Text, reason: Text)
  | invalid_file(name: Text, reason: Text)
  | inconsistent(SiteError)
  | changed

LoadError is Shown {
  fn text(self) -> Text {
    match self {
      :unreadable_folder(reason) => "can't list the site folder: {reason}"
      :no_site_files => "the site folder has no .json files"
      :unreadable_file(name, reason) => "can't read {name}: {reason}"
      :invalid_file(name, reason) => "{name}: {reason}"
      :inconsistent(problem) => "{problem}"
      :changed => "the site folder changed while it was being read"
    }
  }
}

claim never uses SiteFolder.list except [load_site]
claim never uses SiteFolder.read except [load_site]
claim never uses Keying.keyed except [flag_products, plan_cavities]

// Loads the folder's .json files as one site. It fails if any of them is unreadable or wrong, or if
// they change during the load. To tell, it lists the folder twice, and reads each file twice. It
// looks once more before it blames a file that it can't read.
export fn load_site() waits -> Site fails LoadError uses SiteFolder {
  claim SiteFolder.list.calls.size <= 3
  claim if succeeds { SiteFolder.list.calls.size == 2 }

  // The site is all that the folder's site files hold, and nothing else.
  claim if succeeds {
    any files: List<SiteFile> {
      is_whole_folder(files) and site_rules.is_made_of(result, files)
    }
  }

  // Unless a read has failed, the second listing comes between the two reads of each file.
  claim before SiteFolder.list() {
    SiteFolder.read.calls.size == files_listed(0).size or SiteFolder.read returned :failed(_)
  }

  // The daemon is never sent to load again from a folder whose answers stayed the same.
  claim if fails :changed { has_changed() }

  // A good folder is never refused.
  claim if fails {
    has_nothing_to_load() or has_bad_file() or has_changed() or any files: List<SiteFile> {
      is_whole_folder(files) and not site_rules.describe_a_site(files)
    }
  }

  claim before SiteFolder.read(name) {
    site_rules.names_a_site_file(name)
      and any SiteFolder.list returned :ok(listed) { listed.has(name) }
  }

  names = list_site_files()
  prove is_permutation(names, files_listed(0))

  // The wrong folder would otherwise look like a site with nothing to flag.
  if names.is_empty() { fail :no_site_files }

  var first_reads = List<List<u8>>()
  for at, name in names {
    invariant first_reads.size == at and SiteFolder.read.calls.size == at
    invariant every i in 0..at { was_read(i, names[i], first_reads[i]) }

    first_reads.push(read_file(name, names))
  }

  // Files that are read one by one may never have been in the folder together. If each is the same
  // before and after this listing, they're taken to be what the folder holds at that moment.
  check_listing(names)

  var files = List<SiteFile>()
  for at, name in names {
    invariant files.size == at and SiteFolder.read.calls.size == names.size + at
    invariant every i in 0..names.size { was_read(i, names[i], first_reads[i]) }
    invariant every i in 0..at {
      was_read(names.size + i, names[i], first_reads[i]) and parses_as(first_reads[i], files[i])
    }

    contents = read_file(name, names)
    if contents != first_reads[at] { fail :changed }
    files.push(site_file.parse(contents) catch e { fail :invalid_file(name, "{e}") })
  }

  prove SiteFolder.read.calls.map(call => Text(call.args.name))[..files.size] == names
  prove is_whole_folder(files)
  Site.of(files) catch problem { fail :inconsistent(problem) }
}

// Asks which transmitters are keyed, and returns the products that they make on each receiver's
// channel, strongest first. With a `limit`, it returns that many at most, and counts the rest. It
// also lists every carrier that overloads a receiver or is on its channel, and every receiver whose
// channel is outside its passband, whatever the limit.
//
// It computes on the calling thread, which takes a while if a preselector passes dozens of keyed
// carriers.
export fn flag_products(site: Site, limit: Size?) -> Report uses Keying {
  claim Keying.keyed.calls.size == 1

  // The daemon may name any of the site's transmitters.
  claim before Keying.keyed(known) {
    every name: Text {
      known.has(name) == site.transmitters.any(each => each.name == name)
    }
  }

  claim every Keying.keyed returned keyed {
    (every name in keyed {
      site.transmitters.any(transmitter => transmitter.name == name)
    })
      and rules.flags_nothing_false(result.products, site, keyed)
      and rules.keeps_the_strongest(result.products, site, keyed)
      and rules.counts_the_rest(result, site, keyed)
      and if result.left_out == 0 { rules.misses_nothing(result.products, site, keyed) }
  }

  claim every Keying.keyed returned keyed { rules.are_the_overloads(result.overloads, site, keyed) }
  claim rules.are_ranked_once_each(result.overloads)
  claim every Keying.keyed returned keyed {
    warning_rules.are_on_channels(result.on_channel, site, keyed)
  }

  claim warning_rules.are_ranked_once_each(result.on_channel)
  claim result.outside_passband == warning_rules.names_outside_passband(site.receivers)
  claim rules.counts_each_once(result.products)
  claim rules.is_ranked(result.products)
  claim rules.keeps_to(result, limit)

  // The harm, apart from those rules: the engineer is never sent after a product that has no real
  // frequency, or told to filter a transmitter that the preselector already stops.
  claim every product in result.products {
    product.frequency_hz > 0 and not product.terms.is_empty()
  }

  claim every product in result.products {
    every receiver in site.receivers {
      every transmitter in site.transmitters {
        if transmitter.frequency_hz < receiver.preselector.low_hz
            or transmitter.frequency_hz > receiver.preselector.high_hz {
          product.receiver != receiver.name
            or product.terms.all(term => term.transmitter != transmitter.name)
        }
      }
    }
  }

  products.flag(site, Keying.keyed(site.transmitter_names()), limit)
}

// Asks which transmitters are keyed, and returns the cavities to add to each receiver, in order of
// the receivers' names. The site isn't changed.
//
// It computes on the calling thread. For each receiver, it goes through the products once at first,
// and once more for each cavity.
export fn plan_cavities(site: Site, budget: Budget) -> List<ReceiverPlan> uses Keying {
  claim Keying.keyed.calls.size == 1

  // The daemon may name any of the site's transmitters.
  claim before Keying.keyed(known) {
    every name: Text {
      known.has(name) == site.transmitters.any(each => each.name == name)
    }
  }

  claim every Keying.keyed returned keyed {
    (every name in keyed {
      site.transmitters.any(transmitter => transmitter.name == name)
    }) and plan_rules.are_plans_of(result, site, keyed, budget)
  }

  // What retune_rules.stet proves of `plan.make` holds of this answer too.
  claim every Keying.keyed returned keyed { result == plan.make(site, keyed, budget) }

  // The harm, apart from those rules: the engineer is never told to buy a cavity that would notch
  // out the middle of the channel.
  claim every each in result {
    every receiver in site.receivers {
      every cavity in each.cavities {
        each.receiver != receiver.name
          or 2 * (cavity.frequency_hz - receiver.channel_hz).abs() > budget.width_hz
      }
    }
  }

  // Nor is a channel called clear while the receiver hears a transmitter on it.
  claim every Keying.keyed returned keyed {
    every at, receiver in site.receivers {
      result[at].outcome is not :clear
        or site.transmitters.all(each => not warning_rules.is_on_channel(each, receiver, keyed))
    }
  }

  // Or while the receiver can't hear that channel.
  claim every at, receiver in site.receivers {
    result[at].outcome is not :clear or not warning_rules.is_outside_passband(receiver)
  }

  keyed = Keying.keyed(site.transmitter_names())
  plans = plan.make(site, keyed, budget)
  proof plan_rules.centers_are_off_channel(plans, site, keyed, budget)
  plans
}

// Whether a number is in the range of a frequency, for a caller that has no site yet.
export fn is_frequency(hertz: Int) -> Bool { Hertz.of(hertz) is not none }

// The site files in the listing at this position.
spec fn files_listed(position: Int) -> [Text] {
  listing = SiteFolder.list.calls.get(position)
  if listing is some(call) and call.result is some(:ok(listed)) {
    listed.filter(name => site_rules.names_a_site_file(name))
  } else {
    []
  }
}

// Both listings had the same site files, of which there are some. Each of those was read twice, and
// gave the same contents, which are what `files` has.
spec fn is_whole_folder(files: [SiteFile]) -> Bool {
  reads = SiteFolder.read.calls
  asked = reads.map(call => Text(call.args.name))
  files.size > 0
    and reads.size == 2 * files.size
    and is_permutation(asked[..files.size], files_listed(0))
    and is_permutation(asked[..files.size], files_listed(1))
    and every i in 0..files.size {
      reads[i].result is some(:ok(contents))
        and was_read(files.size + i, asked[i], contents)
        and parses_as(contents, files[i])
    }
}

// The read at this position asked for `name`, and was given `contents`.
spec fn was_read(position: Int, name: Str, contents: [u8]) -> Bool {
  reads = SiteFolder.read.calls
  0 <= position < reads.size
    and reads[position].args.name == name
    and reads[position].result is some(:ok(given))
    and given == contents
}

spec fn parses_as(contents: [u8], file: SiteFile) -> Bool {
  site_file.parse(contents) returns parsed and identical(parsed, file)
}

spec fn has_nothing_to_load() -> Bool {
  any SiteFolder.list returned answer {
    not (answer is :ok(listed) and listed.any(name => site_rules.names_a_site_file(name)))
  }
}

spec fn has_bad_file() -> Bool {
  any SiteFolder.read returned answer {
    not (answer is :ok(contents) and site_file.parse(contents) returns _)
  }
}

// The folder gave two answers to one question.
spec fn has_changed() -> Bool {
  reads = SiteFolder.read.calls
  (any i in 1..SiteFolder.list.calls.size { not is_permutation(files_listed(0), files_listed(i)) })
    or any i in 0..reads.size {
      any j in 0..i {
        reads[j].args.name == reads[i].args.name and reads[j].result != reads[i].result
      }
    }
}

proof fn sorted_names_agree(a: [Text], b: [Text]) {
  require a.sorted((x, y) => x < y), b.sorted((x, y) => x < y)

  claim if is_permutation(a, b) { a == b }
}

const no_answer = "there was no answer"

fn list_site_files() -> List<Text> fails LoadError {
  match SiteFolder.list() {
    :ok(listed) => site_files_in(listed)
    :failed(reason) => fail :unreadable_folder(reason)
    :timed_out | :canceled | :malformed => fail :unreadable_folder(no_answer)
  }
}

// Fails unless the folder still has just these site files. One that can no longer be listed has
// changed too, as when it's moved away to make room for another.
fn check_listing(names: [Text]) fails LoadError {
  proved require not names.is_empty(), names.sorted((a, b) => a < b)

  claim SiteFolder.list.calls.size == 1
  claim succeeds == is_permutation(names, files_listed(0))

  names_now = match SiteFolder.list() {
    :ok(listed) => site_files_in(listed)
    :failed(_) => fail :changed
    :timed_out | :canceled | :malformed => fail :unreadable_folder(no_answer)
  }

  // Both lists are sorted, so they only differ if the site files do.
  prove is_permutation(names_now, files_listed(0))
  proof sorted_names_agree(names, names_now)
  if names_now != names { fail :changed }
}

fn site_files_in(listed: [Text]) -> List<Text> {
  listed.filter(name => site_file.is_site_file(name)).sorted()
}

// Reads one of the site files that were `listed`.
fn read_file(name: Str, listed: [Text]) -> List<u8> fails LoadError {
  proved require not listed.is_empty(), listed.sorted((a, b) => a < b)

  match SiteFolder.read(name) {
    :ok(contents) => contents
    :failed(reason) => {
      // The file may have gone, or have been away while its folder was swapped.
      check_listing(listed)
      if SiteFolder.read(name) is :ok(_) { fail :changed }
      fail :unreadable_file(name, reason)
    }
    :timed_out | :canceled | :malformed => fail :unreadable_file(name, no_answer)
  }
}
