// The terms in which a load's claims are worded. Each is about the calls that the function whose
// claim uses it has made to the folder.

import ./loading { SiteFolder }
import ./site_file { SiteFile }
import ./site_rules

// The site files in the listing at this position.
pub spec fn files_listed(position: Int) -> [Text] {
  listing = SiteFolder.list.calls.get(position)
  if listing is some(call) and call.result is some(:ok(listed)) {
    listed.filter(name => site_rules.names_a_site_file(name))
  } else {
    []
  }
}

// Both listings had the same site files, of which there are some. Each of those was read twice, and
// gave the same contents, which are what `files` has.
pub spec fn is_whole_folder(files: [SiteFile]) -> Bool {
  reads = SiteFolder.read.calls
  asked = reads.map(call => Text(call.args.name))
  files.size > 0
    and reads.size == 2 * files.size
    and is_permutation(asked[..files.size], files_listed(0))
    and is_permutation(asked[..files.size], files_listed(1))
    and every i in 0..files.size {
      reads[i].result is some(:ok(contents))
        and was_read(files.size + i, asked[i], contents)
        and parses_as(contents, files[i])
    }
}

// The read at this position asked for `name`, and was given `contents`.
pub spec fn was_read(position: Int, name: Str, contents: [u8]) -> Bool {
  reads = SiteFolder.read.calls
  0 <= position < reads.size
    and reads[position].args.name == name
    and reads[position].result is some(:ok(given))
    and given == contents
}

pub spec fn parses_as(contents: [u8], file: SiteFile) -> Bool {
  site_file.parse(contents) returns parsed and identical(parsed, file)
}

pub spec fn has_nothing_to_load() -> Bool {
  any SiteFolder.list returned answer {
    not (answer is :ok(listed) and listed.any(name => site_rules.names_a_site_file(name)))
  }
}

pub spec fn has_bad_file() -> Bool {
  any SiteFolder.read returned answer {
    not (answer is :ok(contents) and site_file.parse(contents) returns _)
  }
}

// The folder gave two answers to one question.
pub spec fn has_changed() -> Bool {
  reads = SiteFolder.read.calls
  (any i in 1..SiteFolder.list.calls.size { not is_permutation(files_listed(0), files_listed(i)) })
    or any i in 0..reads.size {
      any j in 0..i {
        reads[j].args.name == reads[i].args.name and reads[j].result != reads[i].result
      }
    }
}
