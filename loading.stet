// Reads a folder's site files through the daemon, and notices if they change meanwhile.

import ./loading_rules { files_listed, is_whole_folder, parses_as, was_read }
import ./site { SiteError }
import ./site_file { SiteFile }

// A folder of site files. The daemon reaches the disk in its own asynchronous way, because a read
// that the library made itself would block the thread that polls it.
pub port SiteFolder {
  // Returns the names of all the files in the folder, but not its subfolders, or why it can't be
  // listed.
  list() readonly within forever -> ok(List<Text>) | failed(Text)

  // Returns what a file holds, or why it can't be read.
  read(name: Str) readonly within forever -> ok(List<u8>) | failed(Text)
}

// Why a site wasn't loaded.
pub type LoadError =
  | unreadable_folder(reason: Text)
  | no_site_files
  | unreadable_file(name: Text, reason: Text)
  | invalid_file(name: Text, reason: Text)
  | inconsistent(SiteError)
  | changed

LoadError is Shown {
  fn text(self) -> Text {
    match self {
      :unreadable_folder(reason) => "can't list the site folder: {reason}"
      :no_site_files => "the site folder has no .json files"
      :unreadable_file(name, reason) => "can't read {name}: {reason}"
      :invalid_file(name, reason) => "{name}: {reason}"
      :inconsistent(problem) => "{problem}"
      :changed => "the site folder changed while it was being read"
    }
  }
}

const no_answer = "there was no answer"

// Returns what the folder's site files hold, in order of name. `load_site` claims the rest.
pub fn read_site_files() -> List<SiteFile> fails LoadError {
  claim if succeeds { is_whole_folder(result) }

  names = match list_site_files() {
    :found(found) => found
    :failed(reason) => fail :unreadable_folder(reason)
  }

  prove is_permutation(names, files_listed(0))

  // The wrong folder would otherwise look like a site with nothing to flag.
  if names.is_empty() { fail :no_site_files }

  first_reads = read_each(names)

  // Files that are read one by one may never have been in the folder together. If each is the same
  // before and after this listing, they're taken to be what the folder holds at that moment.
  check_listing(names)

  files = reread_and_parse(names, first_reads)
  prove SiteFolder.read.calls.map(call => Text(call.args.name))[..files.size] == names
  files
}

// The first pass.
fn read_each(names: [Text]) -> List<List<u8>> fails LoadError {
  proved require names.sorted((a, b) => a < b)

  var first_reads = List<List<u8>>()
  for at, name in names {
    invariant first_reads.size == at and SiteFolder.read.calls.size == at
    invariant every i in 0..at { was_read(i, names[i], first_reads[i]) }

    first_reads.push(read_file(name, names))
  }

  first_reads
}

// The second pass. A file is only parsed once it has given the same contents twice.
fn reread_and_parse(names: [Text], first_reads: [List<u8>]) -> List<SiteFile> fails LoadError {
  proved require names.sorted((a, b) => a < b), first_reads.size == names.size

  var files = List<SiteFile>()
  for at, name in names {
    invariant files.size == at and SiteFolder.read.calls.size == at
    invariant every i in 0..at {
      was_read(i, names[i], first_reads[i]) and parses_as(first_reads[i], files[i])
    }

    contents = read_file(name, names)
    if contents != first_reads[at] { fail :changed }
    files.push(site_file.parse(contents) catch e { fail :invalid_file(name, "{e}") })
  }

  files
}

// Reads one of the site files that were `listed`.
fn read_file(name: Str, listed: [Text]) -> List<u8> fails LoadError {
  proved require not listed.is_empty(), listed.sorted((a, b) => a < b)

  match SiteFolder.read(name) {
    :ok(contents) => contents
    :failed(reason) => {
      // The file may have gone, or have been away while its folder was swapped.
      check_listing(listed)
      if SiteFolder.read(name) is :ok(_) { fail :changed }
      fail :unreadable_file(name, reason)
    }
    :timed_out | :canceled | :malformed => fail :unreadable_file(name, no_answer)
  }
}

// Fails unless the folder still has just these site files. One that can no longer be listed has
// changed too, as when it's moved away to make room for another.
fn check_listing(names: [Text]) fails LoadError {
  proved require not names.is_empty(), names.sorted((a, b) => a < b)

  claim SiteFolder.list.calls.size == 1
  claim succeeds == is_permutation(names, files_listed(0))

  :found(names_now) = list_site_files() else fail :changed

  // Both lists are sorted, so they only differ if the site files do.
  prove is_permutation(names_now, files_listed(0))
  if names_now != names { fail :changed }
}

// The site files' names in order, or the daemon's reason that the folder can't be listed.
type Listing = found(List<Text>) | failed(Text)

fn list_site_files() -> Listing fails LoadError {
  match SiteFolder.list() {
    :ok(listed) => :found(listed.filter(name => site_file.is_site_file(name)).sorted())
    :failed(reason) => :failed(reason)
    :timed_out | :canceled | :malformed => fail :unreadable_folder(no_answer)
  }
}
