# Reviews
Each is as it was written. Their bugs have since been fixed, and the owner has settled all of their
questions. README.md and NOTES.md say what holds today.

## 2027-01-07, second review, of f14e80e
**Two bugs: a report that's very slow, and a load that gives the wrong error.** No wrong product,
overload or plan was found. All of this was tried on a release build, where the first review didn't
look.

- **A daemon that runs for long.** About a million calls leaked no memory. They included loads
  dropped at each wait, a `SiteFolder` or a `Keying` that fails or panics, and sites made on one
  thread and dropped on another. 20,000 loads at once, polled by four threads in turn, each gave
  their own site. Under 2,500 memory limits, calls were stopped or answered, and the site survived.
- **Changes during a load.** A file added, deleted, emptied or edited, or the link moved to a folder
  with other file names, before each of a load's six steps. None gave a mixed site. See bug 2.
- **Larger plans.** 1,000 receivers with 8 to 15 carriers, many of them tied, and cavities that
  cover several. Each plan matched a separate model in exact decimals.
- **Text.** UTF-16, escapes in names and fields, numbers and names of 5 MB, numbers that would wrap,
  lists of the wrong shape, and odd values for `--plan`. A folder of 100,000 files, from memory.
- **Times, with one thing changed.** Carriers in one band or several, channels off their raster, and
  the width of a channel or a cavity. See bug 1.

### Bug 1. One carrier in another band makes an empty report take six minutes
**Input.** Save this as make_site.py, run `python3 make_site.py 200 770000000 > DIR/site.json`, and
run the small caller on DIR. It's 200 transmitters from 851 MHz up, one at 770 MHz, and 20 receivers
near 806 MHz whose preselectors pass both bands.

```python
import json, sys
n, extra = int(sys.argv[1]), sys.argv[2:]
hz = [851_000_000 + 25_000 * i for i in range(n)] + [int(f) for f in extra]
print(json.dumps({
  "transmitters": [
    {"name": f"t{f}", "antenna": "a", "frequency_hz": f, "power_dbm": 45} for f in hz],
  "receivers": [
    {"name": f"r{i}", "antenna": "b", "channel_hz": 806_000_000 + 25_000 * i, "bandwidth_hz": 12500,
     "preselector": {"low_hz": 764_000_000, "high_hz": 870_000_000}} for i in range(20)],
  "couplings": [{"antennas": ["a", "b"], "isolation_db": 65}]}))
```

**Right answer.** An empty report, in seconds at most. No product lands, so there's none to visit or
count. A few lines of Python showed that in 0.1 s, and in 1 s with the frequencies off their raster.
README.md gives 200 s for this many carriers and receivers when 1.1 billion products land.

**What it did.** It gave the empty report after 379 s, in a call that can't be stopped. It takes a
crowded site and a broad preselector to reach minutes.

| Arguments to make_site.py | Products | Time | README.md's time for that many carriers |
|-|-:|-:|-:|
| `200` | 0 | 0.006 s | 200 s |
| `60 770000000` | 0 | 2.4 s | 0.6 s |
| `100 770000000` | 0 | 18 s | 7 s |
| `150 770000000` | 0 | 141 s | |
| `200 770000000` | 0 | 379 s | 200 s |

### Bug 2. A load that loses a file to a change often doesn't say `Changed`
This one is small, since the load does fail.

**Input.** Folder a is the sample site. Folder b is the same, with tenants.json named renters.json.
Load through a link to a, and point the link at b just after the second listing. Deleting
tenants.json at that moment does the same.

**Right answer.** `LoadError::Changed`. README.md says that a load reads the folder twice, and
returns that "if the two differ, so load again then", and it recommends moving a link. Here the
first pass read tenants.json, and the second found it gone. Both folders are good sites.

**What it did.** It returned `UnreadableFile`, as "can't read tenants.json: No such file or
directory". A daemon that follows README.md doesn't load again, and reports a fault in a good folder.
It's the same if the link moves between the first listing and that file's first read. With the link
moved every 5 ms, 191 of 2,000 runs of the small caller failed: 168 in this way, and 23 as `Changed`.

### For the owner to decide
None of these breaks a stated rule. The first review's six questions are still open.

1. **Should a load warn of a preselector that passes nothing, not even its own channel?** Write the
   sample's in MHz by mistake, as `"low_hz": 153, "high_hz": 157`. The site loads, its report is
   empty, and its plan is `clear`. Likewise, with sheriff in kHz, as 155010, the two harmful products
   vanish without a word.
2. **Should the daemon be able to ask about one receiver?** README.md says to compare channels by a
   plan whose most is 0. With 100 carriers and 20 receivers, that took 25 s for a channel, against
   1.3 s for a site with just the retuned receiver, and 8.5 s for a report. So a dozen channels would
   take five minutes, nearly all of it on receivers that a retune can't change.
3. **Should joining the files be kept off the event loop?** A load of 3,000 transmitters and 3,000
   receivers, with one coupling, held the polling thread for 370 ms. README.md only gives a time for
   couplings. With 200 and 20, it was 0.3 ms.
4. **Should a product on half a hundredth be rounded as an overload is?** With roads at 49.915 dBm,
   2 sheriff - roads is exactly -65.085 dBm, and is given as -65.09. On a copy of fire with an
   `iip3_dbm` of 10.3 and 64.8 dB from north, it's also exactly -65.085, and is given as -65.08. So
   equal products may not tie, or may fall on both sides of a floor.
5. **Should a name be allowed to hold a line break or a control character?** A transmitter named
   `"a\nb"` splits the small caller's lines, and an escape code goes to the terminal as it is. That
   matters if tenants write their own files.

## 2027-01-07, of 7e65934
**No bug found.** All of this was tried on a release build.

- **Answers.** 3,600 random sites, most of them retuned, gave the same reports, plans and refusals
  as a separate brute-force model in exact decimals. They had up to 7 carriers, with ties, notches,
  odd widths, and frequencies at both ends of the range.
- **Files.** Ones that are cut short, doubled, copied, linked or deeply nested, or have a byte-order
  mark, nulls, repeated fields, or odd numbers or names, were read rightly or refused. Of 4,000
  loads while a link swapped between two folders, none mixed the two.
- **Retunes.** The center's limits, misplaced options, a chain of 300,000, and 100,000 sites at
  once. Also one from inside `keyed`, and one during a long report. Both sites still answered after
  an unknown keyed name, and after a `Keying` that failed or panicked.
- **Size.** Up to 200 carriers on a receiver, 60 on one frequency, 100,000 notches and 3,000
  receivers. Times were in line with README.md's. Of 4 million products with many ties, each limit
  from 0 to 500,000 gave the start of the full list.

### For the owner to decide
None of these breaks a stated rule. Each starts from the sample site, and the worst is first.

1. **Should a carrier on the channel itself get a warning?**
   `--retune fire 155010000 --plan 200000 25 8 hilltop sheriff roads` prints `overloads 0, harmful 0`
   and `clear`, and the report is empty. But that's sheriff's own frequency, and it arrives at
   -15 dBm, 105 dB above the floor. It's neither a product nor an overload. So a channel that can't
   be used may look like the best of those tried.
2. **Should a channel outside the preselector get one?**
   `--retune fire 460000000 --plan 200000 25 8 hilltop` prints `clear`. The passband stays at 153 to
   157 MHz, as the ticket asks, so that says nothing of fire with a preselector that could hear
   460 MHz. A center with a digit left out is taken in the same way.
3. **Should a load say which files it skipped?** With tenants.json renamed tenants.json.txt, or moved
   into a subfolder, the site loads and two of fire's three products vanish, with exit 0. README.md
   warns of this for receivers, but it holds for transmitters too. It's only caught if the keyed
   report names one of them, which `OnAir::All` never does.
4. **Should a carrier just outside the passband count as an overload?** With the pager at
   157000001 Hz, 1 Hz outside, and arriving at +50 dBm, nothing is said of it. The preselector is
   taken to stop it entirely, as rule 10 has it.
5. **Should a retune be able to drop a notch?** This is the open question in NOTES.md. With a notch
   at 156470000 Hz that's 200000 Hz wide, `--retune fire 156400000` is refused, and names the notch.
   Trying that channel still means editing files.
6. **Should the Rust caller refuse what isn't a plain file?** With a named pipe called x.json in the
   folder, the small caller waits with no message, since a load has no time limit.
