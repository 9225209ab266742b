# Reviews

## 2027-01-07, of 7e65934
**No bug found.** All of this was tried on a release build.

- **Answers.** 3,600 random sites, most of them retuned, gave the same reports, plans and refusals
  as a separate brute-force model in exact decimals. They had up to 7 carriers, with ties, notches,
  odd widths, and frequencies at both ends of the range.
- **Files.** Ones that are cut short, doubled, copied, linked or deeply nested, or have a byte-order
  mark, nulls, repeated fields, or odd numbers or names, were read rightly or refused. Of 4,000
  loads while a link swapped between two folders, none mixed the two.
- **Retunes.** The center's limits, misplaced options, a chain of 300,000, and 100,000 sites at
  once. Also one from inside `keyed`, and one during a long report. Both sites still answered after
  an unknown keyed name, and after a `Keying` that failed or panicked.
- **Size.** Up to 200 carriers on a receiver, 60 on one frequency, 100,000 notches and 3,000
  receivers. Times were in line with README.md's. Of 4 million products with many ties, each limit
  from 0 to 500,000 gave the start of the full list.

### For the owner to decide
None of these breaks a stated rule. Each starts from the sample site, and the worst is first.

1. **Should a carrier on the channel itself get a warning?**
   `--retune fire 155010000 --plan 200000 25 8 hilltop sheriff roads` prints `overloads 0, harmful 0`
   and `clear`, and the report is empty. But that's sheriff's own frequency, and it arrives at
   -15 dBm, 105 dB above the floor. It's neither a product nor an overload. So a channel that can't
   be used may look like the best of those tried.
2. **Should a channel outside the preselector get one?**
   `--retune fire 460000000 --plan 200000 25 8 hilltop` prints `clear`. The passband stays at 153 to
   157 MHz, as the ticket asks, so that says nothing of fire with a preselector that could hear
   460 MHz. A center with a digit left out is taken in the same way.
3. **Should a load say which files it skipped?** With tenants.json renamed tenants.json.txt, or moved
   into a subfolder, the site loads and two of fire's three products vanish, with exit 0. README.md
   warns of this for receivers, but it holds for transmitters too. It's only caught if the keyed
   report names one of them, which `OnAir::All` never does.
4. **Should a carrier just outside the passband count as an overload?** With the pager at
   157000001 Hz, 1 Hz outside, and arriving at +50 dBm, nothing is said of it. The preselector is
   taken to stop it entirely, as rule 10 has it.
5. **Should a retune be able to drop a notch?** This is the open question in NOTES.md. With a notch
   at 156470000 Hz that's 200000 Hz wide, `--retune fire 156400000` is refused, and names the notch.
   Trying that channel still means editing files.
6. **Should the Rust caller refuse what isn't a plain file?** With a named pipe called x.json in the
   folder, the small caller waits with no message, since a load has no time limit.
