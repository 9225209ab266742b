# Notes

## Open question
- **Has the folder changed if a read fails once and then works, or if its second listing fails?**
  That's all that a load sees of a swap that isn't made in one step, such as two renames. A passing
  disk fault looks the same. Both get `Changed`, to keep rule 20, since it only costs another load,
  and a fault that lasts then gets its own error.

## Rules that must always hold
1. I'm never shown a product that my preselector already stops: every carrier in it is inside that
   receiver's passband.
2. A flagged product really lands on my channel: its frequency, in whole hertz, is what its carriers
   add up to, and is within the channel's edges, inclusive.
3. No combination of carriers and coefficients is counted twice for a receiver, and the order in
   which carriers are listed changes nothing.
4. No third- or fifth-order product of the keyed carriers that meets rules 1 and 2 is missed.
5. The strongest products come first. A limit drops only the weakest, and I'm told exactly how many.
6. Only keyed carriers are blamed, and a keyed report that names a carrier that isn't in the site
   files is refused, for a plan too.
7. Loading never holds up the daemon while it waits for a file, and never gives it part of a site.
8. A product's level comes from its own carriers, their couplings to that receiver, and the notches
   on that receiver that cover them.
9. With a limit, a report's memory follows that limit and the site's size, however many products
   land. A plan's follows the site's size and the most cavities that I'd add.
10. I'm told of every keyed carrier that overloads a receiver through its preselector, and of no
    other, whatever my limit.
11. On a receiver with no overload, every product is weaker than the strongest of its own carriers
    as it arrives.
12. A site that loads has at least one receiver.
13. If I write a plan's cavities into the site files, up to any step, with any channels that I
    retuned for it, the site loads, and its full report for the same keyed carriers has exactly the
    overloads and harmful products that the step counted.
14. No notch, fitted or planned, covers any of its receiver's channel, even after a retune.
15. Adding a notch never makes a product or an overload stronger, and changes nothing for another
    receiver.
16. The site that I started from gives the same answers after a retune, whether or not it was
    refused.
17. A retune moves only the center of one receiver's channel. It changes no other receiver's
    products or plan, and no overload.
18. I'm warned of every keyed carrier that's inside a receiver's passband and within its channel's
    edges, however weak, and of no other, whatever my limit. That receiver's plan is never clear.
19. I'm warned of every receiver whose channel's center is outside its passband, and of no other,
    whatever is keyed and whatever my limit. Its plan is never clear.
20. A load that has listed a good folder, and fails only because I swapped it for another good one,
    says that the folder changed.
21. No control character from a site file, or from its name, reaches a report, a plan or an error.

## Other rules that a user would notice
- A folder is one site, so carriers from different files mix.
- Hidden files and subfolders aren't read, and `.json` may be in either case. A folder with no site
  files is refused.
- A folder that has no receivers, and another fault too, gets the other fault's error.
- A load fails if a site file comes, goes or changes while it runs, and isn't retried. Other files
  may change.
- The Rust caller follows links, and a broken one that's named like a site file fails the load.
- The Rust caller reads a named pipe as it would a file, and waits for as long as that takes.
- A file's name needn't be UTF-8. The Rust caller shows such a byte, a backslash, or the bytes of a
  control character, as in `\xE9`.
- The small caller gives each unknown keyed name once, in quotes and in order of name.
- A field that the format doesn't have is refused, so that a misspelling can't hide a transmitter.
  So is one that's given twice.
- A frequency, a bandwidth or a notch's width is 1 Hz to 3,000 GHz, and a channel has to lie above
  0 Hz. A power, an intercept or a floor is -1,000 to 1,000 dBm, and an isolation is 0 to 1,000 dB.
- A frequency with a point or an exponent is refused, even `155010000.0`.
- Names are compared exactly, and can't be blank. No two transmitters share one, nor two receivers.
- A name that's only tabs or line breaks is refused as blank.
- A coupling may be given twice if both agree.
- An odd bandwidth puts the channel's edges on half a hertz, and they aren't rounded outward.
- A preselector's edges are inside its passband.
- Two transmitters on one frequency are different carriers.
- A single carrier's third and fifth harmonics count, if the preselector passes the carrier itself.
- A product's order is the sum of its coefficients' sizes, so A + B - B, which is just A, isn't one.
- A combination and its negation are one product, shown with the signs that make it positive.
- Levels follow the intercept-point model, with intercepts of +10 dBm by default.
- Levels are rounded to 0.01 dB, and none is too weak to flag. Ties go by the receiver's name, and
  then third order before fifth.
- To find overloads, an arriving level and an overload point are rounded to nine places, and then to
  0.01 dB, with a half going to the even hundredth. So a carrier that's exactly at the point counts.
- A product's level is rounded straight to 0.01 dB, so one on half a hundredth may go either way.
- A floor is rounded as an overload point is. A product that's reported exactly at it isn't harmful.
- An odd width puts a notch's edges on half a hertz, and they aren't rounded outward.
- There's no limit on how many notches a receiver has.
- A notch needn't cover a carrier, or be inside the passband, and one that's listed twice is two.
- Depths are added up exactly, to nine places, so the order of a receiver's notches changes nothing.
- A notch can move a product down the ranking, and so past a limit. It's then counted as left out,
  and another receiver's product may take its place.
- A retune can likewise change which of another receiver's products make a list that has a limit.
- A retune under one of the receiver's own notches is refused, and the first such notch is given.
- A retune that has several faults is refused for the first of these: the center's range, the name,
  a channel that reaches 0 Hz, a notch.
- The small caller checks the values after `--retune` and `--plan` before it reads the folder.
- It gives its usage message for a `--retune` that's repeated or follows `--plan`, and for `--plan`
  in place of the receiver's name.
- If a retune is refused, the small caller says just that, even if a keyed name is unknown too.
