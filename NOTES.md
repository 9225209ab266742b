# Notes

## Rules that must always hold
1. I'm never shown a product that my preselector already stops: every carrier in it is inside that
   receiver's passband.
2. A flagged product really lands on my channel: its frequency, in whole hertz, is what its carriers
   add up to, and is within the channel's edges, inclusive.
3. Each third- or fifth-order product of the keyed carriers that meets rules 1 and 2 is counted just
   once for its receiver. None is missed, and the carriers' order in the files changes nothing.
4. Only keyed carriers are blamed, and a keyed report that names a carrier that isn't in the site
   files is refused, for a plan too.
5. A product's level comes from its own carriers, their couplings to that receiver, and the notches
   on that receiver that cover them. If the receiver has no overload, the product is weaker than the
   strongest of those carriers as it arrives.
6. The strongest products come first. A limit drops only the weakest, and I'm told exactly how many.
   It never drops or counts an overload or a warning.
7. Of the keyed carriers inside a receiver's passband, I'm told of each that overloads it, and
   warned of each that's within its channel's edges, however weak. I'm also warned of each receiver
   whose channel's center is outside its passband, whatever is keyed. I get no other overload or
   warning, and a receiver that has a warning never has a clear plan.
8. With a limit, a report's memory follows that limit and the site's size, however many products
   land. A plan's follows the site's size and the most cavities that I'd add.
9. If I write a plan's cavities into the site files, up to any step, with any channels that I
   retuned for it, the site loads, and its full report for the same keyed carriers has exactly the
   overloads and harmful products that the step counted.
10. No notch, fitted or planned, covers any of its receiver's channel, even after a retune, and
    adding one never makes a product or an overload stronger.
11. A retune moves only the center of one receiver's channel, and changes no overload. The site that
    I started from gives the same answers afterward, whether or not the retune was refused.
12. One receiver's notch or retune changes no other receiver's products, overloads, warnings or
    plan. But all receivers share a report's limit, so it can change which products make the list,
    and which are counted as left out.
13. Loading never holds up the daemon while it waits for a file, and never gives it part of a site,
    or a site with no receiver.
14. A load that has listed a good folder, and fails only because I swapped it for another good one,
    says that the folder changed.
15. No control character from a site file, or from its name, reaches a report, a plan or an error.

## Other rules that a user would notice
**Loading**
- A read that fails once and then works is `Changed`, and so is a second listing that fails, even if
  the cause was a passing disk fault. A listing or a read that's never answered isn't a change.
- A load that finds a change doesn't start again. Files that aren't site files may change freely.
- A folder with no site files is refused. One that has no receivers, and another fault too, gets the
  other fault's error.
- The Rust caller follows links, and a broken one that's named like a site file fails the load.
- The Rust caller reads a named pipe as it would a file, and waits for as long as that takes.
- A file's name needn't be UTF-8. The Rust caller shows such a byte, a backslash, or the bytes of a
  control character, as in `\xE9`.

**Site files**
- A field that the format doesn't have is refused, so that a misspelling can't hide a transmitter.
  So is one that's given twice.
- A frequency, a bandwidth or a notch's width is 1 Hz to 3,000 GHz, and a channel has to lie above
  0 Hz. A power, an intercept or a floor is -1,000 to 1,000 dBm, and an isolation is 0 to 1,000 dB.
- A frequency with a point or an exponent is refused, even `155010000.0`.
- Names are compared exactly. No two transmitters share one, nor two receivers. A name that's only
  tabs or line breaks is refused as blank.
- A coupling may be given twice if both agree.
- A preselector's edges are inside its passband. An odd width puts a channel's or a notch's edges on
  half a hertz, and they aren't rounded outward.
- A receiver may have any number of notches. One needn't cover a carrier, or be inside the passband,
  and one that's listed twice is two.

**Products and levels**
- Two transmitters on one frequency are different carriers.
- A single carrier's third and fifth harmonics count, if the preselector passes the carrier itself.
- A product's order is the sum of its coefficients' sizes, so A + B - B, which is just A, isn't one.
- A combination and its negation are one product, shown with the signs that make it positive.
- No product is too weak to flag. Its level is rounded straight to 0.01 dB, so one on half a
  hundredth may go either way.
- An arriving level, an overload point and a floor are rounded to nine places before they're rounded
  to 0.01 dB, and a half goes to the even hundredth.
- Notches' depths are added up exactly, to nine places.

**Retunes and the small caller**
- A retune that has several faults is refused for the first of these: the center's range, the name,
  a channel that reaches 0 Hz, a notch. Of several notches in the way, the first listed is given.
- The small caller checks the values after `--retune` and `--plan` before it reads the folder.
- It gives its usage message for a `--retune` that's repeated or follows `--plan`, and for `--plan`
  in place of the receiver's name.
- It gives each unknown keyed name once, in quotes and in order of name. But if a retune is refused,
  it says just that.
