# desense

This library tells a radio site's engineer which transmitters interfere with which receivers, and
which filters would stop them. It's written in Stet, for a monitoring daemon in Rust to call.

A radio site crowds many transmitters near each receiver. Their signals can mix inside the
receiver's first stages, its *front end*, and make a new signal on its channel that drowns out weak
calls. That loss of sensitivity is called *desense*. The library loads a description of the site
without blocking the daemon, and flags those mixes, strongest first. It also warns of each signal
that's strong enough to overload a receiver, and of a channel that can't be used. It plans which
filters to add, and lets you try a receiver on another channel.

The rest of this page uses these words.

- A transmitter is **keyed** while it's transmitting, and its signal is a **carrier**.
- A **product** is a signal that a mix of carriers makes. If A and B are two carriers' frequencies,
  there's one at 2A - B. Its **order** is how many carriers are added or subtracted, counting
  repeats, so that one's is 3. The library finds those of the third and fifth orders.
- A **preselector** is the filter ahead of a front end. It passes one range of frequencies, its
  **passband**. A product isn't flagged if the preselector stops any of its carriers.
- A **notch** is a further filter, which weakens one narrow range. A **cavity** is the tuned metal
  can that you buy to make a notch. Here a receiver's notches are those that it has, and cavities
  are those that a plan would add.
- A **coupling** gives the **isolation** between two antennas, which is how many dB a signal loses
  on its way from one to the other.
- A receiver's **intercepts** are the levels, from its data sheet, that say how strong a signal it
  can take. The higher they are, the weaker its products.

## Try it
A site is a folder of JSON files. The sample, [hosts/rust/hilltop](hosts/rust/hilltop), has two.
This is county.json, and tenants.json adds two more transmitters, taxi and pager.

```json
{
  "transmitters": [
    {"name": "sheriff", "antenna": "north", "frequency_hz": 155010000, "power_dbm": 50},
    {"name": "roads", "antenna": "north", "frequency_hz": 155740000, "power_dbm": 47}
  ],
  "receivers": [
    {
      "name": "fire",
      "antenna": "top",
      "channel_hz": 154280000,
      "bandwidth_hz": 12500,
      "preselector": {"low_hz": 153000000, "high_hz": 157000000}
    }
  ],
  "couplings": [{"antennas": ["north", "top"], "isolation_db": 65}]
}
```

You need `stet` and `cargo`. These commands build the library, and run a small Rust program that
calls it on the sample site, with every transmitter keyed.

    stet release desense.stet --lib rust -o dist/rust
    cd hosts/rust
    cargo run --release -- hilltop

It prints the three products that land on fire's channel.

    -68.00 dBm on fire at 154280000 Hz: +2 sheriff -1 roads
    -72.98 dBm on fire at 154280000 Hz: +1 sheriff +1 roads -1 taxi
    -146.00 dBm on fire at 154280000 Hz: +3 roads -2 taxi

The first says that twice sheriff's frequency, less that of roads, is 154,280,000 Hz, and that fire
hears this as strongly as a signal of -68 dBm. The pager would land there too, as 2 roads - pager,
but it's outside the preselector's passband. [The small caller](#the-small-caller) has more options.

## Call it from Rust
This program does the main job. It loads the sample site, and prints a report of its 50 strongest
products at most. To run it, give `cargo run --example flag` in hosts/rust, after the build above.

```rust
use std::error::Error;

use monitor::{in_background, DiskFolder, OnAir};
use stet_desense::stet::block_on;
use stet_desense::{flag_products, load_site};

fn main() -> Result<(), Box<dyn Error>> {
    // A daemon would run this on its own async runtime.
    block_on(async {
        let site = load_site(&DiskFolder("hilltop".into())).await?;
        let report = in_background(move || flag_products(&site, Some(50), &OnAir::All)).await?;

        for each in &report.overloads {
            println!("{} overloads {}", each.transmitter, each.receiver);
        }
        for each in &report.on_channel {
            println!("{} is on {}'s channel", each.transmitter, each.receiver);
        }
        for receiver in &report.outside_passband {
            println!("{receiver}'s channel is outside its passband");
        }
        for product in &report.products {
            print!("{} dBm on {}:", product.level_dbm, product.receiver);
            for term in &product.terms {
                print!(" {:+} {}", term.coefficient, term.transmitter);
            }
            println!();
        }
        Ok(())
    })
}
```

It prints these lines.

    -68.00 dBm on fire: +2 sheriff -1 roads
    -72.98 dBm on fire: +1 sheriff +1 roads -1 taxi
    -146.00 dBm on fire: +3 roads -2 taxi

In your own daemon, add `stet_desense = { path = "dist/rust" }` to your dependencies, and implement
its two traits. `SiteFolder` lists and reads the folder with your runtime's own async calls, and
`Keying` reports which transmitters are keyed. The example's `monitor` is
[hosts/rust/src/lib.rs](hosts/rust/src/lib.rs), which you can copy. It has `DiskFolder` and `OnAir`
for those traits, and `in_background`. They work on Unix, with any runtime.

A `SiteFolder` of your own has to list every file, and leave out subfolders. An error repeats a
file's name as it was listed, so escape any control characters in it, as `DiskFolder` does.

## Site files
The folder's `.json` files together describe one site, so carriers from different files mix. The
ending may be in either case, and hidden files and subfolders aren't read. Each file may have any of
these three lists. This one shows every field.

```json
{
  "transmitters": [
    {"name": "sheriff", "antenna": "north", "frequency_hz": 155010000, "power_dbm": 50}
  ],
  "receivers": [
    {
      "name": "fire",
      "antenna": "top",
      "channel_hz": 154280000,
      "bandwidth_hz": 12500,
      "preselector": {"low_hz": 153000000, "high_hz": 157000000},
      "iip3_dbm": 15,
      "iip5_dbm": 12,
      "floor_dbm": -115,
      "notches": [{"frequency_hz": 155010000, "width_hz": 200000, "depth_db": 25}]
    }
  ],
  "couplings": [{"antennas": ["north", "top"], "isolation_db": 65}]
}
```

- A site needs a receiver, and is refused with `SiteError::NoReceivers` if it has none. It needn't
  have a transmitter.
- **A skipped file can hide receivers or transmitters,** as `tenants.json.txt` or one in a subfolder
  would. The site still loads. Those receivers aren't checked, and those transmitters make no
  product, overload or warning. That's only caught if your keyed report names one of them, which
  `OnAir::All` never does.
- A transmitter's, receiver's or antenna's name can't be blank, or have a control character (U+0000
  to U+001F, or U+007F to U+009F).
- Frequencies are whole hertz, and `channel_hz` is the channel's center.
- The input intercepts are optional. `iip3_dbm` is 10 by default, and `iip5_dbm` is `iip3_dbm`.
- `floor_dbm` is -120 by default. A product is harmful if its reported level is above the floor,
  rounded to 0.01 dB. Only a plan uses it.
- `notches` is optional, and a depth is 1 to 200 dB. A notch covers the carriers within half its
  width of its center, edges included. If it covers any whole hertz of its receiver's channel, the
  site is refused with `SiteError::NotchOnChannel`.
- A coupling is the loss between two antennas, in either direction. One is needed wherever a
  receiver's preselector passes a transmitter. If they share an antenna, name it twice, and give the
  duplexer's isolation.

### How levels are estimated
A carrier arrives at its power less the isolation, and less the depth of each of that receiver's
notches that covers it. **Notches are modeled as flat,** with their full depth across their width
and no loss outside it, so give the width over which your cavity really has that depth. A notch
weakens a product, but never takes it off the report.

Levels follow the intercept-point model, and are rounded to 0.01 dB. The level of a product of order
n is the sum of its carriers' levels, each as many times as its coefficient's size, less n - 1 times
the intercept. That's adjusted for how many ways the product arises, so A + B - C is 6 dB above
2A - B. The model overstates a level once carriers come near the intercept, and treats the passband
as flat. **A carrier just outside the passband is taken to be wholly stopped,** even if it's 1 Hz
outside and very strong. It makes no product, overload or warning, though a real preselector would
let some of it through.

A receiver's overload point is 10 dB below the lower of its two intercepts. A carrier overloads it
if it's keyed, is inside the preselector's passband, and arrives at or above that point. The level
and the point are both rounded to 0.01 dB first.

## Loading
`load_site` gives the whole site, or a `LoadError` that says what's wrong. It has no time limit, so
drop the future to give up. Parsing runs on the thread that polls it, and takes about 1 ms for 2,000
couplings. A `Site` never changes, and threads can share it.

It reads the folder twice, and returns `LoadError::Changed` if the two differ, so load again then.
That includes a site file that comes or goes during the load, and a folder that goes away. You only
get `UnreadableFile` if the folder still lists the same site files, and a second try fails too.

It can't tell that you're between two edits, so to change several files together, point a link at a
new folder. Move the link in one step, since a load that starts with no folder there gets
`UnreadableFolder`.

## Reports
`flag_products` returns the strongest products, up to your limit, and counts the rest in `left_out`.
Pass `None` for all of them, since a limit over 2^56 is refused. It computes on the calling thread,
and can't be stopped early, so keep it off your event loop. A crowded site
[can take minutes](#time-and-memory).

If your `Keying` reports a name that isn't in the site files, the call returns an `Aborted` error,
and the site stays usable. That error doesn't say which names are unknown. To find them, before the
call or after it, take the `difference` of your `BTreeSet` of keyed names and the one that
`site.transmitter_names()` gives.

The report's `overloads` each give a receiver, a transmitter and its arriving level, strongest
first. They're listed whether or not a product lands, and the limit neither drops nor counts them.
**An overloaded receiver's levels can't be trusted,** and nor can its products' places in the
ranking. It may be deaf even if it has no products.

### Warnings
A channel may be useless though no product lands on it. A report warns of that, and a limit neither
drops nor counts a warning.

- **`on_channel`** has each keyed carrier that's inside a receiver's passband and within its
  channel's edges, inclusive, however weak it is. Each has its receiver and its arriving level, and
  they're rounded and ranked as overloads are. One may be an overload too.
- **`outside_passband`** names each receiver whose channel's center is outside its passband, in
  order of name, whatever is keyed. Such a site still loads or retunes.

Each receiver's plan has its own warnings, in `on_channel` and `is_outside_passband`. They change no
cavity or count.

## Plans
`plan_cavities` says which cavities to add to each receiver, to remove its overloads and bring its
products down to its floor. This program runs as `cargo run --example plan`.

```rust
use std::error::Error;

use monitor::{in_background, DiskFolder, OnAir};
use stet_desense::stet::block_on;
use stet_desense::{load_site, plan_cavities, Budget};

fn main() -> Result<(), Box<dyn Error>> {
    block_on(async {
        let site = load_site(&DiskFolder("hilltop".into())).await?;
        let budget = Budget::new(200_000, 25.0, 8)?;
        let plans = in_background(move || plan_cavities(&site, &budget, &OnAir::All)).await?;
        for plan in &plans {
            for cavity in &plan.cavities {
                println!("notch {} at {} Hz", plan.receiver, cavity.frequency_hz);
            }
        }
        Ok(())
    })
}
```

It prints these lines.

    notch fire at 155010000 Hz
    notch fire at 155010000 Hz

A `Budget` has the width and depth of the cavity that you can buy, which have a notch's ranges, and
the most to add to any one receiver, 0 to 100. Other values get an `InvalidArgument` error.
`plan_cavities` asks once which transmitters are keyed, checks the names as `flag_products` does,
and doesn't change the site. It computes on the calling thread too, and can't be stopped early.

Each receiver is planned alone, from the notches that it has. A cavity is a notch that's centered on
a keyed carrier in the passband, and covers none of the channel. A frequency may get several.
They're added one at a time, until none helps or your most is reached. Each is the one that leaves:

1. the fewest overloads;
2. then the least total dB by which overloads exceed the overload point;
3. then the least total dB by which harmful products exceed the floor.

Totals use the rounded levels, and a tie goes to the lowest frequency. **A plan may not be the
shortest,** since it never looks past the next cavity.

There's a plan for every receiver, in order of name. It has the counts of overloads and harmful
products `before` any cavity, and `after` each. Its `outcome` is `Clear` if both end at 0 and it has
no warning, or else `NeedsMore` if another cavity would help, or else `Stuck`.

## Trying other channels
`Site::retune` shows what a receiver would hear on another channel. This program tries four, and
runs as `cargo run --example retune`.

```rust
use std::error::Error;

use monitor::{in_background, DiskFolder, OnAir};
use stet_desense::stet::{self, block_on};
use stet_desense::{flag_products, load_site};

fn main() -> Result<(), Box<dyn Error>> {
    block_on(async {
        let site = load_site(&DiskFolder("hilltop".into())).await?;
        for channel_hz in [153_550_000, 154_286_251, 155_010_000, 6_250] {
            let trial = match site.retune("fire", channel_hz) {
                Ok(trial) => trial,
                Err(stet::Error::Failed(refusal)) => {
                    println!("{channel_hz} Hz: {refusal}");
                    continue;
                }
                Err(error) => return Err(error.into()),
            };
            let report = in_background(move || flag_products(&trial, None, &OnAir::All)).await?;
            let products = report.products.iter();
            let on_fire = products.filter(|each| each.receiver == "fire");
            let is_useless = report.on_channel.iter().any(|each| each.receiver == "fire")
                || report.outside_passband.iter().any(|name| name == "fire");
            if is_useless {
                println!("{channel_hz} Hz: can't be used");
            } else {
                println!("{channel_hz} Hz: {} products", on_fire.count());
            }
        }
        Ok(())
    })
}
```

It prints these lines.

    153550000 Hz: 3 products
    154286251 Hz: 0 products
    155010000 Hz: can't be used
    6250 Hz: fire's channel would reach down to 0 Hz

`retune` gives a second site, for reports, plans or another retune, and leaves the first as it was.
Only the channel's center moves. **The preselector and the notches stay where they are,** so a
center outside the passband gets a [warning](#warnings). It touches no file, and doesn't ask what's
keyed. It copies the site on the calling thread, which takes about 35 ms for a million couplings.

A center outside 1 Hz to 3,000 GHz gets an `InvalidArgument` error, and `is_frequency` checks that
before you have a site. Each other refusal is a `RetuneError`, which has the name that you gave.

| `RetuneError` | Why |
|-|-|
| `UnknownReceiver` | No receiver has exactly that name. |
| `ChannelReachesZero` | The center isn't above half the bandwidth. |
| `NotchOnChannel` | One of the receiver's own notches would cover some of the new channel, so the files wouldn't load with it. This gives the notch's center too. |

A report's limit is shared by all receivers, so a retune can change which of the others' products
make the list. To compare channels on a crowded site, use the warnings and the counts `before` in a
plan whose most is 0, which holds no products.

## The small caller
The program in hosts/rust prints a site's report, with its 50 strongest products at most. It takes
every transmitter to be keyed, unless you name some after the folder, as in `hilltop sheriff roads`.
Any overloads and [warnings](#warnings) are printed before the products, in this order.

    overload: sheriff reaches fire at 5.00 dBm
    on channel: sheriff reaches fire at 5.00 dBm
    outside passband: fire

If any keyed names aren't in the site files, it says which on standard error, prints no report, and
exits with 1.

With `--plan WIDTH_HZ DEPTH_DB MOST` before the folder, it prints a [plan](#plans) in place of the
report. Bad or missing values get the usage message, and it exits with 2. This is what
`cargo run --release -- --plan 200000 25 8 hilltop` prints.

    fire: overloads 0, harmful 2
      notch 155010000 Hz (sheriff): overloads 0, harmful 2
      notch 155010000 Hz (sheriff): overloads 0, harmful 0
      clear

A receiver's warnings are indented under its first line.

With `--retune RECEIVER CHANNEL_HZ` once, before the folder and any `--plan`, it prints the report
or plan with that receiver on [another channel](#trying-other-channels). A missing value, or a
center that isn't a whole number in range, gets the usage message too. If the retune is refused, it
says why on standard error, prints nothing else, and exits with 1. This tries three channels.

    for hz in 153550000 154286251 157200000; do
      echo "$hz Hz"
      cargo run --quiet --release -- --retune fire $hz hilltop
    done

## Time and memory
A report holds up to your limit of products for each receiver, at about 1 KB each, but it visits
every one to count it. It also holds every overload and warning, at about 200 bytes each, and each
transmitter may overload each receiver, or be on its channel. These figures are for 20 receivers
with 12.5 kHz channels and 5 MHz passbands, and a limit of 50.

| Keyed carriers in each passband | Products | Time | Memory |
|-:|-:|-:|-:|
| 20 | 8,700 | 0.01 s | 4 MB |
| 60 | 2.5 million | 0.6 s | 4 MB |
| 100 | 34 million | 7 s | 4 MB |
| 200 | 1.1 billion | 200 s | 4 MB |

The search divides a receiver's carriers into as many as 16 bands, at their widest gaps, and skips
each mix of bands that can't reach the channel. So with 200 carriers near 851 MHz and one at
770 MHz, a report for 20 receivers near 806 MHz takes under 0.01 s.

**A report or a plan can still be slow when few products land,** if many fall around the channel and
just miss it. The time then grows with the fourth power of the number of carriers. That happens when
a channel is very narrow, or lies between the steps of its carriers' raster. It also happens when
carriers are scattered thinly over a wide passband, or over more than 16 bands. These figures are
for 20 receivers.

| Keyed carriers in each passband | Channels | Products | Time |
|-|-|-:|-:|
| 100, every 25 kHz | 12.5 kHz wide, halfway between carriers | 0 | 3.5 s |
| 200, every 25 kHz | The same | 0 | 70 s |
| 100, scattered over 5 MHz | 1 Hz wide | 1,800 | 3.5 s |
| 80, scattered over 800 MHz | 12.5 kHz wide | 56,000 | 2 s |

A plan holds no products, so it goes through a receiver's once at first, and once more for each
cavity. A plan of 8 cavities therefore takes about ten times as long as a report, or thirty times if
every product is harmful. These figures are for 20 receivers like those in the first table, and
cavities 200 kHz wide and 25 dB deep.

| Keyed carriers in each passband | Products | Most | Floor | Time | Memory |
|-:|-:|-:|-:|-:|-:|
| 20 | 5,800 | 8 | -120 dBm | 0.06 s | 4 MB |
| 60 | 1.7 million | 8 | -120 dBm | 7 s | 4 MB |
| 60 | 1.7 million | 100, of which about 18 are used | -120 dBm | 15 s | 4 MB |
| 100 | 23 million | 8 | -120 dBm | 75 s | 4 MB |
| 100 | 23 million | 8 | -1,000 dBm | 260 s | 4 MB |

## What's proved
What's proved holds for every input, and `stet prove` checks it. What's only tested has been tried
on many inputs, by `stet test --scripts`, which also runs the Rust caller's tests.

A *full report* is one with no limit. In short, it's proved that one has exactly the products,
overloads and warnings that the rules above give, and that a plan's counts are right. Parsing a file
and choosing the best cavity are only tested, and so is how well the formula for a level fits a
front end.

**Loading.** These start from what your `SiteFolder` answers, and from what the parser makes of each
file. Neither of those is proved. A site file is one whose name ends in `.json`, in either case, and
doesn't start with a dot. Any other file is skipped without a warning, whatever it holds.
- If `load_site` gives a site, it has read every site file that was listed, and no other. The site
  has just the transmitters and receivers in those files, and the isolations between them are the
  ones that the files give.
- It gives a site only if two listings had the same site files, and each file held the same before
  and after the second listing. A change that's made and undone between two reads isn't noticed.
- It returns a `LoadError` only if a listing fails or has no site file, a file can't be read or
  parsed, the folder changes, a name is repeated, a coupling is contradicted or missing, a notch
  covers some of its channel, or there's no receiver. It gives no site then.
- It returns `Changed` only if a later listing failed or had other site files than the first, or two
  reads of one file got different answers.
- A site has at least one receiver, and no notch covers a whole hertz of its receiver's channel.
- A site has a coupling wherever a receiver's preselector passes a transmitter, so `flag_products`
  never panics for want of one.
- The same entries give the same transmitters, receivers and isolations, in whatever order and in
  whichever files they're listed.

**Flagging.** For any loaded site, keyed report and limit, if `flag_products` returns:
- Every carrier in a flagged product is one of the site's transmitters, is keyed, and is inside that
  receiver's preselector passband.
- The product is of the third or fifth order. Its frequency is exactly what its carriers add up to,
  and is within the channel's edges, inclusive.
- Its level is the formula above, worked out in floating point from its own carriers' powers, their
  couplings to that receiver, and that receiver's notches and intercept.
- No combination of carriers and coefficients is listed twice for a receiver, in any order.
- The list is strongest first. Ties go by the receiver's name, and then third order before fifth.
- A full report misses no product. With a limit, one is left out only when the list has reached it,
  and never if it would rank ahead of one that's listed. `left_out` is exactly how many were.
- The overloads are exactly the keyed carriers that are inside a receiver's passband and arrive at
  or above its overload point, each with its arriving level. The level and the point are worked out
  in floating point, and then rounded.
- `on_channel` has exactly the keyed carriers that are inside a receiver's passband and within its
  channel's edges, each with its arriving level.
- `outside_passband` has exactly the receivers whose channel's center is outside their passband, in
  order of name.
- Each overload, and each carrier on a channel, is listed once, strongest first. Ties go by the
  receiver's name, and then the transmitter's.
- A receiver's notches change none of another's products or overloads, and the order of its own
  changes no level. With a limit, they can change which products make the list.

**Planning.** For any loaded site, keyed report and budget, if `plan_cavities` returns:
- It asked once what's keyed, and has a plan for each receiver, in order of name.
- Its counts are right, before any cavity and after each. If you add the cavities up to that step to
  the receiver's notches, in any order, a full report for the same keyed carriers has exactly that
  many overloads and harmful products on it.
- Each cavity is centered on a keyed carrier in the passband, and covers no whole hertz of the
  channel. It lists just the keyed carriers in the passband that it covers, by frequency and name.
- No receiver gets more cavities than your budget's `most`, and it's `NeedsMore` only if it got that
  many and has an overload or a harmful product left.
- Its warnings are exactly that receiver's, by the rules for a report. It's `Clear` exactly when it
  has none, and both counts end at 0.

**Retuning.** For any site, name and center in range:
- `retune` succeeds exactly when a receiver has that name, its channel would lie above 0 Hz, and
  none of its notches would cover a whole hertz of that channel.
- It never panics, and can't change the first site, reach the folder or ask what's keyed.
- The second site has the same transmitters, couplings and receivers, but for that one center. All
  that's proved above of flagging and planning holds for it, as for a loaded site.
- For the same keyed carriers, both sites have the same overloads. Every other receiver has the same
  products at the same levels in a full report, and the same plan.

**One rule is checked on every report and plan,** which is that each keyed name is a transmitter in
the site files. It's proved that any of those may be named, and that `transmitter_names` gives just
those.

## What's only tested
Tests check each of these statements, and no proof does.

- A file is parsed with the ranges, defaults and rules for names that are given here and in
  NOTES.md. A bad folder gets the right `LoadError`, of which only what's said above is proved.
- A load gets `Changed`, and no other error, if it fails because one good folder is swapped for
  another after its first listing.
- No control character from a file reaches an error. Keeping those in a file's own name out is the
  Rust caller's job.
- A refused retune gets the right `RetuneError`, and `is_frequency` answers rightly.
- A retuned site answers as its files would with the new center written into them, and is refused
  just when they would be.
- A report and a plan are quick when no mix of the site's bands reaches a channel.
- Loading doesn't block, a limit keeps a report's memory small, and a plan's memory is small.
- Each cavity is the best by the ranking, and a receiver that isn't `Clear` is `Stuck` just when
  none would help. Plans are compared with a model that tries each cavity in the files and reads the
  report.
- The files still load once a plan's cavities are written into them.
- Adding a notch never makes a product or an overload stronger, once levels are rounded.
- The formula is a fair model. It's compared with a simulated front end, for products of one order.
- On a receiver with no overload, every product is weaker than the strongest of its carriers.
- Floating point doesn't move a carrier to the wrong side of the overload point.
- The order of the files' entries doesn't change how products are ranked when they tie in level,
  receiver and order.
- Calls don't panic for another reason, such as an overflow.
- The Rust caller does as this page says, and lists every file in the folder.
