# desense

A library for a radio site's monitoring daemon, in Rust. It loads a folder of site files without
blocking, and flags the third- and fifth-order products that each receiver's own front end makes on
its channel, strongest first. A product isn't flagged if the preselector stops any of its carriers.
It also warns of each carrier that's strong enough to overload a receiver, and of a channel that
can't be used. It plans which cavities to add, and lets you try a receiver on another channel.

## Try it
    stet release desense.stet --lib rust -o dist/rust
    cd hosts/rust
    cargo run --release -- hilltop

That runs the small caller on a sample site, with every transmitter keyed. To key just some, name
them after the folder, as in `hilltop sheriff roads`.

    -68.00 dBm on fire at 154280000 Hz: +2 sheriff -1 roads
    -72.98 dBm on fire at 154280000 Hz: +1 sheriff +1 roads -1 taxi
    -146.00 dBm on fire at 154280000 Hz: +3 roads -2 taxi

The site's pager would land there too, as 2 roads - pager, but it's outside the preselector.
Any overloads and [warnings](#warnings) are printed before the products, in this order.

    overload: sheriff reaches fire at 5.00 dBm
    on channel: sheriff reaches fire at 5.00 dBm
    outside passband: fire

If any keyed names aren't in the site files, it says which on standard error, prints no report, and
exits with 1.

With `--plan WIDTH_HZ DEPTH_DB MOST` before the folder, it prints a [plan](#plans) in place of the
report. Bad or missing values get the usage message, and it exits with 2. This is what
`cargo run --release -- --plan 200000 25 8 hilltop` prints.

    fire: overloads 0, harmful 2
      notch 155010000 Hz (sheriff): overloads 0, harmful 2
      notch 155010000 Hz (sheriff): overloads 0, harmful 0
      clear

A receiver's warnings are indented under its first line.

With `--retune RECEIVER CHANNEL_HZ` once, before the folder and any `--plan`, it prints the report
or plan with that receiver on [another channel](#trying-other-channels). A missing value, or a
center that isn't a whole number in range, gets the usage message too. If the retune is refused, it
says why on standard error, prints nothing else, and exits with 1. This tries three channels.

    for hz in 153550000 154286251 157200000; do
      echo "$hz Hz"
      cargo run --quiet --release -- --retune fire $hz hilltop
    done

`cargo test` runs the caller's tests.

## Call it
Add `stet_desense = { path = "dist/rust" }` to your dependencies, and implement its two traits.
`SiteFolder` lists and reads the folder with your runtime's own async calls, and `Keying` reports
which transmitters are keyed. [hosts/rust/src/lib.rs](hosts/rust/src/lib.rs) has one of each, and
`in_background`, which you can copy. They work on Unix, with any runtime. A `SiteFolder` of your own
has to list every file, and leave out subfolders. An error repeats a file's name as it was listed,
so escape any control characters in it, as `DiskFolder` does.

```rust
let site = load_site(&DiskFolder("hilltop".into())).await?;
let report = in_background(move || flag_products(&site, Some(50), &OnAir::All)).await?;
for overload in &report.overloads {
    println!("{} overloads {}", overload.transmitter, overload.receiver);
}
for product in &report.products {
    println!("{} dBm on {}: {:?}", product.level_dbm, product.receiver, product.terms);
}
```

- **`load_site`** gives the whole site, or a `LoadError` that says what's wrong. It has no time
  limit, so drop the future to give up. Parsing runs on the thread that polls it, and takes about
  1 ms for 2,000 couplings. A `Site` never changes, and threads can share it.
  It reads the folder twice, and returns `LoadError::Changed` if the two differ, so load again then.
  That includes a file, or the folder itself, that goes away during the load. You only get
  `UnreadableFile` if the folder still lists the same site files, and a second try fails too.
  It can't tell that you're between two edits, so to change several files together, point a link at
  a new folder. Move the link in one step, since a load that starts with no folder there gets
  `UnreadableFolder`.
- **`flag_products`** returns the strongest products, up to your limit, and counts the rest in
  `left_out`. Pass `None` for all of them, since a limit over 2^56 is refused. If the keyed
  report has a name that isn't in the site files, the call returns an `Aborted` error, and the site
  stays usable.
  The report's `overloads` each give a receiver, a transmitter and its arriving level, strongest
  first. They're listed whether or not a product lands, and the limit neither drops nor counts them.
  **An overloaded receiver's levels can't be trusted,** and nor can its products' places in the
  ranking. It may be deaf even if it has no products.

The `Aborted` error doesn't say which names are unknown. To find them, before the call or after it,
compare your `BTreeSet` of keyed names with the site's:

```rust
let known = site.transmitter_names()?;
for name in keyed.difference(&known) {
    eprintln!("{name} isn't in the site files");
}
```

`flag_products` computes on the calling thread, and can't be stopped early, so keep it off your
event loop. It holds up to your limit of products for each receiver, at about 1 KB each, but it
visits every one to count it. It also holds every overload and warning, at about 200 bytes each, and
each transmitter may overload each receiver, or be on its channel. These figures are for 20
receivers with 12.5 kHz channels and 5 MHz passbands, and a limit of 50.

| Keyed carriers in each passband | Products | Time | Memory |
|-:|-:|-:|-:|
| 20 | 8,700 | 0.01 s | 4 MB |
| 60 | 2.5 million | 0.6 s | 4 MB |
| 100 | 34 million | 7 s | 4 MB |
| 200 | 1.1 billion | 200 s | 4 MB |

The search divides a receiver's carriers into as many as 16 bands, at their widest gaps, and skips
each mix of bands that can't reach the channel. So with 200 carriers near 851 MHz and one at
770 MHz, a report for 20 receivers near 806 MHz takes under 0.01 s.

**A report or a plan can still be slow when few products land,** if many fall around the channel and
just miss it. The time then grows with the fourth power of the number of carriers. That happens when
a channel is very narrow, or lies between the steps of its carriers' raster. It also happens when
carriers are scattered thinly over a wide passband, or over more than 16 bands. These figures are
for 20 receivers.

| Keyed carriers in each passband | Channels | Products | Time |
|-|-|-:|-:|
| 100, every 25 kHz | 12.5 kHz wide, halfway between carriers | 0 | 3.5 s |
| 200, every 25 kHz | The same | 0 | 70 s |
| 100, scattered over 5 MHz | 1 Hz wide | 1,800 | 3.5 s |
| 80, scattered over 800 MHz | 12.5 kHz wide | 56,000 | 2 s |

## Warnings
A channel may be useless though no product lands on it. A report warns of that, and a limit neither
drops nor counts a warning.

- **`on_channel`** has each keyed carrier that's inside a receiver's passband and within its
  channel's edges, inclusive, however weak it is. Each has its receiver and its arriving level, and
  they're rounded and ranked as overloads are. One may be an overload too.
- **`outside_passband`** names each receiver whose channel's center is outside its passband, in
  order of name, whatever is keyed. Such a site still loads or retunes.

Each receiver's plan has its own warnings, in `on_channel` and `is_outside_passband`. They change no
cavity or count.

## Plans
```rust
let budget = Budget::new(200_000, 25.0, 8)?;
let plans = in_background(move || plan_cavities(&site, &budget, &OnAir::All)).await?;
for plan in &plans {
    for cavity in &plan.cavities {
        println!("notch {} at {} Hz", plan.receiver, cavity.frequency_hz);
    }
}
```

A `Budget` has the width and depth of the cavity that you can buy, which have a notch's ranges, and
the most to add to any one receiver, 0 to 100. Other values get an `InvalidArgument` error.
`plan_cavities` asks once which transmitters are keyed, checks the names as `flag_products` does,
and doesn't change the site.

Each receiver is planned alone, from the notches that it has. A cavity is a notch that's centered on
a keyed carrier in the passband, and covers none of the channel. A frequency may get several.
They're added one at a time, until none helps or your most is reached. Each is the one that leaves:

1. the fewest overloads;
2. then the least total dB by which overloads exceed the overload point;
3. then the least total dB by which harmful products exceed the floor.

Totals use the rounded levels, and a tie goes to the lowest frequency. **A plan may not be the
shortest,** since it never looks past the next cavity.

There's a plan for every receiver, in order of name. It has the counts of overloads and harmful
products `before` any cavity, and `after` each. Its `outcome` is `Clear` if both end at 0 and it has
no warning, or else `NeedsMore` if another cavity would help, or else `Stuck`.

`plan_cavities` computes on the calling thread too, and can't be stopped early. It holds no
products, so it goes through a receiver's once at first, and once more for each cavity. A plan of 8
cavities therefore takes about ten times as long as a report, or thirty times if every product is
harmful. These figures are for 20 receivers like those above, and cavities 200 kHz wide and 25 dB
deep.

| Keyed carriers in each passband | Products | Most | Floor | Time | Memory |
|-:|-:|-:|-:|-:|-:|
| 20 | 5,800 | 8 | -120 dBm | 0.06 s | 4 MB |
| 60 | 1.7 million | 8 | -120 dBm | 7 s | 4 MB |
| 60 | 1.7 million | 100, of which about 18 are used | -120 dBm | 15 s | 4 MB |
| 100 | 23 million | 8 | -120 dBm | 75 s | 4 MB |
| 100 | 23 million | 8 | -1,000 dBm | 260 s | 4 MB |

## Trying other channels
```rust
for channel_hz in [153_550_000, 154_286_251, 155_010_000, 6_250] {
    let trial = match site.retune("fire", channel_hz) {
        Ok(trial) => trial,
        Err(stet::Error::Failed(refusal)) => {
            println!("{channel_hz} Hz: {refusal}");
            continue;
        }
        Err(error) => return Err(error.into()),
    };
    let report = in_background(move || flag_products(&trial, None, &OnAir::All)).await?;
    let on_fire = report.products.iter().filter(|each| each.receiver == "fire");
    let is_useless = report.on_channel.iter().any(|each| each.receiver == "fire")
        || report.outside_passband.iter().any(|name| name == "fire");
    if is_useless {
        println!("{channel_hz} Hz: can't be used");
    } else {
        println!("{channel_hz} Hz: {} products", on_fire.count());
    }
}
```

On the sample site, that prints these lines.

    153550000 Hz: 3 products
    154286251 Hz: 0 products
    155010000 Hz: can't be used
    6250 Hz: fire's channel would reach down to 0 Hz

`retune` gives a second site, for reports, plans or another retune, and leaves the first as it was.
Only the channel's center moves. **The preselector and the notches stay where they are,** so a
center outside the passband gets a [warning](#warnings). It touches no file, and doesn't ask what's
keyed. It copies the site on the calling thread, which takes about 35 ms for a million couplings.

A center outside 1 Hz to 3,000 GHz gets an `InvalidArgument` error, and `is_frequency` checks that
before you have a site. Each other refusal is a `RetuneError`, which has the name that you gave.

| `RetuneError` | Why |
|-|-|
| `UnknownReceiver` | No receiver has exactly that name. |
| `ChannelReachesZero` | The center isn't above half the bandwidth. |
| `NotchOnChannel` | One of the receiver's own notches would cover some of the new channel, so the files wouldn't load with it. This gives the notch's center too. |

A report's limit is shared by all receivers, so a retune can change which of the others' products
make the list. To compare channels on a crowded site, use the warnings and the counts `before` in a
plan whose most is 0, which holds no products.

## Site files
The folder's `.json` files together describe one site. Each may have any of these three lists.

```json
{
  "transmitters": [
    {"name": "sheriff", "antenna": "north", "frequency_hz": 155010000, "power_dbm": 50}
  ],
  "receivers": [
    {
      "name": "fire",
      "antenna": "top",
      "channel_hz": 154280000,
      "bandwidth_hz": 12500,
      "preselector": {"low_hz": 153000000, "high_hz": 157000000},
      "iip3_dbm": 15,
      "iip5_dbm": 12,
      "floor_dbm": -115,
      "notches": [{"frequency_hz": 155010000, "width_hz": 200000, "depth_db": 25}]
    }
  ],
  "couplings": [{"antennas": ["north", "top"], "isolation_db": 65}]
}
```

- A site needs a receiver, and is refused with `SiteError::NoReceivers` if it has none. It needn't
  have a transmitter.
- **A skipped file can hide receivers or transmitters,** as `tenants.json.txt` or one in a subfolder
  would. The site still loads. Those receivers aren't checked, and those transmitters make no
  product, overload or warning. That's only caught if your keyed report names one of them, which
  `OnAir::All` never does.
- A transmitter's, receiver's or antenna's name can't be blank, or have a control character (U+0000
  to U+001F, or U+007F to U+009F).
- Frequencies are whole hertz, and `channel_hz` is the channel's center.
- The input intercepts are optional. `iip3_dbm` is 10 by default, and `iip5_dbm` is `iip3_dbm`.
- `floor_dbm` is -120 by default. A product is harmful if its reported level is above the floor,
  rounded to 0.01 dB. Only a plan uses it.
- `notches` is optional, and a depth is 1 to 200 dB. A notch covers the carriers within half its
  width of its center, edges included. If it covers any whole hertz of its receiver's channel, the
  site is refused with `SiteError::NotchOnChannel`.
- A coupling is the loss between two antennas, in either direction. One is needed wherever a
  receiver's preselector passes a transmitter. If they share an antenna, name it twice, and give the
  duplexer's isolation.

A carrier arrives at its power less the isolation, and less the depth of each of that receiver's
notches that covers it. **Notches are modeled as flat,** with their full depth across their width
and no loss outside it, so give the width over which your cavity really has that depth. A notch
weakens a product, but never takes it off the report.

The level of a product of order n is the sum of its carriers' levels, each as many times as its
coefficient's size, less n - 1 times the intercept. That's adjusted for how many ways the product
arises, so A + B - C is 6 dB above 2A - B. The model overstates a level once carriers come near the
intercept, and treats the passband as flat. **A carrier just outside the passband is taken to be
wholly stopped,** even if it's 1 Hz outside and very strong. It makes no product, overload or
warning, though a real preselector would let some of it through.

A receiver's overload point is 10 dB below the lower of its two intercepts. A carrier overloads it
if it's keyed, is inside the preselector's passband, and arrives at or above that point. The level
and the point are both rounded to 0.01 dB first.

## What's proved
A *full report* is one with no limit.

**Loading.** These start from what your `SiteFolder` answers, and from what the parser makes of each
file. Neither of those is proved. A site file is one whose name ends in `.json`, in either case, and
doesn't start with a dot. Any other file is skipped without a warning, whatever it holds.
- If `load_site` gives a site, it has read every site file that was listed, and no other. The site
  has just the transmitters and receivers in those files, and the isolations between them are the
  ones that the files give.
- It gives a site only if two listings had the same site files, and each file held the same before
  and after the second listing. A change that's made and undone between two reads isn't noticed.
- It returns a `LoadError` only if a listing fails or has no site file, a file can't be read or
  parsed, the folder changes, a name is repeated, a coupling is contradicted or missing, a notch
  covers some of its channel, or there's no receiver. It gives no site then.
- It returns `Changed` only if a later listing failed or had other site files than the first, or two
  reads of one file got different answers.
- A site has at least one receiver, and no notch covers a whole hertz of its receiver's channel.
- A site has a coupling wherever a receiver's preselector passes a transmitter, so `flag_products`
  never panics for want of one.
- The same entries give the same transmitters, receivers and isolations, in whatever order and in
  whichever files they're listed.

**Flagging.** For any loaded site, keyed report and limit, if `flag_products` returns:
- Every carrier in a flagged product is one of the site's transmitters, is keyed, and is inside that
  receiver's preselector passband.
- The product is of the third or fifth order. Its frequency is exactly what its carriers add up to,
  and is within the channel's edges, inclusive.
- Its level is the formula above, worked out in floating point from its own carriers' powers, their
  couplings to that receiver, and that receiver's notches and intercept.
- No combination of carriers and coefficients is listed twice for a receiver, in any order.
- The list is strongest first. Ties go by the receiver's name, and then third order before fifth.
- A full report misses no product. With a limit, one is left out only when the list has reached it,
  and never if it would rank ahead of one that's listed. `left_out` is exactly how many were.
- The overloads are exactly the keyed carriers that are inside a receiver's passband and arrive at
  or above its overload point, each with its arriving level. The level and the point are worked out
  in floating point, and then rounded.
- `on_channel` has exactly the keyed carriers that are inside a receiver's passband and within its
  channel's edges, each with its arriving level.
- `outside_passband` has exactly the receivers whose channel's center is outside their passband, in
  order of name.
- Each overload, and each carrier on a channel, is listed once, strongest first. Ties go by the
  receiver's name, and then the transmitter's.
- A receiver's notches change none of another's products or overloads, and the order of its own
  changes no level. With a limit, they can change which products make the list.

**Planning.** For any loaded site, keyed report and budget, if `plan_cavities` returns:
- It asked once what's keyed, and has a plan for each receiver, in order of name.
- Its counts are right, before any cavity and after each. If you add the cavities up to that step to
  the receiver's notches, in any order, a full report for the same keyed carriers has exactly that
  many overloads and harmful products on it.
- Each cavity is centered on a keyed carrier in the passband, and covers no whole hertz of the
  channel. It lists just the keyed carriers in the passband that it covers, by frequency and name.
- No receiver gets more cavities than your budget's `most`, and it's `NeedsMore` only if it got that
  many and has an overload or a harmful product left.
- Its warnings are exactly that receiver's, by the rules for a report. It's `Clear` exactly when it
  has none, and both counts end at 0.

**Retuning.** For any site, name and center in range:
- `retune` succeeds exactly when a receiver has that name, its channel would lie above 0 Hz, and
  none of its notches would cover a whole hertz of that channel.
- It never panics, and can't change the first site, reach the folder or ask what's keyed.
- The second site has the same transmitters, couplings and receivers, but for that one center. All
  that's proved above of flagging and planning holds for it, as for a loaded site.
- For the same keyed carriers, both sites have the same overloads. Every other receiver has the same
  products at the same levels in a full report, and the same plan.

**Checked on every report and plan:** each keyed name is a transmitter in the site files. It's
proved that any of those may be named, and that `transmitter_names` gives just those.

**Only tested:**
- Parsing a file, with its ranges, defaults and rules for names, and which `LoadError` a bad folder
  gets, apart from what's said above of `Changed`.
- That a load gets `Changed`, and no other error, if it fails because one good folder is swapped for
  another after its first listing.
- That no control character from a file reaches an error. Keeping those in a file's own name out is
  the Rust caller's job.
- Which `RetuneError` a refused retune gets, and what `is_frequency` answers.
- That a retuned site answers as its files would with the new center written into them, and is
  refused just when they would be.
- That a report and a plan are quick when no mix of the site's bands reaches a channel.
- That loading doesn't block, that a limit keeps memory small, and that a plan's memory is small.
- That each cavity is the best by the ranking, and that a receiver that isn't `Clear` is `Stuck`
  just when none would help. Plans are compared with a model that tries each cavity in the files and
  reads the report.
- That the files still load once a plan's cavities are written into them.
- That adding a notch never makes a product or an overload stronger, once levels are rounded.
- That the formula is a fair model. It's compared with a simulated front end, for products of one
  order.
- That on a receiver with no overload, every product is weaker than the strongest of its carriers.
- That floating point doesn't move a carrier to the wrong side of the overload point.
- That the order of the files' entries doesn't change how products are ranked when they tie in
  level, receiver and order.
- That calls don't panic for another reason, such as an overflow.
- The Rust caller, including that it lists every file in the folder.
