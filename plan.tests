import json
import random
import ./level { Level }
import ./models { rounded, thousandths }
import ./products { flag }
import ./samples { coupling, notch, on_mast, on_roof, site_of }
import ./site_file { SiteFile }

// The pair's products are at -80.00 and -140.00 dBm.
fn harmful_above(floor_dbm: site_file.Dbm) -> Int {
  receiver = Receiver { ..on_roof("fire", 985, 10), floor_dbm }
  site = site_of([on_mast("a", 1000), on_mast("b", 1010)], [receiver])
  survey(site, site.transmitter_names(), receiver, Budget(1, 25.0, 0)).counts.harmful
}

test harmful_above {
  1000.0         => 0
  -80.0          => 0
  -80.004        => 0
  -80.005        => 0
  -80.0050000001 => 0
  -80.006        => 1
  -140.0         => 1
  -140.01        => 2
  -1000.0        => 2
}

test "a receiver's counts are those of the report, which its floor doesn't change" {
  var rng = random.new(each(0..60))
  transmitters = List.filled_by(5, at => {
    on_mast("t{at}", 1000 + rng.below(30), F64(30 + rng.below(40)))
  })

  plain = Receiver {
    ..on_roof("fire", 985, 10, 900, 1025),
    notches: [notch(1000 + rng.below(30), 9)],
  }

  keyed = Set.of(transmitters[1..].map(each => Text(each.name)))
  report = flag(site_of(transmitters, [plain]), keyed)
  for floor in report.products.map(product => product.level_dbm) + [-1000.00] {
    receiver = Receiver { ..plain, floor_dbm: F64(floor) }
    site = site_of(transmitters, [receiver])
    expect flag(site, keyed) == report
    expect survey(site, keyed, receiver, Budget(1, 25.0, 0)).counts == Counts {
      overloads: report.overloads.size,
      harmful: report.products.count(product => product.level_dbm > floor),
    }
  }
}

// A plan's rules, with no cleverness. It writes each cavity into the site's file, loads that,
// and reads the full report.
data Standing { overloads: Int, overload_db: Level, harmful_db: Level, harmful: Int }

fn Standing.rank(self) -> (Int, Level, Level) { (@overloads, @overload_db, @harmful_db) }

fn Standing.counts(self) -> Counts { Counts { overloads: @overloads, harmful: @harmful } }

fn standing_of(file: SiteFile, at: Int, keyed: Set<Text>) -> Standing {
  receiver = file.receivers[at]
  lower_dbm = min(receiver.iip3_dbm, receiver.iip5_dbm else receiver.iip3_dbm)
  point = rounded(thousandths(lower_dbm - 10.0))
  floor = rounded(thousandths(receiver.floor_dbm))
  report = flag(Site.of([file]), keyed)
  overloads = report.overloads.filter(each => each.receiver == receiver.name)
  harmful =
    report.products.filter(each => each.receiver == receiver.name and each.level_dbm > floor)
  Standing {
    overloads: overloads.size,
    overload_db: overloads.sum(each => each.level_dbm - point),
    harmful_db: harmful.sum(each => each.level_dbm - floor),
    harmful: harmful.size,
  }
}

fn keyed_in_passband(file: SiteFile, at: Int, keyed: Set<Text>) -> List<Transmitter> {
  band = file.receivers[at].preselector
  file.transmitters
    .filter(each => keyed.has(each.name) and band.low_hz <= each.frequency_hz <= band.high_hz)
    .sorted_by(each => (each.frequency_hz, each.name[..]))
}

fn plain_best(file: SiteFile, at: Int, keyed: Set<Text>, budget: Budget) -> Notch? {
  var best: Notch? = none, rank = standing_of(file, at, keyed).rank()
  for carrier in keyed_in_passband(file, at, keyed) {
    cavity = notch(carrier.frequency_hz, budget.width_hz, budget.depth_db)
    var trial = copy file
    trial.receivers[at].notches.insert(0, cavity)
    after = standing_of(trial, at, keyed) catch :notch_on_channel(_, _) { continue }
    if after.rank() < rank { (best, rank) = (cavity, after.rank()) }
  }

  best
}

// Returns one of the choices, which may be off by a few steps of 0.005 dB, as a file would give it.
fn draw_db(edit rng: random.Rng, choices: [Int], is_exact: Bool) -> F64 {
  steps = if is_exact { 0 } else { rng.below(4) }
  F64(1000 * choices[rng.below(choices.size)] + 5 * steps) / 1000.0
}

// A small band with the channels inside it, where carriers share frequencies and cavities, levels
// tie, and some are at the overload point. The receivers aren't in order of name.
fn draw_job(seed: Int) -> (SiteFile, Set<Text>, Budget) {
  var rng = random.new(seed), file = SiteFile {}, keyed = Set<Text>()
  (is_exact, powers) = (rng.below(2) == 0, rng.below(3))
  for at in reverse 0..1 + rng.below(7) {
    power = draw_db(edit rng, [40, 40, 50, 60, 60, 70, 85][..3 + 2 * powers], is_exact)
    file.transmitters.push(on_mast("t{at}", 1000 + 2 * rng.below(15), power))
    if rng.below(6) > 0 { keyed.add("t{at}") }
  }

  for name in ["police", "fire"] {
    var receiver = on_roof(name, 995 + rng.below(40), 1 + rng.below(4), 1000 + rng.below(4), 1026)
    receiver.antenna = name
    receiver.floor_dbm = draw_db(edit rng, [-140, -120, -80, -20, 200], is_exact)
    if rng.below(3) == 0 { receiver.iip5_dbm = draw_db(edit rng, [0, 20], is_exact) }
    for _ in 0..rng.below(3) {
      fitted = notch(1000 + rng.below(30), 1 + rng.below(9), draw_db(edit rng, [1, 10], is_exact))
      if not receiver.is_blocked_by(fitted) { receiver.notches.push(fitted) }
    }

    file.receivers.push(receiver)
    file.couplings.push(coupling("mast", name, draw_db(edit rng, [60, 70], is_exact)))
  }

  depth = draw_db(edit rng, [1, 10, 25, 199], is_exact)
  (file, keyed, Budget([1, 3, 4, 5, 8, 15, 30][rng.below(7)], depth, rng.below(10)))
}

test "the cavity that's chosen is the one that trying each of them finds" {
  (file, keyed, budget) = draw_job(each(0..200))
  for at, receiver in file.receivers {
    expect survey(Site.of([file]), keyed, receiver, budget).best
      == plain_best(file, at, keyed, budget)
  }
}

fn plain_plan(take file: SiteFile, at: Int, keyed: Set<Text>, budget: Budget) -> ReceiverPlan {
  var edited = file, cavities = List<Cavity>()
  before = standing_of(edited, at, keyed).counts()
  while cavities.size < budget.most {
    cavity = plain_best(edited, at, keyed, budget) else break
    edited.receivers[at].notches.insert(0, cavity)
    covered = keyed_in_passband(edited, at, keyed)
      .filter(each => 2 * (each.frequency_hz - cavity.frequency_hz).abs() <= budget.width_hz)
    cavities.push(Cavity {
      frequency_hz: cavity.frequency_hz,
      carriers: covered.map(each => Text(each.name)),
      after: standing_of(edited, at, keyed).counts(),
    })
  }

  name = edited.receivers[at].name
  report = flag(Site.of([edited]), keyed)
  on_channel = report.on_channel.filter(each => each.receiver == name)
  is_outside_passband = report.outside_passband.has(name)
  outcome: Outcome = if standing_of(edited, at, keyed).counts()
      == Counts { overloads: 0, harmful: 0 } {
    if on_channel.is_empty() and not is_outside_passband { :clear } else { :stuck }
  } else if plain_best(edited, at, keyed, budget) is not none {
    :needs_more
  } else {
    :stuck
  }

  ReceiverPlan { receiver: name, before, on_channel, is_outside_passband, cavities, outcome }
}

test "a plan is the one that writing each cavity into the files and reading the report gives" {
  (file, keyed, budget) = draw_job(each(0..1000))
  expect make(Site.of([file]), keyed, budget)
    == [1, 0].map(at => plain_plan(copy file, at, keyed, budget))
}

test "the drawn jobs end in every way, and have cavities that repeat and that cover several carriers" {
  plans = List.filled_by(1000, draw_job)
    .flat_map(((file, keyed, budget)) => make(Site.of([file]), keyed, budget))
  for outcome in Outcome.all {
    expect plans.count(plan => plan.outcome == outcome and plan.cavities.size > 1) >= 10
  }

  expect plans.count(plan => plan.on_channel.size > 1) >= 10
  expect plans.count(plan => plan.is_outside_passband and plan.cavities.size > 1) >= 10
  expect plans.count(plan => plan.before.overloads > 1 and plan.cavities.size > 1) >= 10
  expect plans.count(plan => plan.cavities.any(cavity => cavity.carriers.size > 2)) >= 10
  expect plans.count(
    plan => Set.of(plan.cavities.map(each => each.frequency_hz)).size < plan.cavities.size
  ) >= 10
}

// No proof says that a plan's totals don't overflow, or that its levels fit.
test "a site at the edges of every range is planned by the same rules" {
  top: Hertz = 3_000_000_000_000
  (channel, width): (Hertz, Hertz) = each((1, 1), (top, 1), (1, top), (top, top))
  (power, loss, intercept) = each((1000.0, 0.0, -1000.0), (-1000.0, 1000.0, 1000.0))
  receiver = Receiver {
    ..on_roof("fire", channel, 1, 1, top),
    iip3_dbm: intercept,
    floor_dbm: each(-1000.0, 1000.0),
  }

  file = SiteFile {
    transmitters: [on_mast("a", 1, power), on_mast("b", top - 1, power), on_mast("c", top, power)],
    receivers: [receiver],
    couplings: [coupling("mast", "roof", loss)],
  }

  (site, budget) = (Site.of([file]), Budget(width, each(1.0, 200.0), 100))
  keyed = site.transmitter_names()
  expect make(site, keyed, budget) == [plain_plan(file, 0, keyed, budget)]
}

// These centers reach 0 Hz, and cross the drawn carriers, notches and passbands.
const trial_centers: List<Hertz> = [1, 2, 3] + List.filled_by(25, at => Hertz(990 + 2 * at))

// A retune, with no cleverness. It writes the center into the site's file, and loads that.
fn plain_retune(file: SiteFile, receiver: Receiver, channel_hz: Hertz) -> Site? {
  field = "\"antenna\":\"{receiver.antenna}\",\"channel_hz\":"
  edited = json.encode(file).replace("{field}{receiver.channel_hz},", "{field}{channel_hz},")
  Site.of([site_file.parse(edited)]) catch _ { return none }
}

test "a retuned site answers as its edited files do, and is refused just if they would be" {
  (file, keyed, budget) = draw_job(each(0..100))
  (first, receiver) = (Site.of([file]), file.receivers[each(0, 1)])
  for center in trial_centers {
    edited = plain_retune(file, receiver, center) else {
      expect first.retune(receiver.name, center) fails :channel_reaches_zero(_)
        | :notch_on_channel(_, _)
      continue
    }

    second = first.retune(receiver.name, center)
    expect flag(second, keyed) == flag(edited, keyed)
    expect make(second, keyed, budget) == make(edited, keyed, budget)
  }
}

// The site's overloads, and the products and plans of all its receivers but one.
fn answers_beside(
  name: Str,
  site: Site,
  keyed: Set<Text>,
  budget: Budget,
) -> (List<products.Overload>, List<products.Product>, List<ReceiverPlan>) {
  report = flag(site, keyed)
  (
    report.overloads,
    report.products.filter(product => product.receiver != name),
    make(site, keyed, budget).filter(plan => plan.receiver != name),
  )
}

test "no run of retunes changes an overload, or another receiver's products or plan" {
  (file, keyed, budget) = draw_job(each(0..100))
  name = each("fire", "police")
  var site = Site.of([file])
  before = answers_beside(name, site, keyed, budget)
  for center in trial_centers {
    site = site.retune(name, center) catch :channel_reaches_zero(_) | :notch_on_channel(_, _) {
      continue
    }

    expect answers_beside(name, site, keyed, budget) == before
  }
}

test "the drawn retunes are refused in both ways, and change plans" {
  var ends = Map<Text, Int>()
  for (file, keyed, budget) in List.filled_by(100, draw_job) {
    first = Site.of([file])
    for center in trial_centers {
      second = first.retune("fire", center) catch problem {
        ends.increment(if problem is :notch_on_channel(_, _) { "notch" } else { "zero" })
        continue
      }

      if make(second, keyed, budget) != make(first, keyed, budget) { ends.increment("changed") }
    }
  }

  expect (ends.get(each("notch", "zero", "changed")) else 0) >= 10
}
