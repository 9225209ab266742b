import random
import ./desense { Keying, plan_cavities }
import ./draws { draw_job }
import ./hilltop { sample }
import ./level { Level }
import ./models { rounded, thousandths }
import ./report { flag }
import ./samples { coupling, notch, on_mast, on_roof, site_of }
import ./site_file { SiteFile }

// Returns lines such as "fire 1 3", "156470000 taxi 0 2" and "clear". The pairs are the counts of
// overloads and harmful products.
fn plan_on(
  file: SiteFile,
  budget: Budget = Budget(200_000, 25.0, 8),
  keyed: [Text] = ["sheriff", "roads", "taxi", "pager"],
) -> List<Text> {
  Keying.keyed.answer_next(Set.of(keyed))
  var lines = List<Text>()
  for each in plan_cavities(Site.of([file]), budget) {
    lines.push("{each.receiver} {each.before.overloads} {each.before.harmful}")
    for cavity in each.cavities {
      carriers = cavity.carriers.join(" ")
      lines.push("{cavity.frequency_hz} {carriers} {cavity.after.overloads} {cavity.after.harmful}")
    }

    lines.push(each.outcome.name)
  }

  lines
}

test "the sample site needs two cavities, though the first changes no count" {
  expect plan_on(sample(), Budget(200_000, 25.0, each(2, 8, 100)))
    == ["fire 0 2", "155010000 sheriff 0 2", "155010000 sheriff 0 0", "clear"]
  expect plan_on(sample(), Budget(200_000, 25.0, 1))
    == ["fire 0 2", "155010000 sheriff 0 2", "needs_more"]
  expect plan_on(sample(), Budget(200_000, 25.0, 0)) == ["fire 0 2", "needs_more"]
}

test "a plan starts from the notches that a receiver has, and takes each receiver alone" {
  var file = sample()
  file.receivers.push(site_file.Receiver { ..file.receivers[0], name: "ambulance" })
  file.receivers[0].notches = [notch(155_010_000)]
  expect plan_on(file) == [
    "ambulance 0 2",
    "155010000 sheriff 0 2",
    "155010000 sheriff 0 0",
    "clear",
    "fire 0 2",
    "155010000 sheriff 0 0",
    "clear",
  ]
}

fn plan_with_floor(floor_dbm: site_file.Dbm) -> List<Text> {
  var file = sample()
  file.receivers[0].floor_dbm = floor_dbm
  plan_on(file)
}

test "the floor sets what's harmful" {
  expect plan_with_floor(-68.0) == ["fire 0 0", "clear"]
  expect plan_with_floor(-68.01) == ["fire 0 1", "155010000 sheriff 0 0", "clear"]
  expect plan_with_floor(-150.0) == [
    "fire 0 3",
    "155010000 sheriff 0 3",
    "155010000 sheriff 0 2",
    "155740000 roads 0 1",
    "155010000 sheriff 0 0",
    "clear",
  ]
}

test "a carrier that's exactly at the overload point is notched first" {
  var file = sample()
  file.couplings[1].isolation_db = 44.0
  expect plan_on(file)
    == ["fire 1 3", "156470000 taxi 0 2", "155010000 sheriff 0 2", "155010000 sheriff 0 0", "clear"]
}

test "overloads are cleared from the strongest down, and then the products" {
  var file = sample()
  for edit coupling in file.couplings { coupling.isolation_db = 30.0 }
  expect plan_on(file) == [
    "fire 3 3",
    "155010000 sheriff 2 3",
    "155740000 roads 1 3",
    "156470000 taxi 0 3",
    "155740000 roads 0 2",
    "155010000 sheriff 0 2",
    "155010000 sheriff 0 1",
    "155010000 sheriff 0 0",
    "clear",
  ]
}

test "a cavity that would cover the channel isn't used, even if no other helps" {
  expect plan_on(sample(), Budget(3_000_000, 25.0, 8))
    == ["fire 0 2", "156470000 sheriff roads taxi 0 0", "clear"]
  expect plan_on(sample(), Budget(3_000_000, 25.0, each(0, 8)), ["sheriff", "roads"])
    == ["fire 0 1", "stuck"]
}

// The pair's products are at -80.00 and -140.00 dBm.
fn harmful_above(floor_dbm: site_file.Dbm) -> Int {
  receiver = Receiver { ..on_roof("fire", 985, 10), floor_dbm }
  site = site_of([on_mast("a", 1000), on_mast("b", 1010)], [receiver])
  survey(site, site.transmitter_names(), receiver, Budget(1, 25.0, 0)).counts.harmful
}

test harmful_above {
  1000.0         => 0
  -80.0          => 0
  -80.004        => 0
  -80.005        => 0
  -80.0050000001 => 0
  -80.006        => 1
  -140.0         => 1
  -140.01        => 2
  -1000.0        => 2
}

test "a receiver's counts are those of the report, which its floor doesn't change" {
  var rng = random.new(each(0..60))
  transmitters = List.filled_by(5, at => {
    on_mast("t{at}", 1000 + rng.below(30), F64(30 + rng.below(40)))
  })

  plain = Receiver {
    ..on_roof("fire", 985, 10, 900, 1025),
    notches: [notch(1000 + rng.below(30), 9)],
  }

  keyed = Set.of(transmitters[1..].map(each => Text(each.name)))
  report = flag(site_of(transmitters, [plain]), keyed)
  for floor in report.products.map(product => product.level_dbm) + [-1000.00] {
    receiver = Receiver { ..plain, floor_dbm: F64(floor) }
    site = site_of(transmitters, [receiver])
    expect flag(site, keyed) == report
    expect survey(site, keyed, receiver, Budget(1, 25.0, 0)).counts == Counts {
      overloads: report.overloads.size,
      harmful: report.products.count(product => product.level_dbm > floor),
    }
  }
}

// A plan's rules, with no cleverness. It writes each cavity into the site's file, loads that,
// and reads the full report.
data Standing { overloads: Int, overload_db: Level, harmful_db: Level, harmful: Int }

fn Standing.rank(self) -> (Int, Level, Level) { (@overloads, @overload_db, @harmful_db) }

fn Standing.counts(self) -> Counts { Counts { overloads: @overloads, harmful: @harmful } }

fn standing_of(file: SiteFile, at: Int, keyed: Set<Text>) -> Standing {
  receiver = file.receivers[at]
  lower_dbm = min(receiver.iip3_dbm, receiver.iip5_dbm else receiver.iip3_dbm)
  point = rounded(thousandths(lower_dbm - 10.0))
  floor = rounded(thousandths(receiver.floor_dbm))
  report = flag(Site.of([file]), keyed)
  overloads = report.overloads.filter(each => each.receiver == receiver.name)
  harmful =
    report.products.filter(each => each.receiver == receiver.name and each.level_dbm > floor)
  Standing {
    overloads: overloads.size,
    overload_db: overloads.sum(each => each.level_dbm - point),
    harmful_db: harmful.sum(each => each.level_dbm - floor),
    harmful: harmful.size,
  }
}

fn keyed_in_passband(file: SiteFile, at: Int, keyed: Set<Text>) -> List<Transmitter> {
  band = file.receivers[at].preselector
  file.transmitters
    .filter(each => keyed.has(each.name) and band.low_hz <= each.frequency_hz <= band.high_hz)
    .sorted_by(each => (each.frequency_hz, each.name[..]))
}

fn plain_best(file: SiteFile, at: Int, keyed: Set<Text>, budget: Budget) -> Notch? {
  var best: Notch? = none, rank = standing_of(file, at, keyed).rank()
  for carrier in keyed_in_passband(file, at, keyed) {
    cavity = notch(carrier.frequency_hz, budget.width_hz, budget.depth_db)
    var trial = copy file
    trial.receivers[at].notches.insert(0, cavity)
    after = standing_of(trial, at, keyed) catch :notch_on_channel(_, _) { continue }
    if after.rank() < rank { (best, rank) = (cavity, after.rank()) }
  }

  best
}

test "the cavity that's chosen is the one that trying each of them finds" {
  (file, keyed, budget) = draw_job(each(0..200))
  for at, receiver in file.receivers {
    expect survey(Site.of([file]), keyed, receiver, budget).best
      == plain_best(file, at, keyed, budget)
  }
}

fn plain_plan(take file: SiteFile, at: Int, keyed: Set<Text>, budget: Budget) -> ReceiverPlan {
  var edited = file, cavities = List<Cavity>()
  before = standing_of(edited, at, keyed).counts()
  while cavities.size < budget.most {
    cavity = plain_best(edited, at, keyed, budget) else break
    edited.receivers[at].notches.insert(0, cavity)
    covered = keyed_in_passband(edited, at, keyed)
      .filter(each => 2 * (each.frequency_hz - cavity.frequency_hz).abs() <= budget.width_hz)
    cavities.push(Cavity {
      frequency_hz: cavity.frequency_hz,
      carriers: covered.map(each => Text(each.name)),
      after: standing_of(edited, at, keyed).counts(),
    })
  }

  name = edited.receivers[at].name
  report = flag(Site.of([edited]), keyed)
  on_channel = report.on_channel.filter(each => each.receiver == name)
  is_outside_passband = report.outside_passband.has(name)
  outcome: Outcome = if standing_of(edited, at, keyed).counts()
      == Counts { overloads: 0, harmful: 0 } {
    if on_channel.is_empty() and not is_outside_passband { :clear } else { :stuck }
  } else if plain_best(edited, at, keyed, budget) is not none {
    :needs_more
  } else {
    :stuck
  }

  ReceiverPlan { receiver: name, before, on_channel, is_outside_passband, cavities, outcome }
}

test "a plan is the one that writing each cavity into the files and reading the report gives" {
  (file, keyed, budget) = draw_job(each(0..1000))
  expect make(Site.of([file]), keyed, budget)
    == [1, 0].map(at => plain_plan(copy file, at, keyed, budget))
}

test "the drawn jobs end in every way, and have cavities that repeat and that cover several carriers" {
  plans = List.filled_by(1000, draw_job)
    .flat_map(((file, keyed, budget)) => make(Site.of([file]), keyed, budget))
  for outcome in Outcome.all {
    expect plans.count(plan => plan.outcome == outcome and plan.cavities.size > 1) >= 10
  }

  expect plans.count(plan => plan.on_channel.size > 1) >= 10
  expect plans.count(plan => plan.is_outside_passband and plan.cavities.size > 1) >= 10
  expect plans.count(plan => plan.before.overloads > 1 and plan.cavities.size > 1) >= 10
  expect plans.count(plan => plan.cavities.any(cavity => cavity.carriers.size > 2)) >= 10
  expect plans.count(
    plan => Set.of(plan.cavities.map(each => each.frequency_hz)).size < plan.cavities.size
  ) >= 10
}

// No proof says that a plan's totals don't overflow, or that its levels fit.
test "a site at the edges of every range is planned by the same rules" {
  top: Hertz = 3_000_000_000_000
  (channel, width): (Hertz, Hertz) = each((1, 1), (top, 1), (1, top), (top, top))
  (power, loss, intercept) = each((1000.0, 0.0, -1000.0), (-1000.0, 1000.0, 1000.0))
  receiver = Receiver {
    ..on_roof("fire", channel, 1, 1, top),
    iip3_dbm: intercept,
    floor_dbm: each(-1000.0, 1000.0),
  }

  file = SiteFile {
    transmitters: [on_mast("a", 1, power), on_mast("b", top - 1, power), on_mast("c", top, power)],
    receivers: [receiver],
    couplings: [coupling("mast", "roof", loss)],
  }

  (site, budget) = (Site.of([file]), Budget(width, each(1.0, 200.0), 100))
  keyed = site.transmitter_names()
  expect make(site, keyed, budget) == [plain_plan(file, 0, keyed, budget)]
}
