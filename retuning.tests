// What a site answers once one of its receivers is on another channel.

import json
import ./desense { Keying, flag_products }
import ./draws { draw_job }
import ./hilltop { overloads, sample }
import ./mixing { Hertz }
import ./plan { Budget, ReceiverPlan, make }
import ./products { Product }
import ./report { flag }
import ./samples { notch }
import ./site { Site }
import ./site_file { Receiver, SiteFile }
import ./warnings { Overload }

// Returns a line for each of the site's overloads and products.
fn lines_of(site: Site, keyed: [Text] = ["sheriff", "roads", "taxi", "pager"]) -> List<Text> {
  Keying.keyed.answer_next(Set.of(keyed))
  report = flag_products(site, none)
  overloads(report) + report.products.map(product => {
    terms = product.terms.map(term => "{term.coefficient} {term.transmitter}").join(" ")
    "{product.level_dbm} {product.receiver} {product.frequency_hz}: {terms}"
  })
}

// The sample site's products, on the channel that it has and on one that's lower.
fn usual_lines(receiver: Str) -> List<Text> {
  [
    "-68.00 {receiver} 154280000: 2 sheriff -1 roads",
    "-72.98 {receiver} 154280000: 1 sheriff 1 roads -1 taxi",
    "-146.00 {receiver} 154280000: 3 roads -2 taxi",
  ]
}

const lower_lines: List<Text> = [
  "-76.00 fire 153550000: 2 sheriff -1 taxi",
  "-121.00 fire 153550000: 3 sheriff -2 roads",
  "-133.46 fire 153550000: 1 sheriff 2 roads -2 taxi",
]

test "a retuned receiver has the products on its new channel" {
  retuned = Site.of([sample()]).retune("fire", 153_550_000)
  expect lines_of(retuned) == lower_lines
  expect lines_of(retuned, ["sheriff", "roads"]) == [lower_lines[1]]
}

test "a retuned receiver keeps its bandwidth and its overloads" {
  (channel_hz, lands): (Hertz, Bool) =
    each((154_280_000, true), (154_286_250, true), (154_286_251, false))
  var file = sample()
  expect lines_of(Site.of([file]).retune("fire", channel_hz))
    == if lands { usual_lines("fire") } else { [] }

  file.couplings[1].isolation_db = 44.0
  expect lines_of(Site.of([file]).retune("fire", channel_hz), ["taxi"]) == ["fire by taxi at 0.00"]
}

test "a retuned receiver keeps its notches, and can't be moved under one" {
  var file = sample()
  file.receivers[0].notches = [notch(156_470_000)]
  notched = Site.of([file])
  expect lines_of(notched.retune("fire", 153_550_000)) == [
    "-101.00 fire 153550000: 2 sheriff -1 taxi",
    "-121.00 fire 153550000: 3 sheriff -2 roads",
    "-183.46 fire 153550000: 1 sheriff 2 roads -2 taxi",
  ]

  expect notched.retune("fire", each(156_363_749, 156_576_251)) succeeds
  expect notched.retune(
    "fire",
    each(156_363_750, 156_470_000, 156_576_250),
  ) fails :notch_on_channel("fire", 156_470_000)
}

test "a retune leaves other receivers and the first site alone, and can be followed by another" {
  var file = sample()
  file.receivers.push(site_file.Receiver { ..file.receivers[0], name: "ambulance" })
  first = Site.of([file])
  second = first.retune("fire", 153_550_000)
  third = second.retune("ambulance", 154_286_251)
  expect lines_of(first).sorted() == (usual_lines("ambulance") + usual_lines("fire")).sorted()
  expect lines_of(second).sorted() == (usual_lines("ambulance") + lower_lines).sorted()
  expect lines_of(third) == lower_lines
}

// The pager is on this channel, but the preselector still stops it.
test "a channel outside the passband doesn't move the preselector" {
  expect lines_of(Site.of([sample()]).retune("fire", 157_200_000)) == [
    "-72.98 fire 157200000: -1 sheriff 1 roads 1 taxi",
    "-90.00 fire 157200000: -1 roads 2 taxi",
    "-124.00 fire 157200000: -2 sheriff 3 roads",
  ]
}

test "a retune is refused for a name that isn't a receiver's, or a channel that reaches 0 Hz" {
  loaded = Site.of([sample()])
  name: Text = each("fier", "Fire", "sheriff", "top", "")
  expect loaded.retune(name, each(6250, 153_550_000)) fails :unknown_receiver(name)
  expect loaded.retune("fire", each(1, 6250)) fails :channel_reaches_zero("fire")
  expect lines_of(loaded.retune("fire", each(6251, 3_000_000_000_000))).is_empty()
  expect lines_of(loaded) == usual_lines("fire")
}

// These centers reach 0 Hz, and cross the drawn carriers, notches and passbands.
const trial_centers: List<Hertz> = [1, 2, 3] + List.filled_by(25, at => Hertz(990 + 2 * at))

// A retune, with no cleverness. It writes the center into the site's file, and loads that.
fn plain_retune(file: SiteFile, receiver: Receiver, channel_hz: Hertz) -> Site? {
  field = "\"antenna\":\"{receiver.antenna}\",\"channel_hz\":"
  edited = json.encode(file).replace("{field}{receiver.channel_hz},", "{field}{channel_hz},")
  Site.of([site_file.parse(edited)]) catch _ { return none }
}

test "a retuned site answers as its edited files do, and is refused just if they would be" {
  (file, keyed, budget) = draw_job(each(0..100))
  (first, receiver) = (Site.of([file]), file.receivers[each(0, 1)])
  for center in trial_centers {
    edited = plain_retune(file, receiver, center) else {
      expect first.retune(receiver.name, center) fails :channel_reaches_zero(_)
        | :notch_on_channel(_, _)
      continue
    }

    second = first.retune(receiver.name, center)
    expect flag(second, keyed) == flag(edited, keyed)
    expect make(second, keyed, budget) == make(edited, keyed, budget)
  }
}

// The site's overloads, and the products and plans of all its receivers but one.
fn answers_beside(
  name: Str,
  site: Site,
  keyed: Set<Text>,
  budget: Budget,
) -> (List<Overload>, List<Product>, List<ReceiverPlan>) {
  report = flag(site, keyed)
  (
    report.overloads,
    report.products.filter(product => product.receiver != name),
    make(site, keyed, budget).filter(plan => plan.receiver != name),
  )
}

test "no run of retunes changes an overload, or another receiver's products or plan" {
  (file, keyed, budget) = draw_job(each(0..100))
  name = each("fire", "police")
  var site = Site.of([file])
  before = answers_beside(name, site, keyed, budget)
  for center in trial_centers {
    site = site.retune(name, center) catch :channel_reaches_zero(_) | :notch_on_channel(_, _) {
      continue
    }

    expect answers_beside(name, site, keyed, budget) == before
  }
}

test "the drawn retunes are refused in both ways, and change plans" {
  var ends = Map<Text, Int>()
  for (file, keyed, budget) in List.filled_by(100, draw_job) {
    first = Site.of([file])
    for center in trial_centers {
      second = first.retune("fire", center) catch problem {
        ends.increment(if problem is :notch_on_channel(_, _) { "notch" } else { "zero" })
        continue
      }

      if make(second, keyed, budget) != make(first, keyed, budget) { ends.increment("changed") }
    }
  }

  expect (ends.get(each("notch", "zero", "changed")) else 0) >= 10
}
