import ./samples { on_roof }

type Step = Int where 0 <= it <= 3
type Limit = Int where 0 <= it <= 8

// Each carrier arrives at or just under the intercept, so that most products tie, even across
// orders.
fn best_of(offers: [(Step, Bool)], limit: Size?) -> Shortlist {
  var best =
    Shortlist.new(on_roof("fire", 980), offers.map(((step, _)) => F64(10 - step)) + [10.0], limit)
  for carrier, (_, is_third_order) in offers {
    times = if is_third_order { 1 } else { 2 }
    best.offer([
      Part { carrier, coefficient: -times },
      Part { carrier: offers.size, coefficient: times + 1 },
    ])
    if limit is some(size) { expect best.kept.size <= 2 * size }
  }

  best.trim()
  best
}

test "a limit keeps the start of the whole list" (offers: List<(Step, Bool)>, limit: Limit) {
  all = best_of(offers, none)
  expect all.kept.size == offers.size and all.left_out == 0
  expect all.kept
    .map(each => (-each.strength.level_dbm, each.strength.order, each.parts[0].carrier))
    .is_sorted()

  best = best_of(offers, limit)
  expect best.kept == all.kept.first_items(limit)
  expect best.left_out == max(offers.size - limit, 0)
}
