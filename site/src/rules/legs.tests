import ./budget { budget_for }
import ./trip { Trip }

test "the legs hold every withdrawal and cash bill, and each starts where the last ended" (
  trip: Trip,
) {
  budget = budget_for(trip)
  legs = legs_of(budget)
  expect legs.sum(leg => leg.withdrawn()) == budget.withdrawn()
  expect legs.sum(leg => leg.bills) == budget.cash_spent()

  expect Set.of(legs.map(leg => leg.village)).size == legs.size

  var purse: Int = trip.wallet.in_pocket + budget.from_home
  for leg in legs {
    expect leg.on_arrival == purse
    purse += leg.withdrawn() - leg.bills
    expect purse >= trip.wallet.reserve
  }
}

test "a leg withdraws ahead only if, with a note less, no later machines could pay the bills" (
  trip: Trip,
) {
  (legs, reserve) = (legs_of(budget_for(trip)), trip.wallet.reserve)
  for i, leg in legs {
    if not leg.withdraws_ahead(reserve) { continue }
    var spare = leg.spare(reserve) - 10_00, falls_short = false
    for later in legs[i + 1..] {
      days = trip.section.halts().count(halt => halt.place == later.village)
      if trip.can_withdraw(later.village) { spare += days * (trip.wallet.limit / 10_00 * 10_00) }
      spare -= later.bills
      if spare < 0 { falls_short = true }
    }

    expect falls_short
  }
}
