import ./budget { budget_for }
import ./section { arrival }
import ./trip { Trip, Wallet }

test "the legs hold every withdrawal and cash bill, and each starts where the last ended" (
  trip: Trip,
) {
  budget = budget_for(trip)
  legs = legs_of(budget)
  expect legs.sum(leg => leg.withdrawn()) == budget.withdrawn()
  expect legs.sum(leg => leg.bills) == budget.cash_spent()

  expect Set.of(legs.map(leg => leg.village)).size == legs.size

  var purse: Int = trip.wallet.in_pocket + budget.from_home
  for leg in legs {
    expect leg.on_arrival == purse
    purse += leg.withdrawn() - leg.bills
    expect purse >= trip.wallet.reserve
  }
}

test "a leg withdraws ahead only if, with a note less, no later machines could pay the bills" (
  trip: Trip,
) {
  (budget, reserve) = (budget_for(trip), trip.wallet.reserve)
  for leg in legs_of(budget) {
    if not leg.withdraws_ahead(reserve) { continue }
    next = leg.until else panic("nothing comes after {leg.village.title}")
    var spare = leg.spare(reserve) - 10_00, falls_short = false
    for later in budget.visits.filter(visit => visit.bill.halt.place.km >= next.km) {
      if trip.can_withdraw(later.bill.halt.place) { spare += trip.wallet.limit / 10_00 * 10_00 }
      spare -= later.bill.cash_due()
      if spare < 0 { falls_short = true }
    }

    expect falls_short
  }
}

test "a bill on arrival that's over the limit is withdrawn ahead, since the morning is too late" {
  var trip = Trip { wallet: Wallet { reserve: 0, limit: 10_00 } }
  trip.add_extra(arrival(:mariabrunn), "Map", 10_01)
  legs = legs_of(budget_for(trip))
  expect legs.map(leg => (leg.village, leg.withdrawn(), leg.withdraws_ahead(0)))
    == [(:sankt_orth, 0, false), (:obertann, 10_00, true), (:mariabrunn, 10_00, false)]
}
