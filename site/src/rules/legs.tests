import ./budget { budget_for }
import ./trip { Trip }

test "the legs hold every withdrawal and cash bill, and each starts where the last ended" (
  trip: Trip,
) {
  budget = budget_for(trip)
  legs = legs_of(budget)
  expect legs.sum(leg => leg.withdrawal) == budget.withdrawn()
  expect legs.sum(leg => leg.bills) == budget.cash_spent()

  var purse: Int = trip.wallet.in_pocket + budget.from_home
  for leg in legs {
    expect leg.on_arrival == purse
    purse += leg.withdrawal - leg.bills
    expect purse >= trip.wallet.reserve
  }
}
