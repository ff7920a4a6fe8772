test "the total is the sum of the bills and the fees" (trip: Trip) {
  expect total_cost(trip) == budget_for(trip).visits.sum(visit => visit.bill.total()) + trip.fees()
}
