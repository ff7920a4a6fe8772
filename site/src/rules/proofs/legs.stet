part of legs

proof fn withdrawals_are_sensible(trip: Trip) {
  claim if budget_for(trip) returns budget {
    every visit in budget.visits { is_sensible(visit, budget.visits.last()?.bill.halt.place) }
  }

  if budget_for(trip) returns budget {
    spec visits = budget.visits
    spec last = visits.size - 1

    // The reserve is whole on arrival, so a note that paid no bill would be one too many.
    prove visits[last - 1].cash_left >= trip.wallet.reserve
  }
}
