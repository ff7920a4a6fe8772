part of legs

proof fn withdrawals_are_sensible(trip: Trip) {
  claim if budget_for(trip) returns budget {
    every visit in budget.visits { is_sensible(visit, budget.visits.last()?.bill.place) }
  }

  if budget_for(trip) returns budget {
    spec visits = budget.visits
    spec last = visits.size - 1
    finish_comes_last(trip.section)
    prove visits[last].bill.place == trip.section.finish
    prove every i in 1..last { visits[i].bill.place == trip.section.places()[i - 1] }
    prove every i in 0..last { visits[i].bill.place != trip.section.finish }
    prove every i in 0..last { is_sensible(visits[i], trip.section.finish) }
    prove visits[last - 1].cash_left >= trip.wallet.reserve
    prove is_sensible(visits[last], trip.section.finish)
  }
}

proof fn finish_comes_last(section: Section) {
  spec places = section.places()
  claim places.size > 0
    and every i, place in places { (place == section.finish) == (i == places.size - 1) }
}
