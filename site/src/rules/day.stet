// One day's part of the budget.
import ./budget { Budget, Visit, budget_for }
import ./trail { Section }
import ./trip { Trip }

pub data Day { visits: List<Visit> }

pub fn day_in(budget: Budget, section: Section, number: Int) -> Day {
  Day {
    visits: budget.visits.filter(visit => section.walking_day(visit.bill.halt.place) == number),
  }
}

// Each bill and withdrawal is printed on the day that its place is reached, and on no other.
pub proof fn each_visit_has_one_day(trip: Trip, number: Int) {
  spec budget = budget_for(trip)
  spec printed = day_in(budget, trip.section, number).visits
  claim every visit in printed { budget.visits.has(visit) }
  claim every visit in budget.visits {
    (start, place) = (trip.section.start, visit.bill.halt.place)
    reached_on = if place == start { 1 } else { place.day - start.day }
    1 <= reached_on <= trip.section.day_count() and printed.has(visit) == (number == reached_on)
  }
}

// A day's withdrawals and bills are printed once each, in walking order.
pub proof fn days_are_in_walking_order(trip: Trip, number: Int) {
  spec printed = day_in(budget_for(trip), trip.section, number).visits
  claim every i in 1..printed.size {
    printed[i - 1].bill.halt.place.km < printed[i].bill.halt.place.km
  }

  visits_are_in_walking_order(trip)
  day_keeps_order(budget_for(trip), trip.section, number)
}

spec fn is_in_order(visits: [Visit]) -> Bool {
  every later in 0..visits.size {
    every earlier in 0..later {
      visits[earlier].bill.halt.place.km < visits[later].bill.halt.place.km
    }
  }
}

proof fn visits_are_in_walking_order(trip: Trip) { claim is_in_order(budget_for(trip).visits) }

proof fn day_keeps_order(budget: Budget, section: Section, number: Int) {
  require is_in_order(budget.visits)
  claim is_in_order(day_in(budget, section, number).visits)
}

pub fn Day.total(self) -> Int { @visits.sum(visit => visit.bill.total()) }

pub fn Day.in_cash(self) -> Int { @visits.sum(visit => visit.bill.cash_due()) }

pub fn Day.cash_left(self) -> Int {
  @visits.last()?.cash_left else panic("every day ends somewhere")
}
