// One day's part of the budget.
import ./budget { Budget, Visit, budget_for, is_in_order }
import ./section { Section, day_is_on_the_walk }
import ./trip { Trip }

pub data Day { visits: List<Visit> }

pub fn day_in(budget: Budget, section: Section, number: Int) -> Day {
  Day { visits: budget.visits.filter(visit => section.day_of(visit.bill.halt) == number) }
}

// Each bill and withdrawal is printed on its own day, and on no other.
pub proof fn each_visit_has_one_day(trip: Trip, number: Int) {
  spec budget = budget_for(trip)
  spec printed = day_in(budget, trip.section, number).visits
  claim every visit in printed { budget.visits.has(visit) }
  claim every visit in budget.visits {
    day = trip.section.day_of(visit.bill.halt)
    1 <= day <= trip.section.day_count() and printed.has(visit) == (number == day)
  }

  prove every visit in budget.visits {
    1 <= trip.section.day_of(visit.bill.halt) <= trip.section.day_count()
  } by {
    day_is_on_the_walk(trip.section, visit.bill.halt)
  }
}

// A day's withdrawals and bills are printed once each, in walking order.
pub proof fn days_are_in_walking_order(trip: Trip, number: Int) {
  spec printed = day_in(budget_for(trip), trip.section, number).visits
  claim every i in 1..printed.size { printed[i - 1].bill.halt.is_before(printed[i].bill.halt) }

  day_keeps_order(budget_for(trip), trip.section, number)
}

proof fn day_keeps_order(budget: Budget, section: Section, number: Int) {
  require is_in_order(budget.visits)
  claim is_in_order(day_in(budget, section, number).visits)
}

pub fn Day.total(self) -> Int { @visits.sum(visit => visit.bill.total()) }

pub fn Day.in_cash(self) -> Int { @visits.sum(visit => visit.bill.cash_due()) }

pub fn Day.cash_left(self) -> Int {
  @visits.last()?.cash_left else panic("every day ends somewhere")
}
