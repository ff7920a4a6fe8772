// One day's part of the budget.
import ./budget { Budget, Visit }
import ./trail { Section }

pub data Day { visits: List<Visit> }

pub fn day_in(budget: Budget, section: Section, number: Int) -> Day {
  Day { visits: budget.visits.filter(visit => section.walking_day(visit.bill.place) == number) }
}

pub fn Day.total(self) -> Int { @visits.sum(visit => visit.bill.total()) }

pub fn Day.in_cash(self) -> Int { @visits.sum(visit => visit.bill.cash_due()) }

pub fn Day.cash_left(self) -> Int {
  @visits.last()?.cash_left else panic("every day ends somewhere")
}
