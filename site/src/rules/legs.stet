// The budget cut at each village, to explain where each withdrawal comes from.
import ./bill { sum_of }
import ./budget { Budget, Visit, budget_for }
import ./cash { note }
import ./trail { Place, Section }
import ./trip { Trip }

part proofs/legs

// A leg's bills begin with its own village's, and stop short of those of the village in `until`.
pub data Leg {
  key village: Place,
  until: Place? = none,
  on_arrival: Int,
  withdrawal: Int,
  bills: Int = 0,
}

spec fn starts_with(leg: Leg, visit: Visit) -> Bool {
  leg.village == visit.bill.halt.place and leg.withdrawal == visit.withdrawal
}

spec fn shows_withdrawals(legs: [Leg], visits: [Visit]) -> Bool {
  none_is_made_up = every leg in legs {
    any visit in visits { starts_with(leg, visit) }
  }

  none_is_twice = legs.sum(leg => leg.withdrawal) == visits.sum(visit => visit.withdrawal)
  none_is_made_up and none_is_twice and every visit in visits {
    visit.withdrawal == 0 or any leg in legs { starts_with(leg, visit) }
  }
}

// Cash is withdrawn only in a village, and at the finish only for a cash bill there.
spec fn is_sensible(visit: Visit, finish: Place?) -> Bool {
  bill = visit.bill
  visit.withdrawal == 0
    or (bill.halt.place.is_village()
      and (bill.halt.place != finish or (bill.is_cash_only and sum_of(bill) > 0)))
}

pub fn legs_of(budget: Budget) -> List<Leg> {
  claim if every visit in budget.visits {
    is_sensible(visit, budget.visits.last()?.bill.halt.place)
  } {
    shows_withdrawals(result, budget.visits)
  }

  // The village at the finish matters only if something there is paid in cash.
  finish = budget.visits.last()?.bill.halt.place
  cut_at_villages(budget.visits).filter(leg => leg.village != finish or leg.bills > 0)
}

spec fn due_at(visit: Visit) -> Int {
  if visit.bill.is_cash_only { sum_of(visit.bill) } else { 0 }
}

fn cut_at_villages(visits: [Visit]) -> List<Leg> {
  claim every leg in result {
    any visit in visits { starts_with(leg, visit) and leg.bills >= due_at(visit) }
  }

  claim every visit in visits {
    if visit.bill.halt.place.is_village() {
      any leg in result { starts_with(leg, visit) and leg.bills >= due_at(visit) }
    }
  }

  claim result.sum(leg => leg.withdrawal)
    == visits.sum(visit => if visit.bill.halt.place.is_village() { visit.withdrawal } else { 0 })

  var legs = List<Leg>()
  for visit in visits {
    place = visit.bill.halt.place
    if place.is_village() {
      if edit legs.last() is some(previous) { previous.until = place }
      on_arrival = visit.cash_before_paying() - visit.withdrawal
      legs.push(Leg { village: place, on_arrival, withdrawal: visit.withdrawal })
    }

    legs[legs.size - 1].bills += visit.bill.cash_due()
  }

  legs
}

// What's left at the end of the leg, beyond the reserve.
pub fn Leg.spare(self, reserve: Int) -> Int { @on_arrival + @withdrawal - @bills - reserve }

// Rounding up leaves less than one note over. A plan withdraws more than that only for later bills.
pub fn Leg.withdraws_ahead(self, reserve: Int) -> Bool {
  @withdrawal > 0 and @spare(reserve) >= note
}

// The family withdraws what the slips say, so those have to be the budget's own withdrawals.
pub proof fn slips_show_every_withdrawal(trip: Trip) {
  claim if budget_for(trip) returns budget and legs_of(budget) returns legs {
    shows_withdrawals(legs, budget.visits)
  }

  withdrawals_are_sensible(trip)
}
