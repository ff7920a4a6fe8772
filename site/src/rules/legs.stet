// The budget cut at each village, to explain where each withdrawal comes from.
import ./budget { Budget, Visit, budget_for }
import ./cash { note }
import ./section { Halt }
import ./trail { Place }
import ./trip { Trip }

part proofs/legs

pub data Withdrawal { key halt: Halt, amount: Int }

// A leg's bills begin with those of the whole stay in its own village, and stop short of those of
// the village in `until`.
pub data Leg {
  key village: Place,
  until: Place? = none,
  on_arrival: Int,
  withdrawals: List<Withdrawal> = [],
  bills: Int = 0,
}

pub fn Leg.withdrawn(self) -> Int { @withdrawals.sum(withdrawal => withdrawal.amount) }

fn withdrawal_at(visit: Visit) -> Withdrawal {
  Withdrawal { halt: visit.bill.halt, amount: visit.withdrawal }
}

spec fn listed(legs: [Leg]) -> [Withdrawal] { legs.flat_map(leg => leg.withdrawals) }

// Each withdrawal is listed once, in its turn, and under its own village.
spec fn shows_withdrawals(legs: [Leg], visits: [Visit]) -> Bool {
  made = visits.filter(visit => visit.withdrawal > 0).map(withdrawal_at)
  listed(legs) == made and every leg in legs {
    every withdrawal in leg.withdrawals { withdrawal.halt.place == leg.village }
  }
}

spec fn withdraws_in_villages(visits: [Visit]) -> Bool {
  every visit in visits { visit.withdrawal == 0 or visit.bill.halt.place.is_village() }
}

pub fn legs_of(budget: Budget) -> List<Leg> {
  claim if withdraws_in_villages(budget.visits) { shows_withdrawals(result, budget.visits) }

  finish = budget.visits.last()?.bill.halt.place
  legs = cut_at_villages(budget.visits)
  proof filter_flat_map(legs, leg => leg.matters(finish), leg => leg.withdrawals)
  legs.filter(leg => leg.matters(finish))
}

// The village at the finish matters only if cash changes hands there.
fn Leg.matters(self, finish: Place?) -> Bool {
  @village != finish or @bills > 0 or not @withdrawals.is_empty()
}

fn cut_at_villages(visits: [Visit]) -> List<Leg> {
  claim if withdraws_in_villages(visits) { shows_withdrawals(result, visits) }

  var legs = List<Leg>()
  for at, visit in visits {
    invariant if withdraws_in_villages(visits) { shows_withdrawals(legs, visits[..at]) }

    place = visit.bill.halt.place
    if place.is_village() and legs.last()?.village != place {
      if edit legs.last() is some(previous) { previous.until = place }
      legs.push(Leg { village: place, on_arrival: visit.cash_before_paying() - visit.withdrawal })
    }

    spec opened = legs
    edit leg = legs[legs.size - 1]
    leg.bills += visit.bill.cash_due()
    if visit.withdrawal > 0 { leg.withdrawals.push(withdrawal_at(visit)) }
    proof last_leg_grows(
      opened,
      legs,
      if visit.withdrawal > 0 { [withdrawal_at(visit)] } else { [] },
    )
  }

  legs
}

// What's left at the end of the leg, beyond the reserve.
pub fn Leg.spare(self, reserve: Int) -> Int { @on_arrival + @withdrawn() - @bills - reserve }

// Rounding up leaves less than one note over. A plan withdraws more than that only for later bills.
pub fn Leg.withdraws_ahead(self, reserve: Int) -> Bool {
  @withdrawn() > 0 and @spare(reserve) >= note
}

// The family withdraws what the slips say, so those have to be the budget's own withdrawals.
pub proof fn slips_show_every_withdrawal(trip: Trip) {
  claim if budget_for(trip) returns budget and legs_of(budget) returns legs {
    shows_withdrawals(legs, budget.visits)
  }
}
