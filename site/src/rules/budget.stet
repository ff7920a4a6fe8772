// The whole walk's bills, each with the withdrawal that comes before it.
import ./bill { Bill, bill_paid_at, extras_at, quote_at, sum_of }
import ./cash { Stop }
import ./money { Cents }
import ./section { Halt, Section, days_keep_apart }
import ./trail { Place }
import ./trip { Trip }

part claims/budget, proofs/budget

pub data Visit { bill: Bill, withdrawal: Cents, cash_left: Int }

// The first visit is to the village that the walk starts from, where only extras are paid for. A
// stay has a visit for each day, and in a village one for the morning after, whose bill is empty.
pub data Budget { from_home: Cents, visits: List<Visit> }

pub fn budget_for(trip: Trip) -> Budget {
  claim has_every_bill(trip, result.visits)
  claim is_in_order(result.visits)
  claim marks_cash_only_bills(trip, result.visits)
  claim can_make_each_withdrawal(trip, result.visits)
  claim accounts_for_the_cash(trip, result)
  claim keeps_the_reserve(trip, result.visits)
  claim ends_with_no_spare_note(trip, result)
  claim brings_least_from_home(trip, result)
  claim withdraws_in_latest_village(trip, result.visits)
  claim withdraws_early_in_a_stay(trip, result.visits)

  bills = bills_for(trip)
  stops = bills.map(bill => stop_for(trip, bill))
  plan = cash.plan(stops, trip.wallet.in_pocket, trip.wallet.reserve)
  cash_at_start = trip.wallet.in_pocket + plan.from_home
  visits = visits_for(bills, plan.withdrawals, cash_at_start)
  proof plan_carries_over(trip, stops, plan, visits)
  Budget { from_home: plan.from_home, visits }
}

fn bills_for(trip: Trip) -> List<Bill> {
  claim result.size == trip.section.halts().size
  claim every i, halt in trip.section.halts() { result[i] == bill_paid_at(trip, halt) }
  claim every bill in result { bill.is_cash_only == trip.is_cash_only(bill.halt.place) }

  trip.section.halts().map(halt => bill_paid_at(trip, halt))
}

fn stop_for(trip: Trip, bill: Bill) -> Stop {
  limit = if trip.can_withdraw(bill.halt.place) { trip.wallet.limit } else { 0 }
  Stop { place: Int(bill.halt.place), limit, due: bill.cash_due() }
}

// Follows the cash from each withdrawal and bill to the next.
fn visits_for(bills: [Bill], withdrawals: [Cents], cash_at_start: Int) -> List<Visit> {
  claim result.size == bills.size and follows(result, bills, withdrawals, cash_at_start)

  var visits = List<Visit>(), cash_left = cash_at_start
  for i, bill in bills {
    invariant visits.size == i and follows(visits, bills, withdrawals, cash_at_start)
    invariant cash_left == cash_before(visits, i, cash_at_start)

    cash_left += withdrawals[i] - bill.cash_due()
    visits.push(Visit { bill, withdrawal: withdrawals[i], cash_left })
  }

  visits
}

pub fn Budget.cash_spent(self) -> Int { @visits.sum(visit => visit.bill.cash_due()) }

pub fn Budget.withdrawn(self) -> Int { @visits.sum(visit => visit.withdrawal) }

// The cash in hand between the machine and the bill.
pub fn Visit.cash_before_paying(self) -> Int { @cash_left + @bill.cash_due() }

pub fn Budget.most_carried(self) -> Int {
  @visits.map(visit => visit.cash_before_paying()).max() else 0
}
