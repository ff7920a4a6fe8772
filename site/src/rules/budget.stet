// The whole walk's bills, each with the withdrawal that comes before it.
import ./bill { Bill, bill_at }
import ./cash { Stop, note }
import ./money { Cents }
import ./trail { Place }
import ./trip { Extra, Trip }
import ./walker { part_of_total }

pub data Visit { bill: Bill, withdrawal: Cents, cash_left: Int }

// The first visit is to the village that the walk starts from, where there's nothing to pay.
pub data Budget { from_home: Cents, visits: List<Visit> }

// What can't be paid by card. It's written apart from Bill.cash_due, which it checks.
spec fn owed_in_cash(trip: Trip, bill: Bill) -> Int {
  card_works = bill.place.takes_cards and not trip.broken_readers.has(bill.place)
  if card_works { 0 } else { bill.total() }
}

pub fn budget_for(trip: Trip) -> Budget {
  spec visits = result.visits
  spec places = trip.section.places()

  // No place's bill is left out.
  claim visits.size == places.size + 1 and visits[0].bill.place == trip.section.start
  claim every i, place in places { visits[i + 1].bill == bill_at(trip, place) }

  // Each withdrawal can really be made.
  claim every visit in visits {
    place = visit.bill.place
    has_machine = place.is_village() and not trip.broken_machines.has(place)
    visit.withdrawal % note == 0
      and visit.withdrawal <= (if has_machine { trip.wallet.limit } else { 0 })
  }

  // The cash that's left is what there was, plus the withdrawal, less the bill.
  claim every i, visit in visits {
    before = if i == 0 { trip.wallet.in_pocket + result.from_home } else { visits[i - 1].cash_left }
    visit.cash_left == before + visit.withdrawal - owed_in_cash(trip, visit.bill)
  }

  claim every visit in visits { visit.cash_left >= trip.wallet.reserve }

  bills = bills_for(trip)
  stops = bills.map(bill => stop_for(trip, bill))
  plan = cash.plan(stops, trip.wallet.in_pocket, trip.wallet.reserve)
  var cash_left: Int = trip.wallet.in_pocket + plan.from_home, followed = List<Visit>()
  for i, bill in bills {
    invariant followed.size == i and every done in 0..i { followed[done].bill == bills[done] }
    invariant cash_left
      == cash.cash_after(trip.wallet.in_pocket + plan.from_home, plan.withdrawals, stops, i)
    invariant cash_left
      == (if i == 0 { trip.wallet.in_pocket + plan.from_home } else { followed[i - 1].cash_left })

    cash_left += plan.withdrawals[i] - bill.cash_due()
    followed.push(Visit { bill, withdrawal: plan.withdrawals[i], cash_left })
  }

  Budget { from_home: plan.from_home, visits: followed }
}

fn bills_for(trip: Trip) -> List<Bill> {
  claim result.size == trip.section.places().size + 1 and result[0].place == trip.section.start
  claim every i, place in trip.section.places() { result[i + 1] == bill_at(trip, place) }
  claim every bill in result { bill.is_cash_only == trip.is_cash_only(bill.place) }

  start = trip.section.start
  [Bill { place: start, is_cash_only: trip.is_cash_only(start) }]
    + trip.section.places().map(place => bill_at(trip, place))
}

fn stop_for(trip: Trip, bill: Bill) -> Stop {
  limit = if trip.can_withdraw(bill.place) { trip.wallet.limit } else { 0 }
  Stop { limit, due: bill.cash_due() }
}

pub fn Budget.cash_spent(self) -> Int { @visits.sum(visit => visit.bill.cash_due()) }

pub fn Budget.withdrawn(self) -> Int { @visits.sum(visit => visit.withdrawal) }

// The cash in hand between the machine and the bill.
pub fn Visit.cash_before_paying(self) -> Int { @cash_left + @bill.cash_due() }

pub fn Budget.most_carried(self) -> Int {
  @visits.map(visit => visit.cash_before_paying()).max() else 0
}

pub spec fn extras_at(extras: [Extra], places: [Place]) -> Int {
  extras.sum(extra => if places.has(extra.place) { extra.amount } else { 0 })
}

// Every bill, in cash or by card, and the fees of those who are joining.
pub fn total_cost(trip: Trip) -> Int {
  spec walked = trip.section.places()
  claim result
    == trip.walkers.sum(walker => part_of_total(walker, walked)) + extras_at(trip.extras, walked)

  places = trip.section.places()
  extras = trip.extras.filter(extra => places.has(extra.place))
  trip.walkers.sum(walker => walker.cost_with_fee(places)) + extras.sum(extra => extra.amount)
}
