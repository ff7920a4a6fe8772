// The whole walk's bills, each with the withdrawal that comes before it.
import ./bill { Bill, bill_on_walk, charged_at, extras_at, sum_of }
import ./cash { Stop }
import ./money { Cents }
import ./trail { Halt, Place, Section }
import ./trip { Extra, Trip }
import ./walker { Walker, part_of_total }

part proofs/budget

pub data Visit { bill: Bill, withdrawal: Cents, cash_left: Int }

// The first visit is to the village that the walk starts from, where only extras are paid for.
pub data Budget { from_home: Cents, visits: List<Visit> }

spec fn card_works(trip: Trip, place: Place) -> Bool {
  place.takes_cards and not trip.broken_readers.has(place)
}

// What can't be paid by card. It's written apart from Bill.cash_due, which it checks.
spec fn owed_in_cash(trip: Trip, bill: Bill) -> Int {
  if card_works(trip, bill.halt.place) { 0 } else { sum_of(bill) }
}

// The most that can be withdrawn at a place in a day. It's written apart from stop_for, which it
// checks.
spec fn limit_at(trip: Trip, place: Place) -> Int {
  has_machine = place.kind is :trailhead | :village and not trip.broken_machines.has(place)
  if has_machine { trip.wallet.limit } else { 0 }
}

// How the cash changes at a visit if the machine gives all the notes that it can, or is `unused`.
spec fn gain_at_best(trip: Trip, visit: Visit, unused: Place?) -> Int {
  place = visit.bill.halt.place
  most = if place == unused { 0 } else { limit_at(trip, place) / 10_00 * 10_00 }
  most - owed_in_cash(trip, visit.bill)
}

// With this much from home, some bill would eat into the reserve whatever was withdrawn.
spec fn is_too_little(trip: Trip, visits: [Visit], from_home: Int, unused: Place?) -> Bool {
  any count in 1..=visits.size {
    gained = visits[..count].sum(visit => gain_at_best(trip, visit, unused))
    trip.wallet.in_pocket + from_home + gained < trip.wallet.reserve
  }
}

// With €10 less after this visit, a bill would eat into the reserve, there or further on, whatever
// was withdrawn in later villages.
spec fn is_all_needed(trip: Trip, visit: Visit, ahead: [Visit]) -> Bool {
  visit.cash_left - 10_00 < trip.wallet.reserve
    or is_too_little(
      trip,
      ahead,
      visit.cash_left - 10_00 - trip.wallet.in_pocket,
      visit.bill.halt.place,
    )
}

pub fn budget_for(trip: Trip) -> Budget {
  spec visits = result.visits
  spec halts = trip.section.halts()

  // No halt's bill is left out.
  claim visits.size == halts.size
  claim every i, halt in halts { visits[i].bill == bill_on_walk(trip, halt) }

  // A bill is marked as cash only exactly when a card wouldn't work there.
  claim every visit in visits {
    visit.bill.is_cash_only != card_works(trip, visit.bill.halt.place)
  }

  // Each withdrawal can really be made.
  claim every visit in visits {
    visit.withdrawal % 10_00 == 0 and visit.withdrawal <= limit_at(trip, visit.bill.halt.place)
  }

  // The cash that's left is what there was, plus the withdrawal, less the bill.
  claim every i, visit in visits {
    before = if i == 0 { trip.wallet.in_pocket + result.from_home } else { visits[i - 1].cash_left }
    visit.cash_left == before + visit.withdrawal - owed_in_cash(trip, visit.bill)
  }

  claim every visit in visits { visit.cash_left >= trip.wallet.reserve }

  // If any cash is fetched, less than €10 comes home on top of the reserve.
  claim (result.from_home == 0 and every visit in visits { visit.withdrawal == 0 })
    or visits[halts.size - 1].cash_left < trip.wallet.reserve + 10_00

  // Cash is brought from home only as far as the working machines can't supply it in time.
  claim result.from_home == 0 or is_too_little(trip, visits, result.from_home - 10_00, none)

  // No note is carried that a later village could have given.
  claim every i, visit in visits {
    visit.withdrawal == 0 or is_all_needed(trip, visit, visits[i + 1..])
  }

  bills = bills_for(trip)
  stops = bills.map(bill => stop_for(trip, bill))
  plan = cash.plan(stops, trip.wallet.in_pocket, trip.wallet.reserve)
  var cash_left: Int = trip.wallet.in_pocket + plan.from_home, followed = List<Visit>()
  for i, bill in bills {
    invariant followed.size == i and every done in 0..i { followed[done].bill == bills[done] }
    invariant every done in 0..i { followed[done].withdrawal == plan.withdrawals[done] }
    invariant cash_left
      == cash.cash_after(trip.wallet.in_pocket + plan.from_home, plan.withdrawals, stops, i)
    invariant every done in 0..i {
      followed[done].cash_left == cash.cash_after(
        trip.wallet.in_pocket + plan.from_home,
        plan.withdrawals,
        stops,
        done + 1,
      )
    }

    invariant cash_left
      == (if i == 0 { trip.wallet.in_pocket + plan.from_home } else { followed[i - 1].cash_left })

    cash_left += plan.withdrawals[i] - bill.cash_due()
    followed.push(Visit { bill, withdrawal: plan.withdrawals[i], cash_left })
  }

  prove if plan.withdrawals.sum() == 0 {
    every amount in plan.withdrawals { amount == 0 }
  }

  proof stops_stand_for_visits(trip, stops, followed, plan.from_home - 10_00, none)
  prove every i, visit in followed {
    visit.withdrawal == 0 or is_all_needed(trip, visit, followed[i + 1..])
  } by {
    stops_stand_for_visits(
      trip,
      stops[i + 1..],
      followed[i + 1..],
      visit.cash_left - 10_00 - trip.wallet.in_pocket,
      visit.bill.halt.place,
    )
  }

  Budget { from_home: plan.from_home, visits: followed }
}

// Wherever the family is, from the first village to the last, their own expenses there are on the
// bill. Unless a card works, they have the cash for those on top of the reserve.
pub proof fn every_expense_is_paid(trip: Trip, halt: Halt) {
  require trip.section.is_billed(halt)
  claim any visit in budget_for(trip).visits { visit.bill.halt == halt }
  claim every visit in budget_for(trip).visits {
    if visit.bill.halt == halt {
      spare = visit.cash_left + owed_in_cash(trip, visit.bill) - trip.wallet.reserve
      visit.bill.extras == trip.extras.filter(extra => extra.halt() == halt)
        and (card_works(trip, halt.place) or spare >= extras_at(trip.extras, halt))
    }
  }

  prove every visit in budget_for(trip).visits {
    sum_of(visit.bill) >= visit.bill.extras.sum(extra => extra.amount)
  }

  prove trip.extras.filter(extra => extra.halt() == halt).sum(extra => extra.amount)
    == extras_at(trip.extras, halt)
}

fn bills_for(trip: Trip) -> List<Bill> {
  claim result.size == trip.section.halts().size
  claim every i, halt in trip.section.halts() { result[i] == bill_on_walk(trip, halt) }
  claim every bill in result { bill.is_cash_only == trip.is_cash_only(bill.halt.place) }

  trip.section.halts().map(halt => bill_on_walk(trip, halt))
}

fn stop_for(trip: Trip, bill: Bill) -> Stop {
  limit = if trip.can_withdraw(bill.halt.place) { trip.wallet.limit } else { 0 }
  Stop { place: Int(bill.halt.place), limit, due: bill.cash_due() }
}

pub fn Budget.cash_spent(self) -> Int { @visits.sum(visit => visit.bill.cash_due()) }

pub fn Budget.withdrawn(self) -> Int { @visits.sum(visit => visit.withdrawal) }

// The cash in hand between the machine and the bill.
pub fn Visit.cash_before_paying(self) -> Int { @cash_left + @bill.cash_due() }

pub fn Budget.most_carried(self) -> Int {
  @visits.map(visit => visit.cash_before_paying()).max() else 0
}

pub spec fn extras_along(extras: [Extra], section: Section) -> Int {
  extras.sum(extra => if section.is_billed(extra.halt()) { extra.amount } else { 0 })
}

// Every bill, in cash or by card, and the fees of those who are joining.
pub fn total_cost(trip: Trip) -> Int {
  spec walked = trip.section.priced_halts()
  claim result
    == trip.walkers.sum(walker => part_of_total(walker, walked))
      + extras_along(trip.extras, trip.section)

  halts = trip.section.priced_halts()
  extras = trip.extras.filter(extra => trip.section.is_billed(extra.halt()))
  trip.walkers.sum(walker => walker.cost_with_fee(halts)) + extras.sum(extra => extra.amount)
}

// The total is added up by person, and the bills by halt.
pub proof fn total_is_bills_and_fees(trip: Trip) {
  spec visits = budget_for(trip).visits
  claim total_cost(trip) == visits.sum(visit => sum_of(visit.bill)) + trip.fees()

  bills_add_up(trip, visits, trip.section.halts())
}
