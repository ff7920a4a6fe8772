// The whole walk's bills, each with the withdrawal that comes before it.
import ./bill { Bill, bill_paid_at, extras_at, quote_at, sum_of }
import ./cash { Stop }
import ./money { Cents }
import ./section { Halt, Section, days_keep_apart }
import ./trail { Place }
import ./trip { Trip }

part proofs/budget

pub data Visit { bill: Bill, withdrawal: Cents, cash_left: Int }

// The first visit is to the village that the walk starts from, where only extras are paid for. A
// stay has a visit for each day, and in a village one for the morning after, whose bill is empty.
pub data Budget { from_home: Cents, visits: List<Visit> }

spec fn card_works(trip: Trip, place: Place) -> Bool {
  place.takes_cards and not trip.broken_readers.has(place)
}

// What can't be paid by card. It's written apart from Bill.cash_due, which it checks.
spec fn owed_in_cash(trip: Trip, bill: Bill) -> Int {
  if card_works(trip, bill.halt.place) { 0 } else { sum_of(bill) }
}

// The most that can be withdrawn at a place in a day. It's written apart from stop_for, which it
// checks.
spec fn limit_at(trip: Trip, place: Place) -> Int {
  has_machine = place.kind is :trailhead | :village and not trip.broken_machines.has(place)
  if has_machine { trip.wallet.limit } else { 0 }
}

// How the cash changes at a visit if the machine gives all the notes that it can, or is `unused`.
spec fn gain_at_best(trip: Trip, visit: Visit, unused: Place?) -> Int {
  place = visit.bill.halt.place
  most = if place == unused { 0 } else { limit_at(trip, place) / 10_00 * 10_00 }
  most - owed_in_cash(trip, visit.bill)
}

// With this much from home, some bill would eat into the reserve whatever was withdrawn.
spec fn is_too_little(trip: Trip, visits: [Visit], from_home: Int, unused: Place?) -> Bool {
  any count in 1..=visits.size {
    gained = visits[..count].sum(visit => gain_at_best(trip, visit, unused))
    trip.wallet.in_pocket + from_home + gained < trip.wallet.reserve
  }
}

// With €10 less after this visit, a bill would eat into the reserve, there or further on, whatever
// was withdrawn in later villages.
spec fn is_all_needed(trip: Trip, visit: Visit, ahead: [Visit]) -> Bool {
  visit.cash_left - 10_00 < trip.wallet.reserve
    or is_too_little(
      trip,
      ahead,
      visit.cash_left - 10_00 - trip.wallet.in_pocket,
      visit.bill.halt.place,
    )
}

spec fn is_used_in_turn(trip: Trip, earlier: Visit, later: Visit) -> Bool {
  earlier.bill.halt.place != later.bill.halt.place
    or later.withdrawal == 0
    or earlier.withdrawal + 10_00 > trip.wallet.limit
}

pub spec fn is_in_order(visits: [Visit]) -> Bool {
  every later in 0..visits.size {
    every earlier in 0..later { visits[earlier].bill.halt.is_before(visits[later].bill.halt) }
  }
}

pub fn budget_for(trip: Trip) -> Budget {
  spec visits = result.visits
  spec halts = trip.section.halts()

  // No bill is left out.
  claim visits.size == halts.size
  claim every i, halt in halts { visits[i].bill == bill_paid_at(trip, halt) }

  claim is_in_order(visits)

  // A bill is marked as cash only exactly when a card wouldn't work there.
  claim every visit in visits {
    visit.bill.is_cash_only != card_works(trip, visit.bill.halt.place)
  }

  // Each withdrawal can really be made.
  claim every visit in visits {
    visit.withdrawal % 10_00 == 0 and visit.withdrawal <= limit_at(trip, visit.bill.halt.place)
  }

  // The cash that's left is what there was, plus the withdrawal, less the bill.
  claim every i, visit in visits {
    before = if i == 0 { trip.wallet.in_pocket + result.from_home } else { visits[i - 1].cash_left }
    visit.cash_left == before + visit.withdrawal - owed_in_cash(trip, visit.bill)
  }

  claim every visit in visits { visit.cash_left >= trip.wallet.reserve }

  // If any cash is fetched, less than €10 comes home on top of the reserve.
  claim (result.from_home == 0 and every visit in visits { visit.withdrawal == 0 })
    or visits[halts.size - 1].cash_left < trip.wallet.reserve + 10_00

  // Cash is brought from home only as far as the working machines can't supply it in time.
  claim result.from_home == 0 or is_too_little(trip, visits, result.from_home - 10_00, none)

  // No note is carried that a later village could have given.
  claim every i, visit in visits {
    visit.withdrawal == 0 or is_all_needed(trip, visit, visits[i + 1..])
  }

  // A village's later day is used only if the day before is at the limit.
  claim every i in 1..visits.size { is_used_in_turn(trip, visits[i - 1], visits[i]) }

  bills = bills_for(trip)
  stops = bills.map(bill => stop_for(trip, bill))
  plan = cash.plan(stops, trip.wallet.in_pocket, trip.wallet.reserve)
  var cash_left: Int = trip.wallet.in_pocket + plan.from_home, followed = List<Visit>()
  for i, bill in bills {
    invariant followed.size == i and every done in 0..i { followed[done].bill == bills[done] }
    invariant every done in 0..i { followed[done].withdrawal == plan.withdrawals[done] }
    invariant cash_left
      == cash.cash_after(trip.wallet.in_pocket + plan.from_home, plan.withdrawals, stops, i)
    invariant every done in 0..i {
      followed[done].cash_left == cash.cash_after(
        trip.wallet.in_pocket + plan.from_home,
        plan.withdrawals,
        stops,
        done + 1,
      )
    }

    invariant cash_left
      == (if i == 0 { trip.wallet.in_pocket + plan.from_home } else { followed[i - 1].cash_left })

    cash_left += plan.withdrawals[i] - bill.cash_due()
    followed.push(Visit { bill, withdrawal: plan.withdrawals[i], cash_left })
  }

  prove if plan.withdrawals.sum() == 0 {
    every amount in plan.withdrawals { amount == 0 }
  }

  proof stops_stand_for_visits(trip, stops, followed, plan.from_home - 10_00, none)
  prove every i, visit in followed {
    visit.withdrawal == 0 or is_all_needed(trip, visit, followed[i + 1..])
  } by {
    stops_stand_for_visits(
      trip,
      stops[i + 1..],
      followed[i + 1..],
      visit.cash_left - 10_00 - trip.wallet.in_pocket,
      visit.bill.halt.place,
    )
  }

  Budget { from_home: plan.from_home, visits: followed }
}

// It's written apart from Section.nights_at, which it checks.
spec fn is_stayed(section: Section, night: Halt) -> Bool {
  chosen = section.chosen_nights.get(night.place) else 1
  walks_on = night.place.km < section.finish.km
  night.place.kind is :hut | :village
    and section.start.km < night.place.km <= section.finish.km
    and (night.days_in < chosen or (night.days_in == 0 and walks_on))
}

// The day that a place on the walk is reached, or a rest day there.
spec fn is_spent(section: Section, halt: Halt) -> Bool {
  is_reached = section.start.km <= halt.place.km <= section.finish.km
  (is_reached and halt.days_in == 0) or is_stayed(section, halt)
}

// There's a visit on each of those days, and on the morning after any night in a village but the
// last. Only the former have expenses, and a dairy or a cable car is billed once.
pub proof fn visits_follow_the_walk(trip: Trip, halt: Halt) {
  spec visits = budget_for(trip).visits
  spec wakes_in_village = halt.place.kind == :village
    and halt.place != trip.section.finish
    and halt.days_in > 0
    and is_stayed(trip.section, Halt { ..halt, days_in: halt.days_in - 1 })
  claim visits.count(visit => visit.bill.halt == halt)
    == (if is_spent(trip.section, halt) or wakes_in_village { 1 } else { 0 })
  claim every visit in visits {
    if visit.bill.halt == halt {
      (is_spent(trip.section, halt) or visit.bill.extras.is_empty())
        and (halt.place.kind is not :dairy | :lift or visit.bill == quote_at(trip, halt))
    }
  }

  halt_has_one_visit(visits, halt)
}

// Each night that's stayed has one bill, which goes by its own picks, and no other night has any.
pub proof fn each_night_is_billed_once(trip: Trip, night: Halt) {
  spec visits = budget_for(trip).visits

  require night.place.has_beds()

  claim if is_stayed(trip.section, night) { visits.count(visit => visit.bill.halt == night) == 1 }
  claim every visit in visits {
    if visit.bill.halt == night {
      if is_stayed(trip.section, night) {
        visit.bill == quote_at(trip, night)
      } else {
        visit.bill.shares.is_empty()
      }
    }
  }

  halt_has_one_visit(visits, night)
}

pub proof fn no_day_exceeds_the_limit(trip: Trip, day: Int) {
  spec visits = budget_for(trip).visits
  claim visits.sum(visit => withdrawn_on(trip.section, visit, day)) <= trip.wallet.limit

  withdrawals_keep_apart(trip.section, visits, trip.wallet.limit, day)
}

spec fn withdrawn_on(section: Section, visit: Visit, day: Int) -> Int {
  if section.day_of(visit.bill.halt) == day { visit.withdrawal } else { 0 }
}

// Wherever the family is, from the first village to the last, their own expenses there are on that
// day's bill. Unless a card works, they have the cash for those on top of the reserve.
pub proof fn every_expense_is_paid(trip: Trip, halt: Halt) {
  require is_spent(trip.section, halt)
  claim any visit in budget_for(trip).visits { visit.bill.halt == halt }
  claim every visit in budget_for(trip).visits {
    if visit.bill.halt == halt {
      spare = visit.cash_left + owed_in_cash(trip, visit.bill) - trip.wallet.reserve
      visit.bill.extras == trip.extras.filter(extra => extra.halt() == halt)
        and (card_works(trip, halt.place) or spare >= extras_at(trip.extras, halt))
    }
  }

  prove every visit in budget_for(trip).visits {
    sum_of(visit.bill) >= visit.bill.extras.sum(extra => extra.amount)
  }

  prove trip.extras.filter(extra => extra.halt() == halt).sum(extra => extra.amount)
    == extras_at(trip.extras, halt)
}

fn bills_for(trip: Trip) -> List<Bill> {
  claim result.size == trip.section.halts().size
  claim every i, halt in trip.section.halts() { result[i] == bill_paid_at(trip, halt) }
  claim every bill in result { bill.is_cash_only == trip.is_cash_only(bill.halt.place) }

  trip.section.halts().map(halt => bill_paid_at(trip, halt))
}

fn stop_for(trip: Trip, bill: Bill) -> Stop {
  limit = if trip.can_withdraw(bill.halt.place) { trip.wallet.limit } else { 0 }
  Stop { place: Int(bill.halt.place), limit, due: bill.cash_due() }
}

pub fn Budget.cash_spent(self) -> Int { @visits.sum(visit => visit.bill.cash_due()) }

pub fn Budget.withdrawn(self) -> Int { @visits.sum(visit => visit.withdrawal) }

// The cash in hand between the machine and the bill.
pub fn Visit.cash_before_paying(self) -> Int { @cash_left + @bill.cash_due() }

pub fn Budget.most_carried(self) -> Int {
  @visits.map(visit => visit.cash_before_paying()).max() else 0
}
