// What budget_for promises, and then what follows from that about days, nights and expenses. The
// spec functions here check the code in budget.stet, so they mustn't be merged with it.
part of budget

// No bill is left out.
spec fn has_every_bill(trip: Trip, visits: [Visit]) -> Bool {
  halts = trip.section.halts()
  visits.size == halts.size
    and every i, halt in halts { visits[i].bill == bill_paid_at(trip, halt) }
}

pub spec fn is_in_order(visits: [Visit]) -> Bool {
  every later in 0..visits.size {
    every earlier in 0..later { visits[earlier].bill.halt.is_before(visits[later].bill.halt) }
  }
}

spec fn card_works(trip: Trip, place: Place) -> Bool {
  place.takes_cards and not trip.broken_readers.has(place)
}

// A bill is marked as cash only exactly when a card wouldn't work there.
spec fn marks_cash_only_bills(trip: Trip, visits: [Visit]) -> Bool {
  every visit in visits {
    visit.bill.is_cash_only != card_works(trip, visit.bill.halt.place)
  }
}

// The most that can be withdrawn at a place in a day. It's written apart from stop_for, which it
// checks.
spec fn limit_at(trip: Trip, place: Place) -> Int {
  has_machine = place.kind is :trailhead | :village and not trip.broken_machines.has(place)
  if has_machine { trip.wallet.limit } else { 0 }
}

spec fn can_make_each_withdrawal(trip: Trip, visits: [Visit]) -> Bool {
  every visit in visits {
    visit.withdrawal % 10_00 == 0 and visit.withdrawal <= limit_at(trip, visit.bill.halt.place)
  }
}

// What can't be paid by card. It's written apart from Bill.cash_due, which it checks.
spec fn owed_in_cash(trip: Trip, bill: Bill) -> Int {
  if card_works(trip, bill.halt.place) { 0 } else { sum_of(bill) }
}

// The cash that's left is what there was, plus the withdrawal, less the bill.
spec fn accounts_for_the_cash(trip: Trip, budget: Budget) -> Bool {
  cash_at_start = trip.wallet.in_pocket + budget.from_home
  every i, visit in budget.visits {
    before = if i == 0 { cash_at_start } else { budget.visits[i - 1].cash_left }
    visit.cash_left == before + visit.withdrawal - owed_in_cash(trip, visit.bill)
  }
}

spec fn keeps_the_reserve(trip: Trip, visits: [Visit]) -> Bool {
  every visit in visits { visit.cash_left >= trip.wallet.reserve }
}

// If any cash is fetched, less than €10 comes home on top of the reserve.
spec fn ends_with_no_spare_note(trip: Trip, budget: Budget) -> Bool {
  visits = budget.visits
  (budget.from_home == 0 and every visit in visits { visit.withdrawal == 0 })
    or visits[visits.size - 1].cash_left < trip.wallet.reserve + 10_00
}

// How the cash changes at a visit if the machine gives all the notes that it can, or is `unused`.
spec fn gain_at_best(trip: Trip, visit: Visit, unused: Place?) -> Int {
  place = visit.bill.halt.place
  most = if place == unused { 0 } else { limit_at(trip, place) / 10_00 * 10_00 }
  most - owed_in_cash(trip, visit.bill)
}

// With this much from home, some bill would eat into the reserve whatever was withdrawn.
spec fn is_too_little(trip: Trip, visits: [Visit], from_home: Int, unused: Place?) -> Bool {
  any count in 1..=visits.size {
    gained = visits[..count].sum(visit => gain_at_best(trip, visit, unused))
    trip.wallet.in_pocket + from_home + gained < trip.wallet.reserve
  }
}

// Cash is brought from home only as far as the working machines can't supply it in time.
spec fn brings_least_from_home(trip: Trip, budget: Budget) -> Bool {
  budget.from_home == 0 or is_too_little(trip, budget.visits, budget.from_home - 10_00, none)
}

// With €10 less after this visit, a bill would eat into the reserve, there or further on, whatever
// was withdrawn in later villages.
spec fn is_all_needed(trip: Trip, visit: Visit, ahead: [Visit]) -> Bool {
  visit.cash_left - 10_00 < trip.wallet.reserve
    or is_too_little(
      trip,
      ahead,
      visit.cash_left - 10_00 - trip.wallet.in_pocket,
      visit.bill.halt.place,
    )
}

// No note is carried that a later village could have given.
spec fn withdraws_in_latest_village(trip: Trip, visits: [Visit]) -> Bool {
  every i, visit in visits {
    visit.withdrawal == 0 or is_all_needed(trip, visit, visits[i + 1..])
  }
}

spec fn is_used_in_turn(trip: Trip, earlier: Visit, later: Visit) -> Bool {
  earlier.bill.halt.place != later.bill.halt.place
    or later.withdrawal == 0
    or earlier.withdrawal + 10_00 > trip.wallet.limit
}

// A village's later day is used only if the day before is at the limit.
spec fn withdraws_early_in_a_stay(trip: Trip, visits: [Visit]) -> Bool {
  every i in 1..visits.size { is_used_in_turn(trip, visits[i - 1], visits[i]) }
}

// It's written apart from Section.nights_at, which it checks.
spec fn is_stayed(section: Section, night: Halt) -> Bool {
  chosen = section.chosen_nights.get(night.place) else 1
  walks_on = night.place.km < section.finish.km
  night.place.kind is :hut | :village
    and section.start.km < night.place.km <= section.finish.km
    and (night.days_in < chosen or (night.days_in == 0 and walks_on))
}

// The day that a place on the walk is reached, or a rest day there.
spec fn is_spent(section: Section, halt: Halt) -> Bool {
  is_reached = section.start.km <= halt.place.km <= section.finish.km
  (is_reached and halt.days_in == 0) or is_stayed(section, halt)
}

// There's a visit on each of those days, and on the morning after any night in a village but the
// last. Only the former have expenses, and a dairy or a cable car is billed once.
pub proof fn visits_follow_the_walk(trip: Trip, halt: Halt) {
  spec visits = budget_for(trip).visits
  spec wakes_in_village = halt.place.kind == :village
    and halt.place != trip.section.finish
    and halt.days_in > 0
    and is_stayed(trip.section, Halt { ..halt, days_in: halt.days_in - 1 })
  claim visits.count(visit => visit.bill.halt == halt)
    == (if is_spent(trip.section, halt) or wakes_in_village { 1 } else { 0 })
  claim every visit in visits {
    if visit.bill.halt == halt {
      (is_spent(trip.section, halt) or visit.bill.extras.is_empty())
        and (halt.place.kind is not :dairy | :lift or visit.bill == quote_at(trip, halt))
    }
  }

  halt_has_one_visit(visits, halt)
}

// Each night that's stayed has one bill, which goes by its own picks, and no other night has any.
pub proof fn each_night_is_billed_once(trip: Trip, night: Halt) {
  spec visits = budget_for(trip).visits

  require night.place.has_beds()

  claim if is_stayed(trip.section, night) { visits.count(visit => visit.bill.halt == night) == 1 }
  claim every visit in visits {
    if visit.bill.halt == night {
      if is_stayed(trip.section, night) {
        visit.bill == quote_at(trip, night)
      } else {
        visit.bill.shares.is_empty()
      }
    }
  }

  halt_has_one_visit(visits, night)
}

pub proof fn no_day_exceeds_the_limit(trip: Trip, day: Int) {
  spec visits = budget_for(trip).visits
  claim visits.sum(visit => withdrawn_on(trip.section, visit, day)) <= trip.wallet.limit

  withdrawals_keep_apart(trip.section, visits, trip.wallet.limit, day)
}

spec fn withdrawn_on(section: Section, visit: Visit, day: Int) -> Int {
  if section.day_of(visit.bill.halt) == day { visit.withdrawal } else { 0 }
}

// Wherever the family is, from the first village to the last, their own expenses there are on that
// day's bill. Unless a card works, they have the cash for those on top of the reserve.
pub proof fn every_expense_is_paid(trip: Trip, halt: Halt) {
  require is_spent(trip.section, halt)
  claim any visit in budget_for(trip).visits { visit.bill.halt == halt }
  claim every visit in budget_for(trip).visits {
    if visit.bill.halt == halt {
      spare = visit.cash_left + owed_in_cash(trip, visit.bill) - trip.wallet.reserve
      visit.bill.extras == trip.extras.filter(extra => extra.halt() == halt)
        and (card_works(trip, halt.place) or spare >= extras_at(trip.extras, halt))
    }
  }

  prove every visit in budget_for(trip).visits {
    sum_of(visit.bill) >= visit.bill.extras.sum(extra => extra.amount)
  }

  prove trip.extras.filter(extra => extra.halt() == halt).sum(extra => extra.amount)
    == extras_at(trip.extras, halt)
}
