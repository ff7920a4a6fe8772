part of budget

spec fn cash_before(visits: [Visit], at: Int, cash_at_start: Int) -> Int {
  if at == 0 { cash_at_start } else { visits[at - 1].cash_left }
}

// The visits are those of the first bills, each with its withdrawal and the cash that it leaves.
spec fn follows(visits: [Visit], bills: [Bill], withdrawals: [Cents], cash_at_start: Int) -> Bool {
  every i, visit in visits {
    due = if bills[i].is_cash_only { sum_of(bills[i]) } else { 0 }
    visit.bill == bills[i]
      and visit.withdrawal == withdrawals[i]
      and visit.cash_left == cash_before(visits, i, cash_at_start) + visit.withdrawal - due
  }
}

spec fn stand_for(trip: Trip, stops: [Stop], visits: [Visit]) -> Bool {
  stops.size == visits.size and every i, visit in visits {
    stops[i].place == Int(visit.bill.halt.place)
      and stops[i].limit == limit_at(trip, visit.bill.halt.place)
      and stops[i].due == owed_in_cash(trip, visit.bill)
  }
}

spec fn pays_each_stop(
  visits: [Visit],
  stops: [Stop],
  withdrawals: [Cents],
  at_start: Int,
) -> Bool {
  stops.size == visits.size == withdrawals.size and every i, visit in visits {
    visit.withdrawal == withdrawals[i]
      and visit.cash_left == cash_before(visits, i, at_start) + withdrawals[i] - stops[i].due
  }
}

// cash.plan makes its promises about stops. This turns them into promises about the visits.
proof fn plan_carries_over(trip: Trip, stops: [Stop], plan: cash.Plan, visits: [Visit]) {
  spec at_start = trip.wallet.in_pocket + plan.from_home

  require stand_for(trip, stops, visits)
    and pays_each_stop(visits, stops, plan.withdrawals, at_start)

  claim every i, visit in visits {
    visit.cash_left == cash.cash_after(at_start, plan.withdrawals, stops, i + 1)
  }

  claim if plan.withdrawals.sum() == 0 {
    every visit in visits { visit.withdrawal == 0 }
  }

  claim if cash.must_fall_short(at_start - 10_00, stops, trip.wallet.reserve, none) {
    is_too_little(trip, visits, plan.from_home - 10_00, none)
  }

  claim every i, visit in visits {
    if cash.is_needed(visit.cash_left, stops[i].place, stops[i + 1..], trip.wallet.reserve) {
      is_all_needed(trip, visit, visits[i + 1..])
    }
  }

  prove every i, visit in visits {
    if cash.is_needed(visit.cash_left, stops[i].place, stops[i + 1..], trip.wallet.reserve) {
      is_all_needed(trip, visit, visits[i + 1..])
    }
  } by {
    stops_stand_for_visits(
      trip,
      stops[i + 1..],
      visits[i + 1..],
      visit.cash_left - 10_00 - trip.wallet.in_pocket,
      visit.bill.halt.place,
    )
  }
}

proof fn stops_stand_for_visits(
  trip: Trip,
  stops: [Stop],
  visits: [Visit],
  from_home: Int,
  unused: Place?,
) {
  require stand_for(trip, stops, visits)
  claim if cash.must_fall_short(
    trip.wallet.in_pocket + from_home,
    stops,
    trip.wallet.reserve,
    unused.map(place => Int(place)),
  ) {
    is_too_little(trip, visits, from_home, unused)
  }
}

proof fn halt_has_one_visit(visits: [Visit], halt: Halt) {
  require is_in_order(visits)
  claim visits.count(visit => visit.bill.halt == halt) <= 1

  if visits.size > 0 { halt_has_one_visit(visits[1..], halt) }
}

// If the first visit has a withdrawal on this day, every later one is on a later day.
proof fn withdrawals_keep_apart(section: Section, visits: [Visit], limit: Cents, day: Int) {
  require is_in_order(visits)
  require every visit in visits {
    halt = visit.bill.halt
    section.includes(halt) and visit.withdrawal <= (if halt.place.is_village() { limit } else { 0 })
  }

  claim visits.sum(visit => withdrawn_on(section, visit, day)) <= limit

  if visits.size > 0 {
    withdrawals_keep_apart(section, visits[1..], limit, day)
    if withdrawn_on(section, visits[0], day) > 0 {
      prove every visit in visits[1..] { withdrawn_on(section, visit, day) == 0 } by {
        days_keep_apart(section, visits[0].bill.halt, visit.bill.halt)
      }
    }
  }
}
