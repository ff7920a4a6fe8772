part of budget

proof fn stops_stand_for_visits(
  trip: Trip,
  stops: [Stop],
  visits: [Visit],
  from_home: Int,
  unused: Place?,
) {
  require stops.size == visits.size
  require every i, visit in visits {
    stops[i].place == Int(visit.bill.halt.place)
      and stops[i].limit == limit_at(trip, visit.bill.halt.place)
      and stops[i].due == owed_in_cash(trip, visit.bill)
  }

  claim if cash.must_fall_short(
    trip.wallet.in_pocket + from_home,
    stops,
    trip.wallet.reserve,
    unused.map(place => Int(place)),
  ) {
    is_too_little(trip, visits, from_home, unused)
  }
}

proof fn halt_has_one_visit(visits: [Visit], halt: Halt) {
  require is_in_order(visits)
  claim visits.count(visit => visit.bill.halt == halt) <= 1

  if visits.size > 0 { halt_has_one_visit(visits[1..], halt) }
}

// If the first visit has a withdrawal on this day, every later one is on a later day.
proof fn withdrawals_keep_apart(section: Section, visits: [Visit], limit: Cents, day: Int) {
  require is_in_order(visits)
  require every visit in visits {
    halt = visit.bill.halt
    section.includes(halt) and visit.withdrawal <= (if halt.place.is_village() { limit } else { 0 })
  }

  claim visits.sum(visit => withdrawn_on(section, visit, day)) <= limit

  if visits.size > 0 {
    withdrawals_keep_apart(section, visits[1..], limit, day)
    if withdrawn_on(section, visits[0], day) > 0 {
      prove every visit in visits[1..] { withdrawn_on(section, visit, day) == 0 } by {
        days_keep_apart(section, visits[0].bill.halt, visit.bill.halt)
      }
    }
  }
}
