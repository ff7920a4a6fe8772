part of budget

proof fn stops_stand_for_visits(trip: Trip, stops: [Stop], visits: [Visit], from_home: Int) {
  require stops.size == visits.size
  require every i, visit in visits {
    stops[i].limit == limit_at(trip, visit.bill.halt.place)
      and stops[i].due == owed_in_cash(trip, visit.bill)
  }

  claim if cash.must_fall_short(trip.wallet.in_pocket + from_home, stops, trip.wallet.reserve) {
    is_too_little(trip, visits, from_home)
  }
}

proof fn walkers_add_up_by_place(walkers: [Walker], halts: [Halt]) {
  claim walkers.sum(walker => part_of_total(walker, halts))
    == halts.sum(halt => charged_at(walkers, halt)) + walkers.sum(walker => walker.fee_due())

  sum_by_rows_or_columns(
    walkers,
    halts,
    (walker, halt) => walker.cost_at(halt, walker.is_member()),
    walker => part_of_total(walker, halts) - walker.fee_due(),
    halt => charged_at(walkers, halt),
  )
}

proof fn extras_add_up_by_place(extras: [Extra], halts: [Halt]) {
  require every halt: Halt { halts.count(other => other == halt) <= 1 }
  claim extras_along(extras, halts) == halts.sum(halt => extras_at(extras, halt))

  prove every extra in extras {
    halts.sum(halt => if extra.halt() == halt { extra.amount } else { 0 })
      == (if halts.has(extra.halt()) { extra.amount } else { 0 })
  } by {
    extra_is_billed_once(extra, halts)
  }

  sum_by_rows_or_columns(
    extras,
    halts,
    (extra, halt) => if extra.halt() == halt { extra.amount } else { 0 },
    extra => if halts.has(extra.halt()) { extra.amount } else { 0 },
    halt => extras_at(extras, halt),
  )
}

proof fn extra_is_billed_once(extra: Extra, halts: [Halt]) {
  require halts.count(other => other == extra.halt()) <= 1
  claim halts.sum(halt => if extra.halt() == halt { extra.amount } else { 0 })
    == (if halts.has(extra.halt()) { extra.amount } else { 0 })

  if halts.size > 0 { extra_is_billed_once(extra, halts[1..]) }
}

proof fn bills_add_up(trip: Trip, visits: [Visit], halts: [Halt]) {
  spec from_start = [arrival(trip.section.start)] + halts

  require every halt: Halt { from_start.count(other => other == halt) <= 1 }
  require visits.size == halts.size + 1
  require sum_of(visits[0].bill) == extras_at(trip.extras, arrival(trip.section.start))
  require every i, halt in halts {
    sum_of(visits[i + 1].bill) == charged_at(trip.walkers, halt) + extras_at(trip.extras, halt)
  }

  claim visits.sum(visit => sum_of(visit.bill)) + trip.walkers.sum(walker => walker.fee_due())
    == trip.walkers.sum(walker => part_of_total(walker, halts))
      + extras_along(trip.extras, from_start)

  sums_are_equal(
    halts,
    halt => charged_at(trip.walkers, halt) + extras_at(trip.extras, halt),
    visits[1..],
    visit => sum_of(visit.bill),
  )
  walkers_add_up_by_place(trip.walkers, halts)
  extras_add_up_by_place(trip.extras, from_start)
}

proof fn sums_are_equal<A: Exact, B: Exact>(
  these: [A],
  this_term: fn(A) -> Int,
  those: [B],
  that_term: fn(B) -> Int,
) {
  require these.size == those.size
  require every i, item in these { this_term(item) == that_term(those[i]) }
  claim these.sum(this_term) == those.sum(that_term)
}
