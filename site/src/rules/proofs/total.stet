part of total

proof fn walkers_add_up_by_halt(walkers: [Walker], halts: [Halt], tip: Tip) {
  claim walkers.sum(walker => part_of_total(walker, halts, tip))
    == halts.sum(halt => charged_at(walkers, halt, tip)) + walkers.sum(walker => walker.fee_due())

  sum_by_rows_or_columns(
    walkers,
    halts,
    (walker, halt) => walker.cost_at(halt, walker.is_member(), tip),
    walker => part_of_total(walker, halts, tip) - walker.fee_due(),
    halt => charged_at(walkers, halt, tip),
  )
}

proof fn extras_add_up_by_halt(extras: [Extra], section: Section, halts: [Halt]) {
  require every halt: Halt { halts.count(other => other == halt) <= 1 }
  require every halt: Halt { halts.has(halt) == section.counts_extras_at(halt) }
  claim extras_along(extras, section) == halts.sum(halt => extras_at(extras, halt))

  sum_by_rows_or_columns(
    extras,
    halts,
    (extra, halt) => if extra.halt() == halt { extra.amount } else { 0 },
    extra => if halts.has(extra.halt()) { extra.amount } else { 0 },
    halt => extras_at(extras, halt),
  )
}

proof fn bills_add_up(trip: Trip, visits: [Visit], halts: [Halt]) {
  spec with_picks = halts.filter(halt => trip.section.counts_picks_at(halt))
  spec with_extras = halts.filter(halt => trip.section.counts_extras_at(halt))

  require every halt: Halt { halts.count(other => other == halt) <= 1 }
  require every halt: Halt {
    if trip.section.counts_extras_at(halt) { halts.has(halt) }
  }

  require visits.size == halts.size
  require every i, halt in halts { sum_of(visits[i].bill) == owed_at(trip, halt) }

  claim visits.sum(visit => sum_of(visit.bill)) + trip.walkers.sum(walker => walker.fee_due())
    == trip.walkers.sum(walker => part_of_total(walker, with_picks, trip.tip))
      + extras_along(trip.extras, trip.section)

  sums_are_equal(halts, halt => owed_at(trip, halt), visits, visit => sum_of(visit.bill))
  walkers_add_up_by_halt(trip.walkers, with_picks, trip.tip)
  extras_add_up_by_halt(trip.extras, trip.section, with_extras)
}

spec fn owed_at(trip: Trip, halt: Halt) -> Int {
  charged = if trip.section.counts_picks_at(halt) {
    charged_at(trip.walkers, halt, trip.tip)
  } else {
    0
  }

  charged + (if trip.section.counts_extras_at(halt) { extras_at(trip.extras, halt) } else { 0 })
}

proof fn sums_are_equal<A: Exact, B: Exact>(
  these: [A],
  this_term: fn(A) -> Int,
  those: [B],
  that_term: fn(B) -> Int,
) {
  require these.size == those.size
  require every i, item in these { this_term(item) == that_term(those[i]) }
  claim these.sum(this_term) == those.sum(that_term)
}
