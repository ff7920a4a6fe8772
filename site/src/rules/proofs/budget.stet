part of budget

proof fn stops_stand_for_visits(trip: Trip, stops: [Stop], visits: [Visit], from_home: Int) {
  require stops.size == visits.size
  require every i, visit in visits {
    stops[i].limit == limit_at(trip, visit.bill.place)
      and stops[i].due == owed_in_cash(trip, visit.bill)
  }

  claim if cash.must_fall_short(trip.wallet.in_pocket + from_home, stops, trip.wallet.reserve) {
    is_too_little(trip, visits, from_home)
  }
}

proof fn walkers_add_up_by_place(walkers: [Walker], places: [Place]) {
  claim walkers.sum(walker => part_of_total(walker, places))
    == places.sum(place => charged_at(walkers, place)) + walkers.sum(walker => walker.fee_due())

  sum_by_rows_or_columns(
    walkers,
    places,
    (walker, place) => walker.cost_at(place, walker.is_member()),
    walker => part_of_total(walker, places) - walker.fee_due(),
    place => charged_at(walkers, place),
  )
}

proof fn extras_add_up_by_place(extras: [Extra], places: [Place]) {
  require every place: Place { places.count(other => other == place) <= 1 }
  claim extras_along(extras, places) == places.sum(place => extras_at(extras, place))

  prove every extra in extras {
    places.sum(place => if extra.place == place { extra.amount } else { 0 })
      == (if places.has(extra.place) { extra.amount } else { 0 })
  } by {
    extra_is_billed_once(extra, places)
  }

  sum_by_rows_or_columns(
    extras,
    places,
    (extra, place) => if extra.place == place { extra.amount } else { 0 },
    extra => if places.has(extra.place) { extra.amount } else { 0 },
    place => extras_at(extras, place),
  )
}

proof fn extra_is_billed_once(extra: Extra, places: [Place]) {
  require places.count(other => other == extra.place) <= 1
  claim places.sum(place => if extra.place == place { extra.amount } else { 0 })
    == (if places.has(extra.place) { extra.amount } else { 0 })

  if places.size > 0 { extra_is_billed_once(extra, places[1..]) }
}

proof fn bills_add_up(trip: Trip, visits: [Visit], places: [Place]) {
  spec from_start = [trip.section.start] + places

  require every place: Place { from_start.count(other => other == place) <= 1 }
  require visits.size == places.size + 1
  require sum_of(visits[0].bill) == extras_at(trip.extras, trip.section.start)
  require every i, place in places {
    sum_of(visits[i + 1].bill) == charged_at(trip.walkers, place) + extras_at(trip.extras, place)
  }

  claim visits.sum(visit => sum_of(visit.bill)) + trip.walkers.sum(walker => walker.fee_due())
    == trip.walkers.sum(walker => part_of_total(walker, places))
      + extras_along(trip.extras, from_start)

  sums_are_equal(
    places,
    place => charged_at(trip.walkers, place) + extras_at(trip.extras, place),
    visits[1..],
    visit => sum_of(visit.bill),
  )
  walkers_add_up_by_place(trip.walkers, places)
  extras_add_up_by_place(trip.extras, from_start)
}

proof fn sums_are_equal<A: Exact, B: Exact>(
  these: [A],
  this_term: fn(A) -> Int,
  those: [B],
  that_term: fn(B) -> Int,
) {
  require these.size == those.size
  require every i, item in these { this_term(item) == that_term(those[i]) }
  claim these.sum(this_term) == those.sum(that_term)
}
