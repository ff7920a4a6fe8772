// What the whole walk costs.
import ./bill { charged_at, extras_at, sum_of }
import ./budget { Visit, budget_for }
import ./section { Halt, Section }
import ./tips { Tip }
import ./trip { Extra, Trip }
import ./walker { Walker, part_of_total }

part proofs/total

// Every bill, in cash or by card, and the fees of those who are joining.
pub fn total_cost(trip: Trip) -> Int {
  spec walked = trip.section.halts_with_picks()
  claim result
    == trip.walkers.sum(walker => part_of_total(walker, walked, trip.tip))
      + extras_along(trip.extras, trip.section)

  halts = trip.section.halts_with_picks()
  extras = trip.extras.filter(extra => trip.section.counts_extras_at(extra.halt()))
  trip.walkers.sum(walker => walker.cost_with_fee(halts, trip.tip))
    + extras.sum(extra => extra.amount)
}

pub spec fn extras_along(extras: [Extra], section: Section) -> Int {
  extras.sum(extra => if section.counts_extras_at(extra.halt()) { extra.amount } else { 0 })
}

// The total is added up by person, and the bills by place and day.
pub proof fn total_is_bills_and_fees(trip: Trip) {
  spec visits = budget_for(trip).visits
  claim total_cost(trip) == visits.sum(visit => sum_of(visit.bill)) + trip.fees()

  bills_add_up(trip, visits, trip.section.halts())
}
