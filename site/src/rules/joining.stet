// What happens to the family's whole budget when guests join the club.
import ./bill { bill_at }
import ./budget { total_cost }
import ./club { advise, as_advised, could_be, is_advised }
import ./trail { Place }
import ./trip { Trip }
import ./walker { Walker, part_of_total }

// The two trips differ only in that the guest at this position is joining.
spec fn one_joins(before: Trip, after: Trip, who: Int) -> Bool {
  0 <= who < before.walkers.size
    and before.walkers[who].membership == :guest
    and identical(after, Trip { ..before, walkers: after.walkers })
    and identical(after.walkers, before.walkers.with_item_at(who, Walker {
      ..before.walkers[who],
      membership: :joining,
    }))
}

pub proof fn nobody_else_is_affected(before: Trip, after: Trip, who: Int, place: Place) {
  require one_joins(before, after, who)
  claim every other in 0..before.walkers.size {
    other == who or bill_at(after, place).shares[other] == bill_at(before, place).shares[other]
  }
}

pub proof fn advice_is_right(before: Trip, after: Trip, who: Int) {
  require one_joins(before, after, who)

  spec advice = advise(before.walkers[who], before.section.places())
  claim total_cost(before) - total_cost(after) == advice.savings - advice.fee
  claim advice.is_recommended == (total_cost(after) < total_cost(before))
}

// The two trips differ only in which of those who aren't yet members are joining.
spec fn differ_in_who_joins(trip: Trip, other: Trip) -> Bool {
  identical(other, Trip { ..trip, walkers: other.walkers })
    and other.walkers.size == trip.walkers.size
    and every i, walker in trip.walkers { could_be(walker, other.walkers[i]) }
}

// The other trip may be this one, so following the advice never raises the total.
pub proof fn no_choice_beats_the_advice(trip: Trip, other: Trip) {
  require differ_in_who_joins(trip, other)
  claim total_cost(as_advised(trip)) <= total_cost(other)

  spec advised = as_advised(trip)
  spec places = trip.section.places()
  prove every i, walker in advised.walkers {
    part_of_total(walker, places) <= part_of_total(other.walkers[i], places)
  } by {
    advice_is_best_for_one(trip.walkers[i], walker, other.walkers[i], places)
  }
}

proof fn advice_is_best_for_one(walker: Walker, advised: Walker, other: Walker, places: [Place]) {
  require is_advised(walker, advised, places) and could_be(walker, other)
  claim part_of_total(advised, places) <= part_of_total(other, places)

  part_with_membership(walker, advised, places)
  part_with_membership(walker, other, places)  // So both go by the same walker's costs.
}

proof fn part_with_membership(walker: Walker, changed: Walker, places: [Place]) {
  require identical(changed, Walker { ..walker, membership: changed.membership })
  claim part_of_total(changed, places)
    == places.sum(place => walker.cost_at(place, changed.is_member())) + changed.fee_due()
}
