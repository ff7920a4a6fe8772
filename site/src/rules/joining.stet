// What happens to the family's whole budget when guests join the club.
import ./bill { quote_at }
import ./club { advise, as_advised, could_be, is_advised }
import ./section { Halt }
import ./tips { Tip }
import ./total { total_cost }
import ./trip { Trip }
import ./walker { Walker, part_of_total }

// The two trips differ only in that the guest at this position is joining.
spec fn one_joins(before: Trip, after: Trip, who: Int) -> Bool {
  0 <= who < before.walkers.size
    and before.walkers[who].membership == :guest
    and identical(after, Trip { ..before, walkers: after.walkers })
    and identical(after.walkers, before.walkers.with_item_at(who, Walker {
      ..before.walkers[who],
      membership: :joining,
    }))
}

pub proof fn nobody_else_is_affected(before: Trip, after: Trip, who: Int, halt: Halt) {
  require one_joins(before, after, who)
  claim every other in 0..before.walkers.size {
    other == who or quote_at(after, halt).shares[other] == quote_at(before, halt).shares[other]
  }
}

pub proof fn advice_is_right(before: Trip, after: Trip, who: Int) {
  require one_joins(before, after, who)

  spec advice = advise(before.walkers[who], before.section.halts_with_picks(), before.tip)
  claim total_cost(before) - total_cost(after) == advice.savings - advice.fee
  claim advice.is_recommended == (total_cost(after) < total_cost(before))
}

// The two trips differ only in which of those who aren't yet members are joining.
spec fn differ_in_who_joins(trip: Trip, other: Trip) -> Bool {
  identical(other, Trip { ..trip, walkers: other.walkers })
    and other.walkers.size == trip.walkers.size
    and every i, walker in trip.walkers { could_be(walker, other.walkers[i]) }
}

// The other trip may be this one, so following the advice never raises the total.
pub proof fn no_choice_beats_the_advice(trip: Trip, other: Trip) {
  require differ_in_who_joins(trip, other)
  claim total_cost(as_advised(trip)) <= total_cost(other)

  spec advised = as_advised(trip)
  spec halts = trip.section.halts_with_picks()
  prove every i, walker in advised.walkers {
    part_of_total(walker, halts, trip.tip) <= part_of_total(other.walkers[i], halts, trip.tip)
  } by {
    advice_is_best_for_one(trip.walkers[i], walker, other.walkers[i], halts, trip.tip)
  }
}

proof fn advice_is_best_for_one(
  walker: Walker,
  advised: Walker,
  other: Walker,
  halts: [Halt],
  tip: Tip,
) {
  require is_advised(walker, advised, halts, tip) and could_be(walker, other)
  claim part_of_total(advised, halts, tip) <= part_of_total(other, halts, tip)

  part_with_membership(walker, advised, halts, tip)
  part_with_membership(walker, other, halts, tip)  // So both go by the same walker's costs.
}

proof fn part_with_membership(walker: Walker, changed: Walker, halts: [Halt], tip: Tip) {
  require identical(changed, Walker { ..walker, membership: changed.membership })
  claim part_of_total(changed, halts, tip)
    == halts.sum(halt => walker.cost_at(halt, changed.is_member(), tip)) + changed.fee_due()
}
