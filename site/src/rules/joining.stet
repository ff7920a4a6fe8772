// What happens to the family's whole budget when one guest joins the club.
import ./bill { bill_at }
import ./budget { total_cost }
import ./club { advise }
import ./trail { Place }
import ./trip { Trip }
import ./walker { Walker }

// The two trips differ only in that the guest at this position is joining.
spec fn one_joins(before: Trip, after: Trip, who: Int) -> Bool {
  0 <= who < before.walkers.size
    and before.walkers[who].membership == :guest
    and identical(after, Trip { ..before, walkers: after.walkers })
    and identical(after.walkers, before.walkers.with_item_at(who, Walker {
      ..before.walkers[who],
      membership: :joining,
    }))
}

pub proof fn nobody_else_is_affected(before: Trip, after: Trip, who: Int, place: Place) {
  require one_joins(before, after, who)
  claim every other in 0..before.walkers.size {
    other == who or bill_at(after, place).shares[other] == bill_at(before, place).shares[other]
  }
}

pub proof fn advice_is_right(before: Trip, after: Trip, who: Int) {
  require one_joins(before, after, who)

  spec advice = advise(before.walkers[who], before.section.places())
  claim total_cost(before) - total_cost(after) == advice.savings - advice.fee
  claim advice.is_recommended == (total_cost(after) < total_cost(before))
}
