// The budget cut at each village, to explain where each withdrawal comes from.
import ./budget { Budget }
import ./trail { Place }

// A leg's bills begin with its own village's, and stop short of those of the village in `until`.
pub data Leg {
  key village: Place,
  until: Place? = none,
  on_arrival: Int,
  withdrawal: Int,
  bills: Int = 0,
}

pub fn legs_of(budget: Budget) -> List<Leg> {
  var legs = List<Leg>()
  for visit in budget.visits {
    place = visit.bill.place
    if place.is_village() {
      if edit legs.last() is some(previous) { previous.until = place }
      on_arrival = visit.cash_before_paying() - visit.withdrawal
      legs.push(Leg { village: place, on_arrival, withdrawal: visit.withdrawal })
    }

    legs[legs.size - 1].bills += visit.bill.cash_due()
  }

  // The village at the finish matters only if something there is paid in cash.
  finish = budget.visits.last()?.bill.place
  legs.filter(leg => leg.village != finish or leg.bills > 0)
}

// What's left at the end of the leg, beyond the reserve.
pub fn Leg.spare(self, reserve: Int) -> Int { @on_arrival + @withdrawal - @bills - reserve }
