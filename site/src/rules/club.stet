// Whether joining the club would pay for itself on this walk.
import ./money { Cents }
import ./trail { Place }
import ./trip { Trip }
import ./walker { Membership, Walker }

pub type Advice {
  pub readonly savings: Int,
  pub readonly fee: Cents,
  pub readonly is_recommended: Bool,
}
  claim @is_recommended == (@savings > @fee)

// Adding up a member's discounts would overstate this. A guest may take half board where a member
// has the cheaper stew, so each side is priced with its own best deal.
pub fn saving_at(walker: Walker, place: Place) -> Int {
  walker.cost_at(place, false) - walker.cost_at(place, true)
}

pub fn advise(walker: Walker, places: [Place]) -> Advice {
  claim result.savings == walker.cost(places, false) - walker.cost(places, true)
  claim result.fee == walker.band().fee

  savings = places.sum(place => saving_at(walker, place))
  fee = walker.band().fee
  Advice { savings, fee, is_recommended: savings > fee }
}

// What a walker who takes the advice would be. Nobody who's already a member is asked to leave.
pub fn advised_membership(walker: Walker, places: [Place]) -> Membership {
  spec savings = walker.cost(places, false) - walker.cost(places, true)
  claim (result == :member) == (walker.membership == :member)
  claim result == :member or (result == :joining) == (savings > walker.band().fee)

  if walker.membership == :member { return :member }
  if advise(walker, places).is_recommended { :joining } else { :guest }
}

pub fn follow_advice(edit trip: Trip) {
  places = trip.section.places()
  for edit walker in trip.walkers { walker.membership = advised_membership(walker, places) }
}
