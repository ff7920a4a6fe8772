// Whether joining the club would pay for itself on this walk.
import ./money { Cents, euros }
import ./prices { band_for }
import ./section { Halt }
import ./tips { Tip }
import ./trip { Trip }
import ./walker { Membership, Walker }

pub type Advice {
  pub readonly savings: Int,
  pub readonly fee: Cents,
  pub readonly is_recommended: Bool,
}
  claim @is_recommended == (@savings > @fee)

// Adding up a member's discounts would overstate this. A guest may take half board where a member
// has the cheaper stew, so each side is priced with its own best deal, and the tip on that.
pub fn saving_at(walker: Walker, halt: Halt, tip: Tip) -> Int {
  walker.cost_at(halt, false, tip) - walker.cost_at(halt, true, tip)
}

pub fn advise(walker: Walker, halts: [Halt], tip: Tip) -> Advice {
  claim result.savings == walker.cost(halts, false, tip) - walker.cost(halts, true, tip)
  claim result.fee == walker.band().fee

  savings = halts.sum(halt => saving_at(walker, halt, tip))
  fee = walker.band().fee
  Advice { savings, fee, is_recommended: savings > fee }
}

// The sentence on a walker's card.
pub fn verdict(walker: Walker, advice: Advice) -> Text {
  claim result.starts_with("Join") == (walker.membership != :member and advice.savings > advice.fee)

  if walker.membership == :member { return "A member, saving {euros(advice.savings)}" }
  if advice.is_recommended { return "Join: {euros(advice.savings - advice.fee)} ahead" }
  if advice.savings == advice.fee { return "Don't join: it only breaks even" }
  "Don't join: {euros(advice.fee - advice.savings)} short"
}

spec fn savings_exceed_fee(walker: Walker, halts: [Halt], tip: Tip) -> Bool {
  as_guest = halts.sum(halt => walker.cost_at(halt, false, tip))
  as_member = halts.sum(halt => walker.cost_at(halt, true, tip))
  as_guest - as_member > band_for(walker.age).fee
}

// What a walker who takes the advice would be. Nobody who's already a member is asked to leave.
pub fn advised_membership(walker: Walker, halts: [Halt], tip: Tip) -> Membership {
  claim (result == :member) == (walker.membership == :member)
  claim result == :member or (result == :joining) == savings_exceed_fee(walker, halts, tip)

  if walker.membership == :member { return :member }
  if advise(walker, halts, tip).is_recommended { :joining } else { :guest }
}

// The same walker, who may have chosen differently about joining. A member stays a member.
pub spec fn could_be(before: Walker, after: Walker) -> Bool {
  identical(after, Walker { ..before, membership: after.membership })
    and (after.membership == :member) == (before.membership == :member)
}

pub spec fn is_advised(before: Walker, after: Walker, halts: [Halt], tip: Tip) -> Bool {
  should_join = before.membership != :member and savings_exceed_fee(before, halts, tip)
  could_be(before, after) and (after.membership == :joining) == should_join
}

// Only memberships have changed, and each goes by the part of the trail that's walked.
spec fn takes_advice(before: Trip, after: Trip) -> Bool {
  halts = before.section.halts_with_picks()
  identical(after, Trip { ..before, walkers: after.walkers })
    and after.walkers.size == before.walkers.size
    and every i, walker in before.walkers {
      is_advised(walker, after.walkers[i], halts, before.tip)
    }
}

pub fn follow_advice(edit trip: Trip) {
  claim takes_advice(old trip, trip)

  halts = trip.section.halts_with_picks()
  for edit walker in trip.walkers {
    walker.membership = advised_membership(walker, halts, trip.tip)
  }
}

// What the Club screen's heading and button describe.
pub fn as_advised(trip: Trip) -> Trip {
  claim takes_advice(trip, result)

  var advised = trip
  follow_advice(edit advised)
  advised
}
