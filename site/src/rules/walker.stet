// One person in the family, and what they're charged. Nothing here can see anybody else.
import json { Json }
import ./meals { Order }
import ./money { Cents }
import ./picks { Picks }
import ./prices { Age, Band, Item, Rate, band_for, guest_price, is_eligible, price }
import ./trail { Place }

// Somebody who's already a member has paid the fee, so it isn't a cost of this walk.
pub table Membership | label: Str {
  guest              | "Guest"
  joining            | "Will join"
  member             | "Already in"
}

pub data Walker { key id: Int, name: Text, age: Age, membership: Membership = :guest, picks: Picks }

pub Walker is Json

// `discount` is what membership has already taken off `amount`.
pub data Charge { item: Item, amount: Cents, discount: Cents }

pub fn Walker.band(self) -> Band { band_for(@age) }

pub fn Walker.is_member(self) -> Bool { @membership != :guest }

pub fn Walker.fee_due(self) -> Cents {
  if @membership == :joining { @band().fee } else { 0 }
}

pub fn Walker.rate(self) -> Rate { Rate { band: @band(), is_member: @is_member() } }

pub fn Walker.order(self, place: Place, is_member: Bool) -> Order {
  Order { place, wanted: @picks.at(place), rate: Rate { band: @band(), is_member } }
}

// What the walker would pay at a place, as a member or as a guest, with the best deal for each.
pub fn Walker.cost_at(self, place: Place, is_member: Bool) -> Int {
  claim never panics

  order = @order(place, is_member)
  order.cost(order.best_deal())
}

pub fn Walker.cost(self, places: [Place], is_member: Bool) -> Int {
  places.sum(place => @cost_at(place, is_member))
}

// A walker's part of the walk's total. Proofs add up this version, which can't overflow.
pub spec fn part_of_total(walker: Walker, places: [Place]) -> Int {
  fee = if walker.membership == :joining { band_for(walker.age).fee } else { 0 }
  places.sum(place => walker.cost_at(place, walker.is_member())) + fee
}

pub fn Walker.cost_with_fee(self, places: [Place]) -> Int {
  claim result == part_of_total(self, places)

  @cost(places, @is_member()) + @fee_due()
}

// A charge is the guest's price for the walker's age, less a discount. There's a discount exactly
// when this walker is a member, and the item is eligible and wasn't free anyway.
pub spec fn is_fair(charge: Charge, walker: Walker, place: Place) -> Bool {
  as_guest = guest_price(place, charge.item, band_for(walker.age))
  earns_discount = walker.membership != :guest and is_eligible(place, charge.item) and as_guest > 0
  charge.amount + charge.discount == as_guest and (charge.discount > 0) == earns_discount
}

pub fn Walker.charges(self, place: Place) -> List<Charge> {
  claim every charge in result { is_fair(charge, self, place) }
  claim result.sum(charge => charge.amount) == @cost_at(place, @is_member())

  order = @order(place, @is_member())
  order.billed(order.best_deal()).map(item => charge_for(item, place, order.rate))
}

fn charge_for(item: Item, place: Place, rate: Rate) -> Charge {
  amount = price(place, item, rate)
  Charge { item, amount, discount: guest_price(place, item, rate.band) - amount }
}
