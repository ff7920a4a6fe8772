// One person in the family, and what they're charged. Nothing here can see anybody else.
import json { Json }
import ./meals { Deal, Order, covers, tipped_price }
import ./money { Cents }
import ./picks { Picks }
import ./prices { Age, Band, Item, Rate, band_for, guest_price, is_eligible, price }
import ./section { Halt }
import ./tips { Tip, is_food_or_drink, is_tip_on }
import ./trail { Place }

part proofs/walker

// Somebody who's already a member has paid the fee, so it isn't a cost of this walk.
pub table Membership | label: Str {
  guest              | "Guest"
  joining            | "Will join"
  member             | "Already in"
}

pub data Walker { key id: Int, name: Text, age: Age, membership: Membership = :guest, picks: Picks }

pub Walker is Json

// `discount` is what membership has already taken off `amount`.
pub data Charge { item: Item, amount: Cents, discount: Cents }

// One walker's part of a bill.
pub data Share { name: Text, charges: List<Charge>, tip: Cents }

pub fn Share.total(self) -> Cents { @charges.sum(charge => charge.amount) + @tip }

pub fn Walker.band(self) -> Band { band_for(@age) }

pub fn Walker.is_member(self) -> Bool { @membership != :guest }

pub fn Walker.fee_due(self) -> Cents {
  if @membership == :joining { @band().fee } else { 0 }
}

pub fn Walker.rate(self) -> Rate { Rate { band: @band(), is_member: @is_member() } }

pub fn Walker.order(self, halt: Halt, is_member: Bool) -> Order {
  Order { place: halt.place, wanted: @picks.at(halt), rate: Rate { band: @band(), is_member } }
}

// Under a deal, a walker pays for its package, and for each of their picks that it leaves out.
// This and the next three go by the picks, and not by the Order, which they check.
spec fn is_charged_under(picks: Picks, halt: Halt, deal: Deal, item: Item) -> Bool {
  item == deal.package or (picks.wants(halt, item) and not covers(deal, item.slot))
}

spec fn cost_under(picks: Picks, halt: Halt, rate: Rate, deal: Deal) -> Int {
  picked = Item.all.filter(item => picks.wants(halt, item))
  left_out = picked.filter(item => not covers(deal, item.slot))
  for_package = if deal.package is some(package) { price(halt.place, package, rate) } else { 0 }
  for_package + left_out.sum(item => price(halt.place, item, rate))
}

// The part of that cost which is for food and drink. No package covers any of the rest.
spec fn food_under(picks: Picks, halt: Halt, rate: Rate, deal: Deal) -> Int {
  picked = Item.all.filter(item => picks.wants(halt, item))
  rest = picked.sum(item => if is_food_or_drink(item) { 0 } else { price(halt.place, item, rate) })
  cost_under(picks, halt, rate, deal) - rest
}

// No deal on offer costs less, and a package has to save something.
spec fn is_cheapest(picks: Picks, halt: Halt, rate: Rate, deal: Deal) -> Bool {
  cost = cost_under(picks, halt, rate, deal)
  deal.is_offered(halt.place)
    and (deal == :separate or cost < cost_under(picks, halt, rate, :separate))
    and every other: Deal {
      if other.is_offered(halt.place) { cost <= cost_under(picks, halt, rate, other) }
    }
}

// What the walker would pay at a halt, as a member or as a guest, with the best deal for each and
// the tip on it.
pub fn Walker.cost_at(self, halt: Halt, is_member: Bool, tip: Tip) -> Int {
  spec rate = Rate { band: band_for(@age), is_member }
  claim never panics
  claim any best: Deal {
    cost = cost_under(@picks, halt, rate, best)
    is_cheapest(@picks, halt, rate, best)
      and is_tip_on(food_under(@picks, halt, rate, best), tip, result - cost)
  }

  order = @order(halt, is_member)
  deal = order.best_deal()
  proof best_deal_is_cheapest(@picks, halt, order)
  proof order_costs_its_picks(@picks, halt, order, deal)
  proof order_tips_its_food(@picks, halt, order, deal)
  proof food_is_bounded(@picks, halt, order, deal)
  order.cost(deal) + order.tip(deal, tip)
}

// This holds even where the two take different deals.
pub proof fn member_never_pays_more(walker: Walker, halt: Halt, tip: Tip) {
  claim walker.cost_at(halt, true, tip) <= walker.cost_at(halt, false, tip)

  prove every deal: Deal {
    is_no_dearer_for_members(walker.picks, halt, walker.band(), deal)
  } by {
    discounts_add_up(walker.picks, halt, walker.band(), deal)
  }
}

pub fn Walker.cost(self, halts: [Halt], is_member: Bool, tip: Tip) -> Int {
  halts.sum(halt => @cost_at(halt, is_member, tip))
}

// A walker's part of the walk's total. Proofs add up this version, which can't overflow.
pub spec fn part_of_total(walker: Walker, halts: [Halt], tip: Tip) -> Int {
  fee = if walker.membership == :joining { band_for(walker.age).fee } else { 0 }
  halts.sum(halt => walker.cost_at(halt, walker.is_member(), tip)) + fee
}

pub fn Walker.cost_with_fee(self, halts: [Halt], tip: Tip) -> Int {
  claim result == part_of_total(self, halts, tip)

  @cost(halts, @is_member(), tip) + @fee_due()
}

// A charge is the guest's price for the walker's age, less a discount. There's a discount exactly
// when this walker is a member, and the item is eligible and wasn't free anyway.
pub spec fn is_fair(charge: Charge, walker: Walker, place: Place) -> Bool {
  as_guest = guest_price(place, charge.item, band_for(walker.age))
  earns_discount = walker.membership != :guest and is_eligible(place, charge.item) and as_guest > 0
  charge.amount + charge.discount == as_guest and (charge.discount > 0) == earns_discount
}

spec fn times_charged(charges: [Charge], item: Item) -> Int {
  charges.count(charge => charge.item == item)
}

// There's one charge for each thing that the cheapest deal bills, and none for anything else.
pub spec fn is_cheapest_bill(charges: [Charge], walker: Walker, halt: Halt) -> Bool {
  rate = Rate { band: band_for(walker.age), is_member: walker.membership != :guest }
  any deal: Deal {
    is_cheapest(walker.picks, halt, rate, deal) and every item: Item {
      times_charged(charges, item)
        == (if is_charged_under(walker.picks, halt, deal, item) { 1 } else { 0 })
    }
  }
}

// One bed is paid for at a hut or an inn, and none anywhere else.
pub spec fn has_one_bed(charges: [Charge], place: Place) -> Bool {
  charges.count(charge => charge.item is :bunk | :room)
    == (if place.kind is :hut | :village { 1 } else { 0 })
}

// Nobody picks the visitor's tax. It comes with each night.
pub spec fn has_one_tax(charges: [Charge], place: Place) -> Bool {
  times_charged(charges, :visitor_tax) == (if place.kind is :hut | :village { 1 } else { 0 })
}

pub spec fn food_in(charges: [Charge]) -> Int {
  charges.sum(charge => if is_food_or_drink(charge.item) { charge.amount } else { 0 })
}

pub fn Walker.share(self, halt: Halt, tip: Tip) -> Share {
  claim never panics
  claim result.name == @name
  claim is_cheapest_bill(result.charges, self, halt)
  claim has_one_bed(result.charges, halt.place)
  claim has_one_tax(result.charges, halt.place)
  claim every charge in result.charges { is_fair(charge, self, halt.place) }
  claim is_tip_on(food_in(result.charges), tip, result.tip)
  claim result.charges.sum(charge => charge.amount) + result.tip
    == @cost_at(halt, @is_member(), tip)

  order = @order(halt, @is_member())
  deal = order.best_deal()
  charges = charges_for(order.billed(deal), halt.place, order.rate)
  proof best_deal_is_cheapest(@picks, halt, order)
  prove every item: Item {
    times_charged(charges, item) == (if is_charged_under(@picks, halt, deal, item) { 1 } else { 0 })
  } by {
    order_bills_its_picks(@picks, halt, order, deal, item)
  }

  proof cheapest_bill_has_one_bed(charges, self, halt)
  proof food_is_bounded(@picks, halt, order, deal)
  Share { name: @name, charges, tip: order.tip(deal, tip) }
}

fn charges_for(items: [Item], place: Place, rate: Rate) -> List<Charge> {
  claim every item: Item {
    times_charged(result, item) == items.count(billed => billed == item)
  }

  claim result.sum(charge => charge.amount) == items.sum(item => price(place, item, rate))
  claim food_in(result) == items.sum(item => tipped_price(place, item, rate))

  items.map(item => charge_for(item, place, rate))
}

fn charge_for(item: Item, place: Place, rate: Rate) -> Charge {
  amount = price(place, item, rate)
  Charge { item, amount, discount: guest_price(place, item, rate.band) - amount }
}
