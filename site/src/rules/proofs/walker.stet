part of walker

proof fn order_costs_its_picks(picks: Picks, halt: Halt, order: Order, deal: Deal) {
  require order.place == halt.place
    and order.wanted == Item.all.filter(item => picks.wants(halt, item))
  claim order.cost(deal) == cost_under(picks, halt, order.rate, deal)

  cost_is_package_and_rest(order, deal)
}

proof fn cost_is_package_and_rest(order: Order, deal: Deal) {
  spec left_out = order.wanted.filter(item => not covers(deal, item.slot))
  claim order.cost(deal) - left_out.sum(item => price(order.place, item, order.rate))
    == (if deal.package is some(package) { price(order.place, package, order.rate) } else { 0 })
}

proof fn order_tips_its_food(picks: Picks, halt: Halt, order: Order, deal: Deal) {
  require order.place == halt.place
    and order.wanted == Item.all.filter(item => picks.wants(halt, item))
  claim order.billed(deal).sum(item => tipped_price(order.place, item, order.rate))
    == food_under(picks, halt, order.rate, deal)

  order_costs_its_picks(picks, halt, order, deal)
  packages_cover_only_food(order.wanted, order.place, order.rate, deal)
}

// A walker has each item once at most, so working out their tip can't overflow.
proof fn food_is_bounded(picks: Picks, halt: Halt, order: Order, deal: Deal) {
  require order.place == halt.place and order.wanted == picks.at(halt)
  claim order.billed(deal).sum(item => tipped_price(order.place, item, order.rate)) <= 2000_00

  prove order.billed(deal).size <= 20
}

proof fn packages_cover_only_food(items: [Item], place: Place, rate: Rate, deal: Deal) {
  spec left_out = items.filter(item => not covers(deal, item.slot))
  claim left_out.sum(item => price(place, item, rate))
    == left_out.sum(item => tipped_price(place, item, rate))
      + items.sum(item => if is_food_or_drink(item) { 0 } else { price(place, item, rate) })

  if items.size > 0 { packages_cover_only_food(items[1..], place, rate, deal) }
}

proof fn best_deal_is_cheapest(picks: Picks, halt: Halt, order: Order) {
  require order.place == halt.place
    and order.wanted == Item.all.filter(item => picks.wants(halt, item))
  claim is_cheapest(picks, halt, order.rate, order.best_deal())

  // best_deal compares the order's costs, and those are the picks' costs.
  prove every deal: Deal {
    order.cost(deal) == cost_under(picks, halt, order.rate, deal)
  } by {
    order_costs_its_picks(picks, halt, order, deal)
  }
}

proof fn order_bills_its_picks(picks: Picks, halt: Halt, order: Order, deal: Deal, item: Item) {
  require order.place == halt.place and order.wanted == picks.at(halt)
  claim order.billed(deal).count(billed => billed == item)
    == (if is_charged_under(picks, halt, deal, item) { 1 } else { 0 })
}

proof fn cheapest_bill_has_one_bed(charges: [Charge], walker: Walker, halt: Halt) {
  require is_cheapest_bill(charges, walker, halt)
  claim has_one_bed(charges, halt.place)

  prove charges.count(charge => charge.item is :bunk | :room)
    == times_charged(charges, :bunk) + times_charged(charges, :room)
}

// Neither the whole cost nor the food in it.
spec fn is_no_dearer_for_members(picks: Picks, halt: Halt, band: Band, deal: Deal) -> Bool {
  (member, guest) = (Rate { band, is_member: true }, Rate { band, is_member: false })
  cost_under(picks, halt, member, deal) <= cost_under(picks, halt, guest, deal)
    and food_under(picks, halt, member, deal) <= food_under(picks, halt, guest, deal)
}

proof fn discounts_add_up(picks: Picks, halt: Halt, band: Band, deal: Deal) {
  claim is_no_dearer_for_members(picks, halt, band, deal)

  spec member = Order {
    place: halt.place,
    wanted: picks.at(halt),
    rate: Rate { band, is_member: true },
  }

  spec guest = Order { ..member, rate: Rate { band, is_member: false } }
  order_tips_its_food(picks, halt, member, deal)
  order_tips_its_food(picks, halt, guest, deal)
  sum_le(
    member.billed(deal),
    item => tipped_price(halt.place, item, member.rate),
    item => tipped_price(halt.place, item, guest.rate),
  )
}
