// What one walker has chosen along the trail.
import json { Json }
import ./prices { Item, Slot, sells }
import ./trail { Place, Section }

// Keeping one item for each slot makes two main dishes, or two beds, impossible.
pub type Picks { chosen: Map<(Place, Slot), Item> = Map() }

pub Picks is Json

// Nothing but what can't be turned down, which is a bunk and the visitor's tax.
pub fn Picks.new() -> Picks { Picks {} }

// The same items wherever they're sold. Of two that share a slot, the later is preferred.
pub fn Picks.everywhere(items: [Item]) -> Picks {
  var picks = Picks()
  for place in Place.all {
    for item in items { picks.set(place, item, true) }
  }

  picks
}

fn Picks.has_chosen(self, place: Place, item: Item) -> Bool {
  sells(place, item) and @chosen.get((place, item.slot)) == item
}

// Nobody picks a package. They pick dishes, and meals.stet finds the best way to pay for them.
pub fn Picks.wants(self, place: Place, item: Item) -> Bool {
  match item {
    :half_board | :full_board => false
    :visitor_tax => sells(place, item)
    :bunk => sells(place, item) and not @has_chosen(place, :room)
    else => @has_chosen(place, item)
  }
}

pub fn Picks.at(self, place: Place) -> List<Item> {
  claim every item: Item {
    result.count(listed => listed == item) == (if @wants(place, item) { 1 } else { 0 })
  }

  Item.all.filter(item => @wants(place, item))
}

pub fn Picks.set(edit self, place: Place, item: Item, is_wanted: Bool) {
  // What's on the menu can be picked, and all of it but the bunk can be turned down.
  spec is_on_menu = sells(place, item) and item.slot is not :board | :tax
  claim if is_on_menu and (is_wanted or item != :bunk) { @wants(place, item) == is_wanted }

  // Nothing changes at another place, or in another slot.
  claim every anywhere: Place {
    every other: Item {
      (anywhere == place and other.slot == item.slot)
        or @wants(anywhere, other) == (old self).wants(anywhere, other)
    }
  }

  if not sells(place, item) { return }
  if is_wanted {
    @chosen[(place, item.slot)] = item
  } else if @has_chosen(place, item) {
    _ = @chosen.swap_remove((place, item.slot))
  }
}

pub proof fn everyone_has_one_bed(picks: Picks, place: Place) {
  claim if place.has_beds() { picks.wants(place, :bunk) != picks.wants(place, :room) }
}

pub proof fn picks_can_be_served(picks: Picks, place: Place, item: Item, other: Item) {
  require picks.wants(place, item)
  claim sells(place, item)
  claim if picks.wants(place, other) and other.slot == item.slot { other == item }
}

// At the model, the walker turned this item down, or chose another in its place. A bunk is no
// choice where there are no rooms.
spec fn is_passed_over(picks: Picks, model: Place, item: Item) -> Bool {
  not picks.wants(model, item)
    and (sells(model, item) or any other: Item {
      other != :bunk and other.slot == item.slot and picks.wants(model, other)
    })
}

// Only the nights of this walk have changed. A pick has gone only if it was passed over at the
// model, and has come only if it was wanted there.
spec fn keeps_the_rest(before: Picks, after: Picks, model: Place, section: Section) -> Bool {
  every place: Place {
    is_night = place.has_beds() and section.start.km < place.km <= section.finish.km
    every item: Item {
      after.wants(place, item) == before.wants(place, item)
        or (is_night
          and if before.wants(place, item) {
            is_passed_over(before, model, item)
          } else {
            before.wants(model, item)
          })
    }
  }
}

// Repeats one night's picks at every other night of the walk. It goes only by the items that both
// places sell, so a hut with no showers or no rooms doesn't cancel the rest, and where a dish is
// off the menu, whatever was picked there stays.
pub fn Picks.repeat_nightly(edit self, model: Place, section: Section) {
  claim keeps_the_rest(old self, self, model, section)

  before = copy self
  for place in section.places().filter(it => it.has_beds()) {
    invariant keeps_the_rest(before, self, model, section)

    unavailable = before.at(model).filter(item => not sells(place, item)).map(item => item.slot)
    for item in Item.all.filter(it => is_choice(model, it) and not unavailable.has(it.slot)) {
      @follow(before, model, place, item)
    }
  }
}

fn Picks.follow(edit self, before: Picks, model: Place, place: Place, item: Item) {
  require is_choice(model, item)
  claim every anywhere: Place {
    every other: Item {
      is_wanted = @wants(anywhere, other)
      is_wanted == (old self).wants(anywhere, other)
        or (anywhere == place
          and if is_wanted {
            before.wants(model, other)
          } else {
            is_passed_over(before, model, other)
          })
    }
  }

  @set(place, item, before.wants(model, item))
}

// A bunk is what's left when a room is turned down, so it's never repeated by itself.
fn is_choice(place: Place, item: Item) -> Bool { sells(place, item) and item != :bunk }
