// What one walker has chosen along the trail.
import json { Json }
import ./prices { Item, Slot, sells }
import ./section { Halt, Section, arrival }
import ./trail { Place }

// Keeping one item for each slot makes two main dishes, or two beds, impossible. `chosen` is for
// the day that a place is reached, which is all that a plan from before rest days has.
pub type Picks {
  chosen: Map<(Place, Slot), Item> = Map(),
  on_rest_days: Map<(Halt, Slot), Item> = Map(),
}

pub Picks is Json

// Nothing but what can't be turned down, which is a bunk and the visitor's tax.
pub fn Picks.new() -> Picks { Picks {} }

// The same items wherever they're sold, on arrival and on these rest days. Of two that share a
// slot, the later is preferred.
pub fn Picks.everywhere(items: [Item], rest_days: [Halt] = []) -> Picks {
  var picks = Picks()
  for halt in Place.all.map(arrival) + rest_days {
    for item in items { picks.set(halt, item, true) }
  }

  picks
}

fn Picks.choice(self, halt: Halt, slot: Slot) -> Item? {
  if halt.days_in == 0 { @chosen.get((halt.place, slot)) } else { @on_rest_days.get((halt, slot)) }
}

fn Picks.choose(edit self, halt: Halt, slot: Slot, choice: Item?) {
  match (halt.days_in, choice) {
    (0, some(item)) => @chosen[(halt.place, slot)] = item
    (0, none) => _ = @chosen.swap_remove((halt.place, slot))
    (_, some(item)) => @on_rest_days[(halt, slot)] = item
    (_, none) => _ = @on_rest_days.swap_remove((halt, slot))
  }
}

fn Picks.has_chosen(self, halt: Halt, item: Item) -> Bool {
  sells(halt.place, item) and @choice(halt, item.slot) == item
}

// Nobody picks a package. They pick dishes, and meals.stet finds the best way to pay for them.
pub fn Picks.wants(self, halt: Halt, item: Item) -> Bool {
  match item {
    :half_board | :full_board => false
    :visitor_tax => sells(halt.place, item)
    :bunk => sells(halt.place, item) and not @has_chosen(halt, :room)
    else => @has_chosen(halt, item)
  }
}

pub fn Picks.at(self, halt: Halt) -> List<Item> {
  claim every item: Item {
    result.count(listed => listed == item) == (if @wants(halt, item) { 1 } else { 0 })
  }

  Item.all.filter(item => @wants(halt, item))
}

pub fn Picks.set(edit self, halt: Halt, item: Item, is_wanted: Bool) {
  // What's on the menu can be picked, and all of it but the bunk can be turned down.
  spec is_on_menu = sells(halt.place, item) and item.slot is not :board | :tax
  claim if is_on_menu and (is_wanted or item != :bunk) { @wants(halt, item) == is_wanted }

  // Nothing changes at another place, on another day, or in another slot.
  claim every anywhere: Halt {
    every other: Item {
      (anywhere == halt and other.slot == item.slot)
        or @wants(anywhere, other) == (old self).wants(anywhere, other)
    }
  }

  if not sells(halt.place, item) { return }
  if is_wanted {
    @choose(halt, item.slot, item)
  } else if @has_chosen(halt, item) {
    @choose(halt, item.slot, none)
  }
}

pub fn Picks.copy_night_before(edit self, halt: Halt) {
  require halt.days_in > 0
  claim every anywhere: Halt {
    model = if anywhere == halt { Halt { ..halt, days_in: halt.days_in - 1 } } else { anywhere }
    every item: Item { @wants(anywhere, item) == (old self).wants(model, item) }
  }

  before = Halt { ..halt, days_in: halt.days_in - 1 }
  for at, slot in Slot.all {
    invariant every anywhere: Halt {
      every other: Slot {
        model = if anywhere == halt and Int(other) < at { before } else { anywhere }
        @choice(anywhere, other) == (old self).choice(model, other)
      }
    }

    @choose(halt, slot, @choice(before, slot))
  }
}

pub proof fn everyone_has_one_bed(picks: Picks, halt: Halt) {
  claim if halt.place.has_beds() { picks.wants(halt, :bunk) != picks.wants(halt, :room) }
}

pub proof fn picks_can_be_served(picks: Picks, halt: Halt, item: Item, other: Item) {
  require picks.wants(halt, item)
  claim sells(halt.place, item)
  claim if picks.wants(halt, other) and other.slot == item.slot { other == item }
}

// The walker could have picked this item at the model, and didn't.
spec fn is_passed_over(picks: Picks, model: Halt, item: Item) -> Bool {
  sells(model.place, item) and not picks.wants(model, item)
}

// Only the nights of this walk have changed. A pick has gone only if it was passed over at the
// model, and has come only if it was wanted there.
spec fn keeps_the_rest(before: Picks, after: Picks, model: Halt, section: Section) -> Bool {
  every halt: Halt {
    is_night = section.is_night(halt)
    every item: Item {
      after.wants(halt, item) == before.wants(halt, item)
        or (is_night
          and if before.wants(halt, item) {
            is_passed_over(before, model, item)
          } else {
            before.wants(model, item)
          })
    }
  }
}

// Repeats one night's picks at every other night of the walk, as far as the menus allow.
pub fn Picks.repeat_nightly(edit self, model: Halt, section: Section) {
  claim keeps_the_rest(old self, self, model, section)

  before = copy self
  for night in section.nights() {
    invariant keeps_the_rest(before, self, model, section)

    for item in Item.all {
      if before.is_repeated(item, model, night) { @set(night, item, before.wants(model, item)) }
    }
  }
}

// Whether an item is to be picked or turned down on a night, as it is at the model. It is only if
// the walker could have made the same choice at both places.
fn Picks.is_repeated(self, item: Item, model: Halt, night: Halt) -> Bool {
  // Steinkar Hut has no showers, so it cancels none elsewhere, and gets none.
  if not sells(model.place, item) or not sells(night.place, item) { return false }

  // A bunk is what's left when a room is turned down, so a hut with only bunks cancels no room.
  if item == :bunk { return false }

  // Adlerhorst has no stew. So a dish that's picked there doesn't replace the stew elsewhere, and
  // the stew doesn't replace that dish.
  @could_pick_at(model.place, night, item.slot) and @could_pick_at(night.place, model, item.slot)
}

// Whether a place sells what the walker has in this slot at a halt, if they have anything.
fn Picks.could_pick_at(self, place: Place, halt: Halt, slot: Slot) -> Bool {
  Item.all.all(item => item.slot != slot or not @wants(halt, item) or sells(place, item))
}
