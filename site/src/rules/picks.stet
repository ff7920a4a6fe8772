// What one walker has chosen along the trail.
import json { Json }
import ./prices { Item, Slot, sells }
import ./section { Halt, Section, arrival }
import ./trail { Place }

// Keeping one item for each slot makes two main dishes, or two beds, impossible. `chosen` is for
// the day that a place is reached, which is all that a plan from before rest days has.
pub type Picks {
  chosen: Map<(Place, Slot), Item> = Map(),
  on_rest_days: Map<(Halt, Slot), Item> = Map(),
}

pub Picks is Json

// Nothing but what can't be turned down, which is a bunk and the visitor's tax.
pub fn Picks.new() -> Picks { Picks {} }

// The same items wherever they're sold, on arrival and on these rest days. Of two that share a
// slot, the later is preferred.
pub fn Picks.everywhere(items: [Item], rest_days: [Halt] = []) -> Picks {
  var picks = Picks()
  for halt in Place.all.map(arrival) + rest_days {
    for item in items { picks.set(halt, item, true) }
  }

  picks
}

fn Picks.choice(self, halt: Halt, slot: Slot) -> Item? {
  if halt.days_in == 0 { @chosen.get((halt.place, slot)) } else { @on_rest_days.get((halt, slot)) }
}

fn Picks.choose(edit self, halt: Halt, slot: Slot, choice: Item?) {
  match (halt.days_in, choice) {
    (0, some(item)) => @chosen[(halt.place, slot)] = item
    (0, none) => _ = @chosen.swap_remove((halt.place, slot))
    (_, some(item)) => @on_rest_days[(halt, slot)] = item
    (_, none) => _ = @on_rest_days.swap_remove((halt, slot))
  }
}

fn Picks.has_chosen(self, halt: Halt, item: Item) -> Bool {
  sells(halt.place, item) and @choice(halt, item.slot) == item
}

// Nobody picks a package. They pick dishes, and meals.stet finds the best way to pay for them.
pub fn Picks.wants(self, halt: Halt, item: Item) -> Bool {
  match item {
    :half_board | :full_board => false
    :visitor_tax => sells(halt.place, item)
    :bunk => sells(halt.place, item) and not @has_chosen(halt, :room)
    else => @has_chosen(halt, item)
  }
}

pub fn Picks.at(self, halt: Halt) -> List<Item> {
  claim every item: Item {
    result.count(listed => listed == item) == (if @wants(halt, item) { 1 } else { 0 })
  }

  Item.all.filter(item => @wants(halt, item))
}

pub fn Picks.set(edit self, halt: Halt, item: Item, is_wanted: Bool) {
  // What's on the menu can be picked, and all of it but the bunk can be turned down.
  spec is_on_menu = sells(halt.place, item) and item.slot is not :board | :tax
  claim if is_on_menu and (is_wanted or item != :bunk) { @wants(halt, item) == is_wanted }

  // Nothing changes at another place, on another day, or in another slot.
  claim every anywhere: Halt {
    every other: Item {
      (anywhere == halt and other.slot == item.slot)
        or @wants(anywhere, other) == (old self).wants(anywhere, other)
    }
  }

  if not sells(halt.place, item) { return }
  if is_wanted {
    @choose(halt, item.slot, item)
  } else if @has_chosen(halt, item) {
    @choose(halt, item.slot, none)
  }
}

pub fn Picks.copy_night_before(edit self, halt: Halt) {
  require halt.days_in > 0
  claim every anywhere: Halt {
    model = if anywhere == halt { Halt { ..halt, days_in: halt.days_in - 1 } } else { anywhere }
    every item: Item { @wants(anywhere, item) == (old self).wants(model, item) }
  }

  before = Halt { ..halt, days_in: halt.days_in - 1 }
  for at, slot in Slot.all {
    invariant every anywhere: Halt {
      every other: Slot {
        model = if anywhere == halt and Int(other) < at { before } else { anywhere }
        @choice(anywhere, other) == (old self).choice(model, other)
      }
    }

    @choose(halt, slot, @choice(before, slot))
  }
}

pub proof fn everyone_has_one_bed(picks: Picks, halt: Halt) {
  claim if halt.place.has_beds() { picks.wants(halt, :bunk) != picks.wants(halt, :room) }
}

pub proof fn picks_can_be_served(picks: Picks, halt: Halt, item: Item, other: Item) {
  require picks.wants(halt, item)
  claim sells(halt.place, item)
  claim if picks.wants(halt, other) and other.slot == item.slot { other == item }
}

// The walker could have picked this item at the model, and didn't.
spec fn is_passed_over(picks: Picks, model: Halt, item: Item) -> Bool {
  sells(model.place, item) and not picks.wants(model, item)
}

// Only the nights of this walk have changed. A pick has gone only if it was passed over at the
// model, and has come only if it was wanted there.
spec fn keeps_the_rest(before: Picks, after: Picks, model: Halt, section: Section) -> Bool {
  every halt: Halt {
    is_night = section.is_night(halt)
    every item: Item {
      after.wants(halt, item) == before.wants(halt, item)
        or (is_night
          and if before.wants(halt, item) {
            is_passed_over(before, model, item)
          } else {
            before.wants(model, item)
          })
    }
  }
}

// Repeats one night's picks at every other night of the walk. It goes only by the items that both
// places sell, so a hut with no showers, rooms or stew doesn't cancel the rest, and where a dish is
// off the menu, whatever was picked there stays.
pub fn Picks.repeat_nightly(edit self, model: Halt, section: Section) {
  claim keeps_the_rest(old self, self, model, section)

  before = copy self
  for halt in section.nights() {
    unavailable =
      before.at(model).filter(item => not sells(halt.place, item)).map(item => item.slot)
    for item in Item.all.filter(it => is_choice(model.place, it) and not unavailable.has(it.slot)) {
      @follow(before, model, halt, item)
    }
  }
}

fn Picks.follow(edit self, before: Picks, model: Halt, halt: Halt, item: Item) {
  require is_choice(model.place, item)
  claim every anywhere: Halt {
    every other: Item {
      is_wanted = @wants(anywhere, other)
      is_wanted == (old self).wants(anywhere, other)
        or (anywhere == halt
          and if is_wanted {
            before.wants(model, other)
          } else {
            is_passed_over(before, model, other)
          })
    }
  }

  // A pick that wasn't on the model's menu can't have been turned down there.
  if @at(halt).any(picked => picked.slot == item.slot and not sells(model.place, picked)) { return }
  @set(halt, item, before.wants(model, item))
}

// A bunk is what's left when a room is turned down, so it's never repeated by itself.
fn is_choice(place: Place, item: Item) -> Bool { sells(place, item) and item != :bunk }
