// Everything that the family has decided. The page saves this, and works out all the rest.
import json { Json }
import time
import unicode
import ./money { Amount }
import ./picks { Picks }
import ./prices { Age, Item }
import ./section { DaysIn, Halt, Nights, Section, whole_trail }
import ./tips { Tip }
import ./trail { Place }
import ./walker { Walker }

// `limit` is the most that the family's cards can take from a machine in one day.
pub data Wallet { in_pocket: Amount = 0, reserve: Amount = 150_00, limit: Amount = 1000_00 }

// An expense that isn't on the price list.
pub data Extra { key id: Int, place: Place, days_in: DaysIn = 0, title: Text, amount: Amount }

pub fn Extra.halt(self) -> Halt { Halt { place: @place, days_in: @days_in } }

// `planned_rest_days` has every rest day that was ever added, so that one which is dropped comes
// back with its own picks.
pub data Trip {
  walkers: List<Walker> = [],
  section: Section = whole_trail,
  planned_rest_days: List<Halt> = [],
  first_day: time.Date? = none,
  extras: List<Extra> = [],
  wallet: Wallet = Wallet {},
  tip: Tip = :nothing,
  broken_machines: Set<Place> = Set(),
  broken_readers: Set<Place> = Set(),
}

pub Trip is Json

pub fn Trip.is_cash_only(self, place: Place) -> Bool {
  not place.takes_cards or @broken_readers.has(place)
}

pub fn Trip.can_withdraw(self, place: Place) -> Bool {
  place.is_village() and not @broken_machines.has(place)
}

// The fees are paid to the club before the walk, so they never come out of the cash.
pub fn Trip.fees(self) -> Int { @walkers.sum(walker => walker.fee_due()) }

pub fn Trip.date_of(self, day: Int) -> time.Date? { (try @first_day).plus_days(day - 1) }

// Leaves out what has no width, which can come along with pasted text.
fn visible_part(text: Str) -> Text {
  var visible = ""
  for c in text.chars {
    if not unicode.is_default_ignorable(c) { visible.push_char(c) }
  }

  visible
}

pub fn looks_blank(text: Str) -> Bool { unicode.trim(visible_part(text)).is_empty() }

fn name_key(name: Str) -> Text { unicode.name_key(visible_part(name)) }

// Bills tell people apart by name, so no two may share one.
pub fn Trip.is_name_taken(self, name: Str, except_id: Int?) -> Bool {
  wanted = name_key(name)
  @walkers.any(walker => walker.id != except_id and name_key(walker.name) == wanted)
}

pub fn Trip.add_walker(edit self, id: Int, name: Str, age: Age, items: [Item]) {
  @walkers.push(Walker {
    id,
    name,
    age,
    picks: Picks.everywhere(items, rest_days: @planned_rest_days),
  })
}

pub fn Trip.change_walker(edit self, id: Int, change: fn(edit Walker)) {
  if edit @walkers.first_where(walker => walker.id == id) is some(walker) { change(edit walker) }
}

spec fn keeps_picks(before: Trip, walkers: [Walker]) -> Bool {
  walkers.size == before.walkers.size and every i, walker in before.walkers {
    every halt: Halt {
      if halt.days_in == 0 or before.planned_rest_days.has(halt) {
        every item: Item {
          walkers[i].picks.wants(halt, item) == walker.picks.wants(halt, item)
        }
      }
    }
  }
}

// A night that's added for the first time starts with the picks of the night before it.
pub fn Trip.set_nights(edit self, place: Place, nights: Nights) {
  // No expense, and no pick of a night that was ever planned, is lost or changed.
  claim @extras == old @extras and keeps_picks(old self, @walkers)
  claim every halt in old @planned_rest_days { @planned_rest_days.has(halt) }

  @section.chosen_nights[place] = nights
  for days_in in 1..nights {
    invariant keeps_picks(old self, @walkers)

    halt = Halt { place, days_in }
    if @planned_rest_days.has(halt) { continue }
    @planned_rest_days.push(halt)
    for edit walker in @walkers { walker.picks.copy_night_before(halt) }
  }
}

pub fn Trip.add_extra(edit self, halt: Halt, title: Str, amount: Amount) {
  id = (@extras.map(extra => extra.id).max() else 0) + 1
  @extras.push(Extra { id, place: halt.place, days_in: halt.days_in, title, amount })
}
