// The family that the page opens with, so that there's something to see and change.
import ./prices { Item }
import ./trip { Trip, Wallet }
import ./walker { Walker }

// What somebody who has just been added wants, until they say otherwise.
pub const usual_items: List<Item> = [:cable_car, :soup, :spaetzle, :breakfast]

// The ids are the same in every tab. They're negative, so that nobody who was added has one.
pub fn sample_trip() -> Trip {
  var trip = Trip { wallet: Wallet { in_pocket: 40_00 } }
  trip.add_walker(-1, "Anna", 41, usual_items + [:stew, :shower, :packed_lunch])
  trip.add_walker(-2, "Jonas", 43, usual_items + [:goulash, :strudel, :cheese_board])
  trip.add_walker(-3, "Mia", 15, usual_items + [:strudel, :shower, :packed_lunch])
  trip.add_walker(-4, "Felix", 9, usual_items + [:pancakes])
  trip
}

// The example has other ids in a plan that an earlier page saved.
pub fn is_sample_family(walkers: [Walker]) -> Bool {
  without_ids(walkers) == without_ids(sample_trip().walkers)
}

fn without_ids(walkers: [Walker]) -> List<Walker> { walkers.map(it => Walker { ..it, id: 0 }) }
