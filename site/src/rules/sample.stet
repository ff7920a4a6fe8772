// The family that the page opens with, so that there's something to see and change.
import ./prices { Item }
import ./trip { Trip, Wallet }

// What somebody who has just been added wants, until they say otherwise.
pub const usual_items: List<Item> = [:cable_car, :soup, :spaetzle, :breakfast]

pub fn sample_trip() -> Trip {
  var trip = Trip { wallet: Wallet { in_pocket: 40_00 } }
  trip.add_walker("Anna", 41, usual_items + [:stew, :shower, :packed_lunch])
  trip.add_walker("Jonas", 43, usual_items + [:goulash, :strudel, :cheese_board])
  trip.add_walker("Mia", 15, usual_items + [:strudel, :shower, :packed_lunch])
  trip.add_walker("Felix", 9, usual_items + [:pancakes])
  trip
}
