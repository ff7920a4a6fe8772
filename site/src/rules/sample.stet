// The family that the page opens with, so that there's something to see and change.
import ./picks { Picks }
import ./prices { Age, Item }
import ./trip { Trip, Wallet }
import ./walker { Membership, Walker }

// What somebody who has just been added wants, until they say otherwise.
pub const usual_items: List<Item> = [:cable_car, :soup, :spaetzle, :breakfast]

pub fn sample_trip() -> Trip {
  Trip {
    walkers: [
      sample_walker(1, "Anna", 41, [:stew, :shower, :packed_lunch]),
      sample_walker(2, "Jonas", 43, [:goulash, :strudel, :cheese_board]),
      sample_walker(3, "Mia", 15, [:strudel, :shower, :packed_lunch]),
      sample_walker(4, "Felix", 9, [:pancakes]),
    ],
    wallet: Wallet { in_pocket: 40_00 },
  }
}

fn sample_walker(id: Int, name: Str, age: Age, favorites: [Item]) -> Walker {
  Walker { id, name, age, picks: Picks.everywhere(usual_items + favorites) }
}
