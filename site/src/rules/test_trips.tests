// The trips that the tests of the rules and of the page start from.
import ./picks { Picks }
import ./section { max_nights }
import ./trail { Place }
import ./trip { Trip, Wallet }
import ./walker { Walker }

// Ada, who's 30, has a bunk each night and nothing else, so her figures can be checked by hand.
// With the tax, her nights cost 31.90, 34.70 by card, 30.50 by card, 33.30, 37.50, 27.70 and 33.30.
pub fn adas_trip() -> Trip {
  Trip {
    walkers: [Walker { id: 1, name: "Ada", age: 30, picks: Picks() }],
    wallet: Wallet { in_pocket: 5_00, reserve: 50_00 },
  }
}

// The same trip with the most nights at every hut and inn, which makes 22 days.
pub fn longest_walk(take trip: Trip) -> Trip {
  for place in Place.all.filter(it => it.has_beds()) { trip.set_nights(place, max_nights) }
  trip
}
