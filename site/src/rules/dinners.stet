// Who has no main dish at night. Some families cook for themselves, so this changes no bill.
import ./prices { Item }
import ./trail { Place }
import ./walker { Walker }

// These walkers, and no others, have no main dish at any of these places.
pub data Gap { names: List<Text>, places: List<Place> }

// It's written apart from names_without_main, which it checks.
spec fn goes_without(walkers: [Walker], name: Text, place: Place) -> Bool {
  place.kind is :hut | :village and any walker in walkers {
    picks = walker.picks
    has_main =
      picks.wants(place, :stew) or picks.wants(place, :spaetzle) or picks.wants(place, :goulash)
    walker.name == name and walker.age >= 6 and not has_main
  }
}

fn names_without_main(walkers: [Walker], place: Place) -> List<Text> {
  claim every name: Text { result.has(name) == goes_without(walkers, name, place) }

  if not place.has_beds() { return [] }
  without = walkers.filter(walker => walker.band() != :infant and not has_main(walker, place))
  without.map(walker => walker.name)
}

fn has_main(walker: Walker, place: Place) -> Bool {
  Item.all.any(item => item.slot == :main and walker.picks.wants(place, item))
}

// Nights that lack the same people's dishes share a gap, which keeps a note about them short.
pub fn dinner_gaps(walkers: [Walker], places: [Place]) -> List<Gap> {
  claim every place: Place {
    every name: Text {
      is_named = any gap in result { gap.places.has(place) and gap.names.has(name) }
      is_named == (places.has(place) and goes_without(walkers, name, place))
    }
  }

  var places_for = Map<List<Text>, List<Place>>()
  for at, place in places {
    invariant every listed, nights in places_for {
      every night in nights {
        places[..at].has(night) and listed == names_without_main(walkers, night)
      }
    }

    invariant every night in places[..at] {
      listed = names_without_main(walkers, night)
      listed.is_empty() or (places_for.get(listed) is some(nights) and nights.has(night))
    }

    names = names_without_main(walkers, place)
    if not names.is_empty() { places_for.get_or_insert(names, []).push(place) }
  }

  places_for.map((names, nights) => Gap { names, places: nights })
}
