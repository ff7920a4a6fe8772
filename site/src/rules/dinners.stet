// Who has no main dish at night. Some families cook for themselves, so this changes no bill.
import ./prices { Item }
import ./section { Halt }
import ./walker { Walker }

// These walkers, and no others, have no main dish at any of these halts.
pub data Gap { names: List<Text>, halts: List<Halt> }

// It's written apart from names_without_main, which it checks.
spec fn goes_without(walkers: [Walker], name: Text, halt: Halt) -> Bool {
  halt.place.kind is :hut | :village and any walker in walkers {
    picks = walker.picks
    has_main =
      picks.wants(halt, :stew) or picks.wants(halt, :spaetzle) or picks.wants(halt, :goulash)
    walker.name == name and walker.age >= 6 and not has_main
  }
}

fn names_without_main(walkers: [Walker], halt: Halt) -> List<Text> {
  claim every name: Text { result.has(name) == goes_without(walkers, name, halt) }

  if not halt.place.has_beds() { return [] }
  without = walkers.filter(walker => walker.band() != :infant and not has_main(walker, halt))
  without.map(walker => walker.name)
}

fn has_main(walker: Walker, halt: Halt) -> Bool {
  Item.all.any(item => item.slot == :main and walker.picks.wants(halt, item))
}

// Nights that lack the same people's dishes share a gap, which keeps a note about them short.
pub fn dinner_gaps(walkers: [Walker], halts: [Halt]) -> List<Gap> {
  claim every halt: Halt {
    every name: Text {
      is_named = any gap in result { gap.halts.has(halt) and gap.names.has(name) }
      is_named == (halts.has(halt) and goes_without(walkers, name, halt))
    }
  }

  var nights_for = Map<List<Text>, List<Halt>>()
  for at, halt in halts {
    invariant every listed, nights in nights_for {
      every night in nights {
        halts[..at].has(night) and listed == names_without_main(walkers, night)
      }
    }

    invariant every night in halts[..at] {
      listed = names_without_main(walkers, night)
      listed.is_empty() or (nights_for.get(listed) is some(nights) and nights.has(night))
    }

    names = names_without_main(walkers, halt)
    if not names.is_empty() { nights_for.get_or_insert(names, []).push(halt) }
  }

  nights_for.map((names, nights) => Gap { names, halts: nights })
}
