table Unseen    | text: Str {
  space         | "\u{200B}"
  non_joiner    | "\u{200C}"
  joiner        | "\u{200D}"
  left_to_right | "\u{200E}"
  word_joiner   | "\u{2060}"
  byte_order    | "\u{FEFF}"
  soft_hyphen   | "\u{AD}"
}

fn sprinkled(text: Str, marks: [(u8, Unseen)]) -> Text {
  var pieces = List<Text>()
  for c in text.chars { pieces.push("{c}") }
  for (at, mark) in marks { pieces.insert(at % (pieces.size + 1), mark.text) }
  pieces.join("")
}

test "zero-width characters, wherever they are, make no difference to whose name it is" (
  in_saved: List<(u8, Unseen)>,
  in_typed: List<(u8, Unseen)>,
) {
  var trip = Trip {}
  trip.add_walker(1, sprinkled("Zoë", in_saved), 9, [])
  for same in ["Zoë", " ZOË ", "Zoe\u{308}"] {
    expect trip.is_name_taken(sprinkled(same, in_typed), none)
    expect not trip.is_name_taken(sprinkled(same, in_typed), 1)
  }

  for other in ["Zoe", "Zo ë", "Zoëy"] {
    expect not trip.is_name_taken(sprinkled(other, in_typed), none)
  }
}

fn main_dishes(trip: Trip, who: Int) -> List<Item> {
  nights = trip.section.nights().filter(night => night.place == :eissee)
  nights.flat_map(night => trip.walkers[who].picks.at(night).filter(item => item.slot == :main))
}

test "a new night copies the night before, and a dropped one comes back as it was" {
  var trip = Trip {}
  trip.add_walker(1, "Ada", 30, [:stew])
  trip.set_nights(:eissee, 2)
  expect main_dishes(trip, 0) == [:stew, :stew]
  trip.walkers[0].picks.set(Halt { place: :eissee, days_in: 1 }, :goulash, true)
  trip.set_nights(:eissee, 1)
  trip.walkers[0].picks.set(Halt { place: :eissee, days_in: 0 }, :spaetzle, true)
  trip.set_nights(:eissee, 3)
  expect main_dishes(trip, 0) == [:spaetzle, :goulash, :goulash]
}

test "a new walker has the usual picks on a night that comes back, and a copy on a new one" {
  var trip = Trip {}
  trip.set_nights(:eissee, 2)
  trip.set_nights(:eissee, 1)
  trip.add_walker(1, "Ada", 30, [:stew])
  trip.walkers[0].picks.set(Halt { place: :eissee, days_in: 0 }, :goulash, true)
  trip.set_nights(:eissee, 2)
  expect main_dishes(trip, 0) == [:goulash, :stew]
  trip.walkers[0].picks.set(Halt { place: :eissee, days_in: 1 }, :spaetzle, true)
  trip.set_nights(:eissee, 3)
  expect main_dishes(trip, 0) == [:goulash, :spaetzle, :spaetzle]
}
