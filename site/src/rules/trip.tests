table Unseen    | text: Str {
  space         | "\u{200B}"
  non_joiner    | "\u{200C}"
  joiner        | "\u{200D}"
  left_to_right | "\u{200E}"
  word_joiner   | "\u{2060}"
  byte_order    | "\u{FEFF}"
  soft_hyphen   | "\u{AD}"
}

fn sprinkled(text: Str, marks: [(u8, Unseen)]) -> Text {
  var pieces = List<Text>()
  for c in text.chars { pieces.push("{c}") }
  for (at, mark) in marks { pieces.insert(at % (pieces.size + 1), mark.text) }
  pieces.join("")
}

test "zero-width characters, wherever they are, make no difference to whose name it is" (
  in_saved: List<(u8, Unseen)>,
  in_typed: List<(u8, Unseen)>,
) {
  var trip = Trip {}
  trip.add_walker(sprinkled("Zoë", in_saved), 9, [])
  for same in ["Zoë", " ZOË ", "Zoe\u{308}"] {
    expect trip.is_name_taken(sprinkled(same, in_typed), none)
    expect not trip.is_name_taken(sprinkled(same, in_typed), 1)
  }

  for other in ["Zoe", "Zo ë", "Zoëy"] {
    expect not trip.is_name_taken(sprinkled(other, in_typed), none)
  }
}
