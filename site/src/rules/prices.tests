fn guest(band: Band) -> Rate { Rate { band, is_member: false } }
fn member(band: Band) -> Rate { Rate { band, is_member: true } }

test "each band begins and ends where its label says" {
  ages: List<Age> = [0, 5, 6, 14, 15, 25, 26, 64, 65]
  expect ages.map(age => band_for(age).ages).join(" ")
    == "0–5 0–5 6–14 6–14 15–25 15–25 26–64 26–64 65+"
}

test "a bunk's price follows the hut, the age and the membership" {
  expect price(:steinkar, :bunk, guest(:adult)) == 3500
  expect price(:steinkar, :bunk, member(:adult)) == 1750
  expect price(:steinkar, :bunk, guest(:senior)) == 3500
  expect price(:steinkar, :bunk, guest(:youth)) == 2630
  expect price(:steinkar, :bunk, guest(:child)) == 1750
  expect price(:steinkar, :bunk, member(:child)) == 870
  expect price(:steinkar, :bunk, guest(:infant)) == 0
}

test "a member pays in full at a private hut, and for other dishes at a club hut" {
  expect price(:adlerhorst, :bunk, member(:adult)) == 3080
  expect price(:dreiseen, :goulash, member(:adult)) == 2090
  expect price(:dreiseen, :stew, member(:adult)) == 990
}

test "packages and the tax don't rise with the altitude" {
  expect price(:steinkar, :half_board, guest(:adult)) == 4400
  expect price(:steinkar, :half_board, guest(:child)) == 3080
  expect price(:steinkar, :visitor_tax, guest(:youth)) == 250
  expect price(:steinkar, :visitor_tax, guest(:child)) == 0
}

test "nobody pays more than an adult guest" (place: Place, item: Item, rate: Rate) {
  expect price(place, item, rate) <= price(place, item, guest(:adult))
}
