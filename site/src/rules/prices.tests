fn guest(band: Band) -> Rate { Rate { band, is_member: false } }
fn member(band: Band) -> Rate { Rate { band, is_member: true } }

test "each band begins and ends where its label says" {
  ages: List<Age> = [0, 5, 6, 14, 15, 25, 26, 64, 65]
  expect ages.map(age => band_for(age).ages).join(" ")
    == "0–5 0–5 6–14 6–14 15–25 15–25 26–64 26–64 65+"
}

test "a bunk's price follows the hut, the age and the membership" {
  expect price(:steinkar, :bunk, guest(:adult)) == 3500
  expect price(:steinkar, :bunk, member(:adult)) == 1750
  expect price(:steinkar, :bunk, guest(:senior)) == 3500
  expect price(:steinkar, :bunk, guest(:youth)) == 2630
  expect price(:steinkar, :bunk, guest(:child)) == 1750
  expect price(:steinkar, :bunk, member(:child)) == 870
  expect price(:steinkar, :bunk, guest(:infant)) == 0
}

test "a member pays in full at a private hut, and for other dishes at a club hut" {
  expect price(:adlerhorst, :bunk, member(:adult)) == 3080
  expect price(:dreiseen, :goulash, member(:adult)) == 2090
  expect price(:dreiseen, :stew, member(:adult)) == 990
}

test "packages and the tax don't rise with the altitude" {
  expect price(:steinkar, :half_board, guest(:adult)) == 4400
  expect price(:steinkar, :half_board, guest(:child)) == 3080
  expect price(:steinkar, :visitor_tax, guest(:youth)) == 250
  expect price(:steinkar, :visitor_tax, guest(:child)) == 0
}

test "nobody pays more than an adult guest" (place: Place, item: Item, rate: Rate) {
  expect price(place, item, rate) <= price(place, item, guest(:adult))
}

// The proofs hold for any price list, so the tests below are all that notice a slip in this one.

test "every item has its price for each age" {
  rows = Item.all.map(item => {
    place: Place = if item == :cable_car { :sonnbahn } else { :obertann }
    "{item.name} {Band.all.map(band => "{price(place, item, guest(band))}").join(" ")}"
  })

  expect rows == [
    "cable_car 0 1200 1800 2400 1920",
    "cheese_board 480 840 1200 1200 1200",
    "pancakes 560 980 1400 1400 1400",
    "bunk 0 1400 2100 2800 2800",
    "room 0 2100 3150 4200 4200",
    "half_board 1760 3080 4400 4400 4400",
    "full_board 2080 3640 5200 5200 5200",
    "soup 240 420 600 600 600",
    "stew 480 840 1200 1200 1200",
    "spaetzle 600 1050 1500 1500 1500",
    "goulash 760 1330 1900 1900 1900",
    "strudel 240 420 600 600 600",
    "breakfast 560 980 1400 1400 1400",
    "packed_lunch 360 630 900 900 900",
    "drink 400 400 400 400 400",
    "shower 400 400 400 400 400",
    "visitor_tax 0 0 250 250 250",
  ]
}

test "the club has a fee for each age, and four discounts" {
  expect Band.all.map(band => Int(band.fee)) == [12_00, 24_00, 52_00, 75_00, 58_00]

  // A guest pays 32.20, 48.30, 13.80 and 24.00.
  expect price(:eissee, :bunk, member(:adult)) == 16_10
  expect price(:eissee, :room, member(:adult)) == 36_20
  expect price(:eissee, :stew, member(:adult)) == 10_30
  expect price(:sonnbahn, :cable_car, member(:adult)) == 19_20
}

test "each place sells what its kind does, apart from five gaps" {
  gaps: List<(Place, Item)> = [
    (:eissee, :full_board),
    (:adlerhorst, :stew),
    (:steinkar, :room),
    (:steinkar, :shower),
    (:mariabrunn, :full_board),
  ]
  for place in Place.all {
    for item in Item.all {
      is_usual = match place.kind {
        :trailhead => false
        :lift => item == :cable_car
        :dairy => item is :cheese_board | :pancakes | :drink
        :hut | :village => item is not :cable_car | :cheese_board | :pancakes
      }

      expect sells(place, item) == (is_usual and not gaps.has((place, item)))
    }
  }
}

fn prices_along_the_trail(item: Item) -> List<Int> {
  sellers = Place.all.filter(place => sells(place, item))
  sellers.map(place => Int(price(place, item, guest(:adult))))
}

test "each place has its own level of prices" {
  expect prices_along_the_trail(:cable_car) == [24_00, 16_00, 22_00]
  expect prices_along_the_trail(:pancakes) == [14_00, 15_40, 13_30, 14_70, 14_00, 14_00]
  expect prices_along_the_trail(:bunk) == [29_40, 32_20, 28_00, 30_80, 35_00, 25_20, 30_80]
}
