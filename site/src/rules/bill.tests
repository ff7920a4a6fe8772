import ./sample { sample_trip }
import ./section { arrival }

fn described(line: Line) -> Text {
  "{line.charge.item.title} {line.names.join("+")} {line.total()}"
}

test "a bill groups equal charges, and gives only the member a discount" {
  var trip = sample_trip()
  trip.walkers[0].membership = :member
  bill = quote_at(trip, arrival(:gamsblick))
  expect bill.lines().map(described) == [
    "Bunk Jonas 2940", "Bunk Mia 2210", "Bunk Anna 1470", "Bunk Felix 1470",
    "Half board Jonas 4400", "Full board Mia 5200",
    "Dumpling soup Anna 630", "Dumpling soup Felix 440",
    "Climber's stew Anna 940", "Käsespätzle Felix 1110",
    "Breakfast Anna 1470", "Breakfast Felix 1030", "Packed lunch Anna 950",
    "Hot shower Anna+Mia 840", "Visitor's tax Anna+Jonas+Mia 750", "Visitor's tax Felix 0",
  ]
  expect bill.cash_due() == 258_50
}

test "a place that takes cards needs cash only if its reader is broken" {
  var trip = sample_trip()
  expect quote_at(trip, arrival(:sonnbahn)).cash_due() == 0
  trip.broken_readers.add(:sonnbahn)
  expect quote_at(trip, arrival(:sonnbahn)).cash_due() == 24_00 + 24_00 + 18_00 + 12_00
}

test "an extra is on its own place's bill alone" {
  trip = Trip { extras: [Extra { id: 1, place: :seealm, title: "Cheese", amount: 17_25 }] }
  expect quote_at(trip, arrival(:seealm)).cash_due() == 17_25
  expect quote_at(trip, arrival(:moosalm)).total() == 0
}

test "an extra is on its own day's bill alone" {
  var trip = Trip {}
  trip.add_extra(Halt { place: :steinkar, days_in: 1 }, "Guide", 80_00)
  totals = [0, 1, 2].map(days_in => quote_at(trip, Halt { place: :steinkar, days_in }).total())
  expect totals == [0, 80_00, 0]
}

test "each walker's tip is rounded up by itself, and the bill has them all" {
  bill = quote_at(Trip { ..sample_trip(), tip: :five }, arrival(:eissee))
  expect bill.shares.map(share => share.tip) == [2_40, 2_20, 2_80, 1_50]
  expect (bill.tips(), bill.total()) == (8_90, 304_10)
}

test "a member tips on the club rate, and nobody tips on an expense" {
  var trip = Trip { tip: :ten }
  for i, name in ["Ada", "Ben"] { trip.add_walker(i + 1, name, 30, [:stew, :shower, :room]) }
  trip.walkers[1].membership = :member
  trip.add_extra(arrival(:gamsblick), "Schnapps", 20_00)

  // The stew is 12.60 for a guest, and 9.40 for a member.
  expect quote_at(trip, arrival(:gamsblick)).shares.map(share => share.tip) == [1_30, 1_00]
}

test "the lines, the tips and the extras add up to the total" (trip: Trip, halt: Halt) {
  bill = quote_at(trip, halt)
  listed = bill.lines().sum(line => line.total())
  expect listed + bill.tips() + bill.extras.sum(it => it.amount) == bill.total()
}
