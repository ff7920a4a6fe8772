fn machine(place: Int, limit: Cents, due: Cents = 0) -> Stop { Stop { place, limit, due } }
fn hut(due: Cents) -> Stop { Stop { place: 0, limit: 0, due } }

test "the first withdrawal includes the reserve, and the next uses the change" {
  stops = [machine(1, 1000_00), hut(123_40), machine(2, 1000_00, due: 20_00), hut(55_00)]
  expect plan(stops, 30_00, 100_00) == Plan { from_home: 0, withdrawals: [200_00, 0, 70_00, 0] }
}

test "what a later machine can't give is taken from an earlier one" {
  stops = [machine(1, 405_00), hut(100_00), machine(2, 405_00), hut(550_00)]
  expect plan(stops, 0, 50_00) == Plan { from_home: 0, withdrawals: [300_00, 0, 400_00, 0] }
}

test "what no machine can give is brought from home" {
  expect plan([machine(1, 200_00), hut(500_00)], 0, 50_00)
    == Plan { from_home: 350_00, withdrawals: [200_00, 0] }
}

test "a full pocket needs no machine" {
  expect plan([machine(1, 400_00), hut(50_00)], 150_00, 100_00)
    == Plan { from_home: 0, withdrawals: [0, 0] }
}

test "a stay withdraws as early as it can, and no more than it needs" {
  stay = [machine(1, 405_00, due: 10_00), machine(1, 405_00, due: 10_00), machine(1, 405_00)]
  expect plan(stay + [hut(300_00)], 0, 50_00).withdrawals == [370_00, 0, 0, 0]
  expect plan(stay + [hut(500_00)], 0, 50_00).withdrawals == [400_00, 170_00, 0, 0]
}

test "a later day's withdrawal can't pay an earlier bill" {
  stay = [machine(1, 200_00, due: 300_00), machine(1, 200_00)]
  expect plan(stay, 0, 0) == Plan { from_home: 100_00, withdrawals: [200_00, 0] }
}

// Walks the stops with a purse, as the family would.
fn keeps_reserve(stops: [Stop], at_start: Int, withdrawals: [Int], reserve: Int) -> Bool {
  var purse = at_start
  for i, stop in stops {
    purse += withdrawals[i] - stop.due
    if purse < reserve or withdrawals[i] > stop.limit { return false }
  }

  true
}

test "no note is fetched that could be left, or fetched at a later place" (
  days: List<(Bool, u16, u16)>,
  in_pocket: u16,
  reserve: u16,
) {
  var stops = List<Stop>(), place = 0
  for (walks_on, limit, due) in days {
    if walks_on { place += 1 }
    stops.push(Stop { place, limit, due })
  }

  planned = plan(stops, in_pocket, reserve)

  // The cash from home comes first, and the 0 at the end stands for never.
  fetched: List<Int> = [Int(planned.from_home)] + planned.withdrawals.map(it => Int(it)) + [0]
  for early in 0..fetched.size {
    if fetched[early] == 0 { continue }
    for late in early + 1..fetched.size {
      if early > 0 and stops.get(late - 1)?.place == stops[early - 1].place { continue }
      var moved = copy fetched
      moved[early] -= note
      moved[late] += note
      expect not keeps_reserve(stops, in_pocket + moved[0], moved[1..], reserve)
    }
  }
}
