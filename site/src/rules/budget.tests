import ./picks { Picks }
import ./trail { Halt, Place, Section }
import ./trip { Wallet }
import ./walker { Walker }

// With the tax, her cash-only bunks are 31.90 before Obertann, 33.30 and 37.50 before Mariabrunn,
// and then 27.70 there and 33.30 at Dreiseen Hut.
fn lone_trip() -> Trip {
  Trip {
    walkers: [Walker { id: 1, name: "Ada", age: 30, picks: Picks() }],
    wallet: Wallet { in_pocket: 5_00, reserve: 50_00 },
  }
}

fn withdrawals(trip: Trip) -> List<(Place, Int)> {
  made = budget_for(trip).visits.filter(visit => visit.withdrawal > 0)
  made.map(visit => (visit.bill.halt.place, Int(visit.withdrawal)))
}

test "each village's withdrawal lasts until the next village" {
  expect withdrawals(lone_trip())
    == [(:sankt_orth, 80_00), (:obertann, 70_00), (:mariabrunn, 60_00)]
  budget = budget_for(lone_trip())
  expect (budget.cash_spent(), budget.withdrawn(), budget.most_carried())
    == (163_70, 210_00, 123_10)
}

test "a broken machine's share is withdrawn at the village before" {
  var trip = lone_trip()
  trip.broken_machines.add(:mariabrunn)
  expect withdrawals(trip) == [(:sankt_orth, 80_00), (:obertann, 130_00)]
}

test "a walk that starts at an inn doesn't pay for a night there" {
  trip = Trip { ..lone_trip(), section: Section { start: :mariabrunn, finish: :bad_auen } }
  expect withdrawals(trip) == [(:mariabrunn, 80_00)]
  expect total_cost(trip) == 33_30
}

test "with nobody walking, only the reserve is withdrawn" {
  expect withdrawals(Trip {}) == [(:sankt_orth, 150_00)]
}

test "the total is the sum of the bills and the fees" (trip: Trip) {
  expect total_cost(trip) == budget_for(trip).visits.sum(visit => visit.bill.total()) + trip.fees()
}

test "each night is billed once, and a dropped rest day's expenses aren't" {
  var trip = lone_trip()
  trip.set_nights(:steinkar, 3)
  trip.add_extra(Halt { place: :steinkar, days_in: 2 }, "Guide", 80_00)
  expect total_cost(trip) == 228_90 + 2 * 37_50 + 80_00
  trip.set_nights(:steinkar, 2)
  expect total_cost(trip) == 228_90 + 37_50
  expect budget_for(trip).cash_spent() == 163_70 + 37_50
}

test "the morning after a stay doesn't bill the rest day that it took the place of" {
  var trip = lone_trip()
  trip.set_nights(:mariabrunn, 2)
  trip.add_extra(Halt { place: :mariabrunn, days_in: 1 }, "Pool", 30_00)
  trip.set_nights(:mariabrunn, 1)
  expect budget_for(trip) == budget_for(lone_trip()) and total_cost(trip) == 228_90
}
