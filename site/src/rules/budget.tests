import ./prices { Item }
import ./sample { sample_trip }
import ./section { DaysIn, Halt, Section }
import ./test_trips { adas_trip }
import ./tips { Tip }
import ./total { total_cost }
import ./trail { Place }
import ./trip
import ./walker { Walker }

fn planned_withdrawals(trip: Trip) -> List<(Place, Int)> {
  made = budget_for(trip).visits.filter(visit => visit.withdrawal > 0)
  made.map(visit => (visit.bill.halt.place, Int(visit.withdrawal)))
}

test "each village's withdrawal lasts until the next village" {
  expect planned_withdrawals(adas_trip())
    == [(:sankt_orth, 80_00), (:obertann, 70_00), (:mariabrunn, 60_00)]
  budget = budget_for(adas_trip())
  expect (budget.cash_spent(), budget.withdrawn(), budget.most_carried())
    == (163_70, 210_00, 123_10)
}

test "a broken machine's share is withdrawn at the village before" {
  var trip = adas_trip()
  trip.broken_machines.add(:mariabrunn)
  expect planned_withdrawals(trip) == [(:sankt_orth, 80_00), (:obertann, 130_00)]
}

test "a walk that starts at an inn doesn't pay for a night there" {
  trip = Trip { ..adas_trip(), section: Section { start: :mariabrunn, finish: :bad_auen } }
  expect planned_withdrawals(trip) == [(:mariabrunn, 80_00)]
  expect total_cost(trip) == 33_30
}

test "with nobody walking, only the reserve is withdrawn" {
  expect planned_withdrawals(Trip {}) == [(:sankt_orth, 150_00)]
}

test "each night is billed once, and a dropped rest day's expenses aren't" {
  var trip = adas_trip()
  trip.set_nights(:steinkar, 3)
  trip.add_extra(Halt { place: :steinkar, days_in: 2 }, "Guide", 80_00)
  expect total_cost(trip) == 228_90 + 2 * 37_50 + 80_00
  trip.set_nights(:steinkar, 2)
  expect total_cost(trip) == 228_90 + 37_50
  expect budget_for(trip).cash_spent() == 163_70 + 37_50
}

test "the morning after a stay doesn't bill the rest day that it took the place of" {
  var trip = adas_trip()
  trip.set_nights(:mariabrunn, 2)
  trip.add_extra(Halt { place: :mariabrunn, days_in: 1 }, "Pool", 30_00)
  trip.set_nights(:mariabrunn, 1)
  expect budget_for(trip) == budget_for(adas_trip()) and total_cost(trip) == 228_90
}

// The rest is a slow model of the walk. It counts the days as they pass, and shares no rule about
// nights, days, tips or cash with the code. It takes a walker's charges at one halt as given.
data Step { day: Int, place: Place, billed: Int, withdrawn: Int = 0 }

const food_and_drink: List<Item> = [
  :cheese_board, :pancakes, :soup, :stew, :spaetzle, :goulash, :strudel,
  :breakfast, :packed_lunch, :drink, :half_board, :full_board,
]

// The walker puts down ten cents at a time, until that's enough of a tip.
fn paid_by(walker: Walker, halt: Halt, tip: Tip) -> Int {
  charges = walker.share(halt, :nothing).charges
  food = charges.filter(it => food_and_drink.has(it.item)).sum(it => it.amount)
  var coins = 0
  while coins * 100 < food * [0, 5, 10, 15][Int(tip)] { coins += 10 }
  charges.sum(it => it.amount) + coins
}

fn spent_at(trip: Trip, place: Place, days_in: DaysIn, buys: Bool) -> Int {
  own = trip.extras.filter(it => it.place == place and it.days_in == days_in).sum(it => it.amount)
  if not buys { return own }
  own + trip.walkers.sum(it => paid_by(it, Halt { place, days_in }, trip.tip))
}

fn model_steps(trip: Trip, has_mornings: Bool) -> List<Step> {
  (start, finish) = (trip.section.start, trip.section.finish)
  var day = 1, steps = List<Step>()
  steps.push(Step { day, place: start, billed: spent_at(trip, start, 0, false) })
  for place in Place.all.filter(it => start.km < it.km <= finish.km) {
    nights = max(trip.section.chosen_nights.get(place) else 1, if place == finish { 0 } else { 1 })
    if not place.has_beds() or nights == 0 {
      steps.push(Step { day, place, billed: spent_at(trip, place, 0, not place.has_beds()) })
      continue
    }

    for night in 0..nights {
      steps.push(Step { day, place, billed: spent_at(trip, place, night, true) })
      day += 1
    }

    if has_mornings and place.kind == :village and place != finish {
      steps.push(Step { day, place, billed: 0 })
    }
  }

  steps
}

fn most_at(trip: Trip, place: Place) -> Int {
  if trip.can_withdraw(place) { trip.wallet.limit - trip.wallet.limit % 10_00 } else { 0 }
}

// Whenever the purse runs short, one more note comes from the latest village that can still give
// one, on its earliest day, or else from home. Returns what comes from home.
fn model_withdrawals(trip: Trip, edit steps: List<Step>) -> Int {
  var purse: Int = trip.wallet.in_pocket, from_home = 0
  for now in 0..steps.size {
    if trip.is_cash_only(steps[now].place) { purse -= steps[now].billed }
    while purse < trip.wallet.reserve {
      purse += 10_00
      open = List
        .filled_by(now + 1, i => i)
        .filter(i => steps[i].withdrawn < most_at(trip, steps[i].place))
      if open.min_by(i => (-steps[i].place.km, i)) is some(best) {
        steps[best].withdrawn += 10_00
      } else {
        from_home += 10_00
      }
    }
  }

  from_home
}

fn as_steps(trip: Trip) -> List<Step> {
  budget_for(trip).visits.map(visit => Step {
    day: trip.section.day_of(visit.bill.halt),
    place: visit.bill.halt.place,
    billed: visit.bill.total(),
    withdrawn: visit.withdrawal,
  })
}

type Village = sankt_orth | obertann | mariabrunn | bad_auen
type Change = pick(Halt, Item) | extra(Halt, u16) | broken_machine(Village) | broken_reader(Village)

// The amounts are such that the example family often meets the limit, and often doesn't.
fn changed_sample(section: Section, limit: u8, in_pocket: u16, changes: [Change]) -> Trip {
  var trip = Trip { ..sample_trip(), section }
  (trip.wallet.limit, trip.wallet.in_pocket) = (Int(limit) * 5_00, in_pocket)
  for place, nights in section.chosen_nights { trip.set_nights(place, nights) }
  for change in changes {
    match change {
      :pick(halt, item) => trip.walkers[0].picks.set(halt, item, true)
      :extra(halt, amount) => trip.add_extra(halt, "Map", amount)
      :broken_machine(village) => trip.broken_machines.add(trail.villages[Int(village)])
      :broken_reader(village) => trip.broken_readers.add(trail.villages[Int(village)])
    }
  }

  trip
}

test "the days, the bills and the withdrawals are the slow model's" (
  section: Section,
  limit: u8,
  in_pocket: u16,
  changes: List<Change>,
  tip: Tip,
) {
  set_time_limit(120s)
  trip = Trip { ..changed_sample(section, limit, in_pocket, changes), tip }
  var steps = model_steps(trip, true)
  expect model_withdrawals(trip, edit steps) == budget_for(trip).from_home
  expect as_steps(trip) == steps and steps.last()?.day == section.day_count()
  expect total_cost(trip) == steps.sum(step => step.billed)
}

test "with one night everywhere, the mornings change no withdrawal unless one was at the limit" (
  section: Section,
  limit: u8,
  in_pocket: u16,
  changes: List<Change>,
) {
  set_time_limit(120s)
  trip = changed_sample(Section { ..section, chosen_nights: Map() }, limit, in_pocket, changes)
  var before = model_steps(trip, false)
  from_home = model_withdrawals(trip, edit before)
  if before.any(step => 0 < step.withdrawn == most_at(trip, step.place)) { return }
  expect budget_for(trip).from_home == from_home
  expect as_steps(trip).filter(it => it.withdrawn > 0) == before.filter(it => it.withdrawn > 0)
}
