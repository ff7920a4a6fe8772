import test_tabs { css }
import ../helpers { open_trip, totals }
import ../rules/money { Amount, euros }
import ../rules/prices { Age, Item }
import ../rules/sample { sample_trip }
import ../rules/section { Halt, Section, arrival }
import ../rules/test_trips { adas_trip, longest_walk }
import ../rules/tips { Tip }
import ../rules/trail { Place }
import ../rules/trip { Trip, Wallet }
import ../rules/walker { Membership }

with test_tabs

test "every day has its bill, with the cash that's left that night" {
  tab = open_trip(adas_trip())
  tab.click("Bills")
  expect tab.texts(css(".instruction")) == ["Withdraw €80", "Withdraw €70", "Withdraw €60"]
  expect tab.texts(css(".total .amount")).join(" ")
    == "€31.90 €34.70 €30.50 €33.30 €37.50 €27.70 €33.30 €0.00"
  expect tab.texts(css(".left .amount")).join(" ")
    == "€53.10 €53.10 €123.10 €89.80 €52.30 €84.60 €51.30 €51.30"
  expect tab.count(css(".club-reminder")) == 0
}

test "the printout names the fees to pay, and the members whose rates it counts on" {
  var trip = adas_trip()
  trip.add_walker(2, "Opa", 70, [])
  trip.walkers[0].membership = :member
  trip.walkers[1].membership = :joining
  tab = open_trip(trip)
  tab.click("Bills")
  expect tab.texts(css(".club-reminder")) == [
    "Before you go, pay the club's fee for Opa (€58.00). "
      + "These bills count on club rates for Ada and Opa, so pack proof of membership.",
  ]
  expect tab.is_visible("2 walkers, 8 days, with €58 in club fees")
}

test "paper gets the bills and none of the controls" {
  tab = open_trip(adas_trip())
  tab.click("Bills")
  controls: List<Text> = ["Print the plan", "Start over", "Family"]
  expect controls.all(control => tab.is_visible(control))
  tab.set_printing(true)
  expect not controls.any(control => tab.is_visible(control))
  expect tab.is_visible("Dreiseen Hut → Bad Auen")
}

// The amount that a line of the page names, or 0 if it has none.
fn cents_in(line: Str) -> Int {
  (_, some(rest)) = line.cut_text("€") else return 0
  figure = rest.cut(' ').0
  digits = figure.replace(",", "").replace(".", "").to_int() else panic("not an amount: {line}")
  if figure.has('.') { digits } else { digits * 100 }
}

// Does as the printout says, with a purse. It goes by the page's words, and calls none of the
// rules.
fn follow_printout(trip: Trip) {
  tab = open_trip(trip)
  tab.click("Bills")
  var purse: Int = trip.wallet.in_pocket, billed = 0, paid = 0, withdrawals = List<Int>()
  var withdrawn_today = 0
  for line in tab.texts(css(".fetch .entry, h3.entry, .left .entry")) {
    amount = cents_in(line)
    if line.starts_with("Cash left") {
      expect amount == purse and withdrawn_today <= trip.wallet.limit
      withdrawn_today = 0
    } else if line.starts_with("Bring from home") {
      purse += amount
    } else if line.starts_with("Withdraw in") {
      purse += amount
      withdrawn_today += amount
      withdrawals.push(amount)
    } else {
      place = Place.all.first_where(it => line.starts_with(it.title)) else panic("no place: {line}")
      needs_cash = not place.takes_cards or trip.broken_readers.has(place)
      expect line.contains("Cash only") == needs_cash
      billed += amount
      if needs_cash { (purse, paid) = (purse - amount, paid + amount) }
      expect purse >= trip.wallet.reserve
    }
  }

  on_slips = tab.texts(css(".slip:not(:has(.by-day)) .instruction, .by-day li"))
  expect on_slips.map(it => cents_in(it)).filter(it => it > 0) == withdrawals
  expect tab.texts(css(".instruction")).sum(it => cents_in(it)) == withdrawals.sum()
  expect tab.texts(css(".receipt section p")).sum(it => cents_in(it)) == billed
  expect tab.texts(css(".total .amount")).sum(it => cents_in(it)) == billed
  fees = tab.texts(css(".club-reminder")).join("").split(')').list().sum(it => cents_in(it))
  expect totals(tab)[..3].map(it => cents_in(it)) == [billed + fees, paid, withdrawals.sum()]
  expect tab.is_visible("and {euros(billed + fees - paid)} by card")

  // The purse pays only what's printed, so the family's own expenses all have to be.
  (start, finish) = (trip.section.start, trip.section.finish)
  on_the_way = trip.extras.filter(extra => {
    is_stayed = extra.days_in == 0 or extra.days_in < trip.section.nights_at(extra.place)
    start.km <= extra.place.km <= finish.km and is_stayed
  })

  expect tab.texts(css(".receipt section p")).filter(line => line.starts_with("Map"))
    == on_the_way.sorted_by(it => (it.place.km, it.days_in)).map(it => "Map {euros(it.amount)}")
}

type Choice =
  | walker(Age, Membership, List<Item>)
  | extra(Place, Amount)
  | later_extra(Halt, Amount)
  | broken_machine(Place)
  | broken_reader(Place)

type Choices = List<Choice> where it.size <= 12

test "following any printed plan pays its bills, and keeps the reserve" (
  section: Section,
  wallet: Wallet,
  choices: Choices,
  tip: Tip,
) {
  set_time_limit(120s)
  var trip = Trip { ..adas_trip(), section, wallet, tip }
  for i, choice in choices {
    match choice {
      :walker(age, membership, items) => {
        trip.add_walker(i + 2, "Walker {i}", age, items)
        trip.walkers[trip.walkers.size - 1].membership = membership
      }
      :extra(place, amount) => trip.add_extra(arrival(place), "Map", amount)
      :later_extra(halt, amount) => trip.add_extra(halt, "Map", amount)
      :broken_machine(place) => trip.broken_machines.add(place)
      :broken_reader(place) => trip.broken_readers.add(place)
    }
  }

  follow_printout(trip)
}

test "the example family can follow its plan to a cash-only inn, when things go wrong" {
  var trip = sample_trip()
  trip.section.finish = :mariabrunn
  trip.wallet.limit = 405_00
  (trip.walkers[0].membership, trip.walkers[2].membership) = (:joining, :joining)
  trip.broken_readers.add(:obertann)
  trip.broken_machines.add(each(Place.sankt_orth, :obertann, :mariabrunn))
  follow_printout(trip)
}

test "a printed plan pays an expense at every place, wherever the walk starts" {
  var trip = adas_trip()
  trip.section.start = each(Place.sankt_orth, :obertann, :mariabrunn)
  for place in Place.all { trip.add_extra(arrival(place), "Map", 20_00 + place.km) }
  trip.broken_readers.add(:obertann)
  follow_printout(trip)
}

test "the longest walk's printed plan can be followed, with an expense on each day at each place" {
  set_time_limit(120s)
  var trip = longest_walk(sample_trip())
  trip.wallet.limit = each(405_00, 1000_00)
  trip.tip = each(Tip.nothing, :fifteen)
  for place in Place.all {
    for days_in in 0..3 {
      trip.add_extra(Halt { place, days_in }, "Map", 20_00 + days_in)
    }
  }

  follow_printout(trip)
}
