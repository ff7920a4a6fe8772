import test_tabs { BrowserTab, css, open_tab }
import ../helpers { open_trip, slips, totals }
import ../rules/sample { sample_trip }
import ../rules/test_trips { adas_trip, longest_walk }
import ../rules/trail { arrival }

with test_tabs

fn open_cash() -> BrowserTab {
  tab = open_trip(adas_trip())
  tab.click("Cash")
  tab
}

fn enter(tab: BrowserTab, label: Str, text: Str) {
  tab.type("{label} (€)", text)
  tab.press("tab")
}

test "each slip shows a sum that comes to its withdrawal" {
  tab = open_cash()
  expect tab.texts(css(".slip h3")) == ["St. Orth", "Obertann", "Mariabrunn"]
  expect slips(tab) == ["Withdraw €80", "Withdraw €70", "Withdraw €60"]
  expect tab.texts(css(".slip dd")) == [
    "€31.90", "€50.00", "€3.10", "−€5.00",
    "€70.80", "€50.00", "€2.30", "−€53.10",
    "€61.00", "€50.00", "€1.30", "−€52.30",
  ]
  expect tab.texts(css(".slip dt:first-child"))
    == ["Obertann", "Mariabrunn", "Bad Auen"].map(next => "Cash bills before {next}")
}

test "the reserve is withdrawn once, and cash in the pocket is used first" {
  tab = open_cash()
  enter(tab, "Emergency reserve", "250")
  expect slips(tab) == ["Withdraw €280", "Withdraw €70", "Withdraw €60"]
  expect tab.is_visible("counting the €250 reserve") and tab.is_visible("Emergency reserve, €250")
  expect tab.has_text(css(".ledger"), "below the €250.00 reserve")
  enter(tab, "Already in your pocket", "305")
  expect slips(tab) == ["Withdraw nothing", "Withdraw €50", "Withdraw €60"]
}

test "a low limit means bringing cash from home, which every screen says" {
  tab = open_cash()
  expect tab.count(css(".from-home")) == 0
  enter(tab, "Your cards' daily limit", "55")
  expect slips(tab) == ["Withdraw €50", "Withdraw €70", "Withdraw €60"]
  expect tab.texts(css(".by-day li")) == ["Day 3 €50", "Day 4 €20", "Day 6 €50", "Day 7 €10"]
  expect tab.texts(css(".from-home strong")) == ["Bring €30 more from home."]
  expect tab.is_visible("in 3 villages, and bring €30 more from home")
  expect tab.has_text(css(".ledger"), "You set out with €35.00,")
  tab.click("Days")
  expect tab.texts(css(".receipt .entry"))[0] == "Bring from home €30.00"
}

test "a broken machine and a broken reader both raise the withdrawal before them" {
  tab = open_cash()
  tab.click("In Obertann")
  expect slips(tab) == ["Withdraw €150", "Machine out of order", "Withdraw €60"]
  tab.click("In Obertann")
  tab.click("At Eissee Hut")
  expect slips(tab) == ["Withdraw €120", "Withdraw €70", "Withdraw €60"]
  expect totals(tab)[..2] == ["€228.90", "€198.40"]
  expect tab.texts(css(".marker.cash-only text")).has("Eissee Hut")
}

test "every screen says that a place whose reader is down needs cash" {
  tab = open_cash()
  tab.click("At Eissee Hut")
  tab.click("Family")
  expect tab.is_visible("100 km in 8 days, with cash needed for 6 of 7 nights.")
  tab.click("Days")
  tab.click("Day 2 Eissee Hut")
  expect tab.texts(css(".menu .badge")) == ["Cash only", "Club rates", "Cash only"]
  expect tab.texts(css(".receipt footer .entry"))[1..3] == ["In cash €34.70", "By card €0.00"]
}

test "if the first machine is broken, its share is brought from home" {
  tab = open_cash()
  tab.click("In St. Orth")
  expect slips(tab) == ["Machine out of order", "Withdraw €70", "Withdraw €60"]
  expect tab.texts(css(".from-home strong")) == ["Bring €80 more from home."]
}

test "a reserve that isn't money is turned down" {
  tab = open_cash()
  for text in ["", "-20", "plenty"] {
    enter(tab, "Emergency reserve", text)
    expect tab.value("Emergency reserve (€)") == "50.00" and slips(tab)[0] == "Withdraw €80"
  }
}

test "the ledger follows the cash from stop to stop" {
  expect open_cash().texts(css(".ledger td")).chunks(5).map(row => row.join("|")) == [
    "1|St. Orth|+€80.00||€85.00",
    "1|Gamsblick Hut||−€31.90|€53.10",
    "3|Obertann|+€70.00||€123.10",
    "4|Adlerhorst||−€33.30|€89.80",
    "5|Steinkar Hut||−€37.50|€52.30",
    "6|Mariabrunn|+€60.00|−€27.70|€84.60",
    "7|Dreiseen Hut||−€33.30|€51.30",
  ]
}

test "the ledger has room for every place on the trail" {
  var trip = adas_trip()
  for place in trip.section.places() {
    trip.broken_readers.add(place)
    trip.add_extra(arrival(place), "Postcard", 1_00)
  }

  tab = open_trip(trip)
  tab.click("Cash")
  expect tab.count(css(".ledger tbody tr")) == 18
  expect tab.texts(css(".slip h3")).last() == "Bad Auen"
}

test "the ledger has room for every day of the longest walk" {
  var trip = longest_walk(adas_trip())
  for halt in trip.section.halts() {
    trip.broken_readers.add(halt.place)
    trip.add_extra(halt, "Postcard", 1_00)
  }

  tab = open_trip(trip)
  tab.click("Cash")
  expect tab.count(css(".ledger tbody tr")) == 18 + 14
  expect tab.texts(css(".ledger tbody tr:last-child td"))[..2] == ["22", "Bad Auen"]
}

test "on a phone, the ledger has room for the day, and for withdrawals of €1,000" {
  tab = open_trip(longest_walk(sample_trip()))
  tab.resize(360, 800)
  tab.click("Cash")
  card = tab.bounding_box(css(".ledger"))
  expect tab.bounding_box(css(".ledger th:first-child")).width > 0.0
  last_column = tab.bounding_box(css(".ledger th:last-child"))
  expect last_column.x + last_column.width < card.x + card.width
}

test "a village has one slip, whose sum covers the whole stay" {
  var trip = adas_trip()
  trip.set_nights(:mariabrunn, 3)
  tab = open_trip(trip)
  tab.click("Cash")
  expect slips(tab) == ["Withdraw €80", "Withdraw €70", "Withdraw €120"]
  expect tab.texts(css(".slip:last-child dd")) == ["€116.40", "€50.00", "€5.90", "−€52.30"]
  expect tab.is_visible("in 3 villages")
}

test "the fields and the ticks show what the plan is based on" {
  var trip = adas_trip()
  trip.wallet.limit = 400_00
  trip.broken_machines.add(:mariabrunn)
  trip.broken_readers.add(:obertann)
  tab = open_trip(trip)
  tab.click("Cash")
  fields = ["Emergency reserve", "Already in your pocket", "Your cards' daily limit"]
  expect fields.map(label => tab.value("{label} (€)")) == ["50.00", "5.00", "400.00"]
  expect tab.texts(css("label:has(:checked)")) == ["In Mariabrunn", "At Obertann"]
}

test "each figure of the totals, the slips and the ledger has its own label" {
  var trip = adas_trip()
  trip.section.finish = :mariabrunn
  tab = open_trip(trip)
  tab.click("Cash")
  expect tab.texts(css(".totals dt"))
    == ["The whole walk", "To pay in cash", "To withdraw", "Most cash carried"]
  expect tab.texts(css(".slip:last-child :is(dt, dd)")) == [
    "Cash bills here", "€27.70",
    "Emergency reserve", "€50.00",
    "Left over, to carry on", "€4.60",
    "Less what you arrive with", "−€52.30",
  ]
  expect tab.texts(css(".ledger th")) == ["Day", "Place", "Withdraw", "Pay", "Cash left"]
  expect tab.texts(css(".key.cash-only")) == ["Cash only"]
}

fn slips_for_later(tab: BrowserTab) -> List<Text> { tab.texts(css(".slip:has(.for-later) h3")) }

test "a slip that withdraws for later bills says so, on paper too" {
  tab = open_tab("/")
  tab.click("Cash")
  expect slips_for_later(tab).is_empty()
  tab.click("In Mariabrunn")
  expect slips(tab) == ["Withdraw €460", "Withdraw €1,210", "Machine out of order"]
  expect slips_for_later(tab) == ["Obertann"]
  enter(tab, "Your cards' daily limit", "600")
  expect slips(tab) == ["Withdraw €470", "Withdraw €1,200", "Machine out of order"]
  expect tab.texts(css(".slip dd:nth-of-type(3)"))[..2] == ["€17.10", "€533.20"]
  expect slips_for_later(tab) == ["St. Orth", "Obertann"]
  tab.click("Bills")
  tab.set_printing(true)
  sentence = "What's left over is needed for later bills, which the machines ahead can't cover."
  expect tab.texts(css(".for-later")) == [sentence, sentence]
}

test "what's left of a full pocket isn't said to be for later bills" {
  tab = open_tab("/")
  tab.click("Cash")
  enter(tab, "Already in your pocket", "2000")
  expect slips(tab) == List.filled(3, "Withdraw nothing") and slips_for_later(tab).is_empty()
}

test "the sentence about later bills begins at €10 over" {
  // Ada's bills after Obertann are 140.80, and its two days give 140, so she brings 0.80 or more.
  var trip = adas_trip()
  trip.add_extra(arrival(:adlerhorst), "Guide", 70_00)
  trip.wallet.limit = 70_00
  tab = open_trip(trip)
  tab.click("Cash")
  for (pocket, over, sentences) in [("31.90", "€10.00", 1), ("31.89", "€9.99", 0)] {
    enter(tab, "Already in your pocket", pocket)
    expect tab.texts(css(".slip dd"))[2] == over and slips_for_later(tab).size == sentences
  }
}

test "at €400 a day, the morning's withdrawals leave only €60 to bring from home" {
  tab = open_tab("/")
  tab.click("Cash")
  enter(tab, "Your cards' daily limit", "400")
  expect tab.texts(css(".from-home strong")) == ["Bring €60 more from home."]
  expect slips(tab) == ["Withdraw €400", "Withdraw €680", "Withdraw €530"]
  expect tab.texts(css(".by-day li")) == ["Day 3 €400", "Day 4 €280", "Day 6 €400", "Day 7 €130"]
  expect slips_for_later(tab).is_empty() and tab.has_text(css(".totals"), "in 3 villages")
  rows = tab.texts(css(".ledger td")).chunks(5).map(row => row[..3].join("|"))
  expect rows.filter(row => row.contains("+")) == [
    "1|St. Orth|+€400.00",
    "3|Obertann|+€400.00", "4|Obertann|+€280.00",
    "6|Mariabrunn|+€400.00", "7|Mariabrunn|+€130.00",
  ]
  tab.click("Bills")
  tab.set_printing(true)
  expect tab.texts(css(".by-day li")).size == 4
  day_4 = tab.texts(css(`[aria-label="Bill for day 4"] .entry`))
  expect day_4[0] == "Withdraw in Obertann €280.00" and day_4[1].starts_with("Tannbahn")
  expect tab.texts(css(".left .amount"))[5] == "€312.10"
}
