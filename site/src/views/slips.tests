import test_tabs { BrowserTab, css, open_tab }
import ../helpers {
  add_extra, choose_tip, enter_amount, hire_a_guide, open_adas_cash, open_trip, show_day, slips,
  totals,
}
import ../rules/section { arrival }
import ../rules/test_trips { adas_trip }

with test_tabs

test "each slip shows a sum that comes to its withdrawal" {
  tab = open_adas_cash()
  expect tab.texts(css(".slip h3")) == ["St. Orth", "Obertann", "Mariabrunn"]
  expect slips(tab) == ["Withdraw €80", "Withdraw €70", "Withdraw €60"]
  expect tab.texts(css(".slip dd")) == [
    "€31.90", "€50.00", "€3.10", "−€5.00",
    "€70.80", "€50.00", "€2.30", "−€53.10",
    "€61.00", "€50.00", "€1.30", "−€52.30",
  ]
  expect tab.texts(css(".slip dt:first-child"))
    == ["Obertann", "Mariabrunn", "Bad Auen"].map(next => "Cash bills before {next}")
}

test "a village has one slip, whose sum covers the whole stay" {
  var trip = adas_trip()
  trip.set_nights(:mariabrunn, 3)
  tab = open_trip(trip)
  tab.click("Cash")
  expect slips(tab) == ["Withdraw €80", "Withdraw €70", "Withdraw €120"]
  expect tab.texts(css(".slip:last-child dd")) == ["€116.40", "€50.00", "€5.90", "−€52.30"]
  expect tab.is_visible("in 3 villages")
}

fn slips_for_later(tab: BrowserTab) -> List<Text> { tab.texts(css(".slip:has(.for-later) h3")) }

test "a slip that withdraws for later bills says so, on paper too" {
  tab = open_tab("/")
  tab.click("Cash")
  expect slips_for_later(tab).is_empty()
  tab.click("In Mariabrunn")
  expect slips(tab) == ["Withdraw €460", "Withdraw €1,210", "Machine out of order"]
  expect slips_for_later(tab) == ["Obertann"]
  enter_amount(tab, "Your cards' daily limit", "600")
  expect slips(tab) == ["Withdraw €470", "Withdraw €1,200", "Machine out of order"]
  expect tab.texts(css(".slip dd:nth-of-type(3)"))[..2] == ["€17.10", "€533.20"]
  expect slips_for_later(tab) == ["St. Orth", "Obertann"]
  tab.click("Bills")
  tab.set_printing(true)
  sentence = "What's left over is needed for later bills, which the machines ahead can't cover."
  expect tab.texts(css(".for-later")) == [sentence, sentence]
}

test "what's left of a full pocket isn't said to be for later bills" {
  tab = open_tab("/")
  tab.click("Cash")
  enter_amount(tab, "Already in your pocket", "2000")
  expect slips(tab) == List.filled(3, "Withdraw nothing") and slips_for_later(tab).is_empty()
}

test "the sentence about later bills begins at €10 over" {
  // Ada's bills after Obertann are 140.80, and its two days give 140, so she brings 0.80 or more.
  var trip = adas_trip()
  trip.add_extra(arrival(:adlerhorst), "Guide", 70_00)
  trip.wallet.limit = 70_00
  tab = open_trip(trip)
  tab.click("Cash")
  for (pocket, over, sentences) in [("31.90", "€10.00", 1), ("31.89", "€9.99", 0)] {
    enter_amount(tab, "Already in your pocket", pocket)
    expect tab.texts(css(".slip dd"))[2] == over and slips_for_later(tab).size == sentences
  }
}

fn are_sums_level(tab: BrowserTab) -> Bool {
  tops = [1, 2, 3].map(n => tab.bounding_box(css(".slip:nth-child({n}) dl")).y)
  tops.all(top => top == tops[0])
}

test "the slips' sums start level beside a list of days or a broken machine, on paper too" {
  set_time_limit(120s)
  tab = open_tab("/")
  choose_tip(tab, "10%")
  hire_a_guide(tab)
  tab.resize(1280, 900)
  tab.click("Cash")
  expect tab.texts(css(".by-day li")) == ["Day 3 €1,000", "Day 4 €120"]
  expect are_sums_level(tab)
  tab.click("In Mariabrunn")
  expect tab.is_visible("Machine out of order") and are_sums_level(tab)
  tab.click("Bills")
  expect are_sums_level(tab)
  tab.set_printing(true)
  expect are_sums_level(tab)
}

test "at €400 a day, the morning's withdrawals leave only €60 to bring from home" {
  tab = open_tab("/")
  tab.click("Cash")
  enter_amount(tab, "Your cards' daily limit", "400")
  expect tab.texts(css(".from-home strong")) == ["Bring €60 more from home."]
  expect slips(tab) == ["Withdraw €400", "Withdraw €680", "Withdraw €530"]
  expect tab.texts(css(".by-day li")) == ["Day 3 €400", "Day 4 €280", "Day 6 €400", "Day 7 €130"]
  expect slips_for_later(tab).is_empty() and tab.has_text(css(".totals"), "in 3 villages")
  rows = tab.texts(css(".ledger td")).chunks(5).map(row => row[..3].join("|"))
  expect rows.filter(row => row.contains("+")) == [
    "1|St. Orth|+€400.00",
    "3|Obertann|+€400.00", "4|Obertann|+€280.00",
    "6|Mariabrunn|+€400.00", "7|Mariabrunn|+€130.00",
  ]
  tab.click("Bills")
  tab.set_printing(true)
  expect tab.texts(css(".by-day li")).size == 4
  day_4 = tab.texts(css(`[aria-label="Bill for day 4"] .entry`))
  expect day_4[0] == "Withdraw in Obertann €280.00" and day_4[1].starts_with("Tannbahn")
  expect tab.texts(css(".left .amount"))[5] == "€312.10"
}

test "the last village gets a slip only once cash is needed there" {
  set_time_limit(120s)
  tab = open_tab("/")
  show_day(tab, 8)
  add_extra(tab, "Bus", "48")
  usual: List<Text> = ["Withdraw €460", "Withdraw €680", "Withdraw €530"]
  expect totals(tab)[0] == "€2,332.90" and slips(tab) == usual
  tab.click("At Bad Auen")
  expect slips(tab) == usual + ["Withdraw €50"]
  tab.click("In Bad Auen")
  expect slips(tab)[2..] == ["Withdraw €580", "Machine out of order"]
  expect slips_for_later(tab) == ["Mariabrunn"]
}
