import test_tabs { css, open_tab }
import ../helpers { enter_amount, open_adas_cash, open_trip, slips, totals, withdrawals }
import ../rules/test_trips { adas_trip }

with test_tabs

test "the reserve is withdrawn once, and cash in the pocket is used first" {
  tab = open_adas_cash()
  enter_amount(tab, "Emergency reserve", "250")
  expect slips(tab) == ["Withdraw €280", "Withdraw €70", "Withdraw €60"]
  expect tab.is_visible("counting the €250 reserve") and tab.is_visible("Emergency reserve, €250")
  expect tab.has_text(css(".ledger"), "below the €250.00 reserve")
  enter_amount(tab, "Already in your pocket", "305")
  expect slips(tab) == ["Withdraw nothing", "Withdraw €50", "Withdraw €60"]
}

test "a low limit means bringing cash from home, which every screen says" {
  tab = open_adas_cash()
  expect tab.count(css(".from-home")) == 0
  enter_amount(tab, "Your cards' daily limit", "55")
  expect slips(tab) == ["Withdraw €50", "Withdraw €70", "Withdraw €60"]
  expect tab.texts(css(".by-day li")) == ["Day 3 €50", "Day 4 €20", "Day 6 €50", "Day 7 €10"]
  expect tab.texts(css(".from-home strong")) == ["Bring €30 more from home."]
  expect tab.is_visible("in 3 villages, and bring €30 more from home")
  expect tab.has_text(css(".ledger"), "You set out with €35.00,")
  tab.click("Days")
  expect tab.texts(css(".receipt .entry"))[0] == "Bring from home €30.00"
}

test "a broken machine and a broken reader both raise the withdrawal before them" {
  tab = open_adas_cash()
  tab.click("In Obertann")
  expect slips(tab) == ["Withdraw €150", "Machine out of order", "Withdraw €60"]
  tab.click("In Obertann")
  tab.click("At Eissee Hut")
  expect slips(tab) == ["Withdraw €120", "Withdraw €70", "Withdraw €60"]
  expect totals(tab)[..2] == ["€228.90", "€198.40"]
  expect tab.texts(css(".marker.cash-only text")).has("Eissee Hut")
}

test "every screen says that a place whose reader is down needs cash" {
  tab = open_adas_cash()
  tab.click("At Eissee Hut")
  tab.click("Family")
  expect tab.is_visible("100 km in 8 days, with cash needed for 6 of 7 nights.")
  tab.click("Days")
  tab.click("Day 2 Eissee Hut")
  expect tab.texts(css(".menu .badge")) == ["Cash only", "Club rates", "Cash only"]
  expect tab.texts(css(".receipt footer .entry"))[1..3] == ["In cash €34.70", "By card €0.00"]
}

test "if the first machine is broken, its share is brought from home" {
  tab = open_adas_cash()
  tab.click("In St. Orth")
  expect slips(tab) == ["Machine out of order", "Withdraw €70", "Withdraw €60"]
  expect tab.texts(css(".from-home strong")) == ["Bring €80 more from home."]
}

test "a reserve that isn't money is turned down" {
  tab = open_adas_cash()
  for text in ["", "-20", "plenty"] {
    enter_amount(tab, "Emergency reserve", text)
    expect tab.value("Emergency reserve (€)") == "50.00" and slips(tab)[0] == "Withdraw €80"
  }
}

test "the fields and the ticks show what the plan is based on" {
  var trip = adas_trip()
  trip.wallet.limit = 400_00
  trip.broken_machines.add(:mariabrunn)
  trip.broken_readers.add(:obertann)
  tab = open_trip(trip)
  tab.click("Cash")
  fields = ["Emergency reserve", "Already in your pocket", "Your cards' daily limit"]
  expect fields.map(label => tab.value("{label} (€)")) == ["50.00", "5.00", "400.00"]
  expect tab.texts(css("label:has(:checked)")) == ["In Mariabrunn", "At Obertann"]
}

test "each figure of the totals, the slips and the ledger has its own label" {
  var trip = adas_trip()
  trip.section.finish = :mariabrunn
  tab = open_trip(trip)
  tab.click("Cash")
  expect tab.texts(css(".totals dt"))
    == ["The whole walk", "To pay in cash", "To withdraw", "Most cash carried"]
  expect tab.texts(css(".slip:last-child :is(dt, dd)")) == [
    "Cash bills here", "€27.70",
    "Emergency reserve", "€50.00",
    "Left over, to carry on", "€4.60",
    "Less what you arrive with", "−€52.30",
  ]
  expect tab.texts(css(".ledger th")) == ["Day", "Place", "Withdraw", "Pay", "Cash left"]
  expect tab.texts(css(".key.cash-only")) == ["Cash only"]
}

test "a limit under €10 gives no note, and one of €10 gives a note on each day at a machine" {
  tab = open_tab("/")
  tab.click("Cash")
  enter_amount(tab, "Your cards' daily limit", "9.99")
  expect slips(tab) == List.filled(3, "Withdraw nothing")
  expect tab.texts(css(".from-home strong")) == ["Bring €1,670 more from home."]
  enter_amount(tab, "Your cards' daily limit", "10")
  days = ["1 St. Orth", "3 Obertann", "4 Obertann", "6 Mariabrunn", "7 Mariabrunn"]
  expect withdrawals(tab) == days.map(day => "{day} +€10")
  expect tab.texts(css(".from-home strong")) == ["Bring €1,620 more from home."]
}
