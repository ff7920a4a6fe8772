import test_tabs { css, open_tab }
import ./helpers { choose_tip, open_trip, rest_at_steinkar, texts_on, totals }
import ./rules/test_trips { adas_trip }

with test_tabs

test "the example in README.md runs as it's shown" {
  tab = open_tab("/")
  expect tab.is_visible("4 walkers, 8 days") and totals(tab)[0] == "€2,284.90"
  rest_at_steinkar(tab)
  expect tab.is_visible("4 walkers, 9 days") and totals(tab)[0] == "€2,584.30"
  choose_tip(tab, "10%")
  expect totals(tab)[0] == "€2,732.70"
  expect texts_on(tab, "Club", ".joiners")
    == ["Joining the club pays for Anna, Jonas, Mia, and Felix"]
  tab.click("Follow the advice, and save €73.60")
  expect totals(tab)[..2] == ["€2,659.10", "€1,736.70"]
  tab.click("Bills")
  expect tab.is_enabled("Print the plan")
  tab.set_printing(true)
  expect tab.count(css(".receipt")) == 9
  expect tab.texts(css(".slip h3")) == ["St. Orth", "Obertann", "Mariabrunn"]
  expect tab.texts(css(".instruction")) == ["Withdraw €430", "Withdraw €920", "Withdraw €500"]
}

test "every screen fits a phone, even with a long name" {
  set_time_limit(120s)
  var trip = adas_trip()
  trip.add_walker(2, "Wolfgangmaximiliansw", 70, [:goulash])
  trip.set_nights(:gamsblick, each(1, 3))
  tab = open_trip(trip)
  tab.resize(360, 800)
  for screen in ["Family", "Days", "Club", "Bills", "Prices", "Cash"] {
    tab.click(screen)
    expect not tab.overflows_horizontally(css("html"))
  }

  last_column = tab.bounding_box(css(".ledger th:last-child"))
  expect last_column.x + last_column.width < 360.0
}

test "random use never breaks the page" {
  set_time_limit(120s)
  tab = open_trip(adas_trip())
  tab.click(each("Family", "Days", "Cash"))
  tab.run_random_steps(40)
}
