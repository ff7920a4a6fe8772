import test_tabs { css }
import ./helpers { open_trip }
import ./rules/test_trips { adas_trip }

with test_tabs

test "every screen fits a phone, even with a long name" {
  set_time_limit(120s)
  var trip = adas_trip()
  trip.add_walker(2, "Wolfgangmaximiliansw", 70, [:goulash])
  trip.set_nights(:gamsblick, each(1, 3))
  tab = open_trip(trip)
  tab.resize(360, 800)
  for screen in ["Family", "Days", "Club", "Bills", "Prices", "Cash"] {
    tab.click(screen)
    expect not tab.overflows_horizontally(css("html"))
  }

  last_column = tab.bounding_box(css(".ledger th:last-child"))
  expect last_column.x + last_column.width < 360.0
}

test "random use never breaks the page" {
  set_time_limit(120s)
  tab = open_trip(adas_trip())
  tab.click(each("Family", "Days", "Cash"))
  tab.run_random_steps(40)
}
