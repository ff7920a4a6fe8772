import test_tabs { css, open_tab }
import ./helpers { open_trip, totals }
import ./rules/test_trips { adas_trip }
import ./rules/trip { Trip, Wallet }

with test_tabs

test "the totals are those worked out by hand" {
  tab = open_trip(adas_trip())
  expect totals(tab) == ["€228.90", "€163.70", "€210", "€123.10"]
  expect tab.is_visible("and €65.20 by card") and tab.is_visible("1 walker, 8 days")
  expect tab.is_visible("€228.90 in all, €163.70 in cash")
}

test "the picture shows each withdrawal, and the cash stepping down to the reserve" {
  tab = open_trip(adas_trip())
  expect tab.texts(css("svg .withdrawal")) == ["+€80", "+€70", "+€60"]
  expect tab.texts(css(".marker.cash-only text"))
    == ["Gamsblick Hut", "Adlerhorst", "Steinkar Hut", "Mariabrunn", "Dreiseen Hut"]

  // 123.10 is 80 high, so at Gamsblick Hut the drop from 85.00 to 53.10 is from 55 to 34.
  points = tab.attribute(css("polygon.cash"), "points") else ""
  expect points.contains("185,290 185,311") and points.contains("469,311 469,265")
  expect tab.attribute(css("rect.reserve"), "height") == "32"
}

test "an empty trip with no reserve shows zeros" {
  tab = open_trip(Trip { wallet: Wallet { reserve: 0 } })
  expect totals(tab) == ["€0.00", "€0.00", "€0", "€0.00"]
  expect tab.count(css("polygon.cash")) == 1
}

test "a click on the picture opens that day" {
  tab = open_trip(adas_trip())
  tab.click(css(".marker text", text: "Steinkar Hut"))
  expect tab.texts(css(".receipt h2")) == ["Day 5"]
  tab.click(css(".day text", text: "Day 2"))
  expect tab.texts(css(".receipt h2")) == ["Day 2"]
    and tab.texts(css(".day.open text")) == ["Day 2"]
}

test "a rest day has its own stretch of the picture, and the later days move on" {
  var trip = adas_trip()
  trip.set_nights(:steinkar, 2)
  tab = open_trip(trip)
  expect tab.texts(css(".day text")) == List.filled_by(9, i => "Day {i + 1}")
  tab.click(css(".day text", text: "Day 6"))
  expect tab.texts(css(".receipt header > *")) == ["Day 6", "Rest day · Steinkar Hut"]
  tab.click(css(".marker text", text: "Steinkar Hut"))
  expect tab.texts(css(".receipt h2")) == ["Day 5"]
  tab.click(css(".marker text", text: "Mariabrunn"))
  expect tab.texts(css(".receipt h2")) == ["Day 7"]

  // 163.10 is 80 high. The two nights take 129.80 to 92.30, and that to 54.80.
  expect tab.texts(css("svg .withdrawal")) == ["+€80", "+€110", "+€60"]
  points = tab.attribute(css("polygon.cash"), "points") else ""
  expect points.contains("669,282 669,300") and points.contains("768,300 768,319")
}

test "a morning's withdrawal is a step in its own day, under the village's total" {
  var trip = adas_trip()
  trip.wallet.limit = 55_00
  tab = open_trip(trip)
  expect tab.texts(css("svg .withdrawal")) == ["+€50", "+€70", "+€60"]

  // 123.10 is 80 high. Day 3 ends at 469 with 103.10.
  points = tab.attribute(css("polygon.cash"), "points") else ""
  expect points.contains("469,311 469,278") and points.contains("491,278 491,265")
}

test "every screen fits a phone, even with a long name" {
  set_time_limit(120s)
  var trip = adas_trip()
  trip.add_walker(2, "Wolfgangmaximiliansw", 70, [:goulash])
  trip.set_nights(:gamsblick, each(1, 3))
  tab = open_trip(trip)
  tab.resize(360, 800)
  for screen in ["Family", "Days", "Club", "Bills", "Prices", "Cash"] {
    tab.click(screen)
    expect not tab.overflows_horizontally(css("html"))
  }

  last_column = tab.bounding_box(css(".ledger th:last-child"))
  expect last_column.x + last_column.width < 360.0
}

test "a saved plan that can't be read gives way to the example" {
  tab = open_tab("/")
  tab.store(:local, "trip", `{"section":{"start":"bad_auen","finish":"obertann"}}`)
  tab.reload()
  expect tab.is_visible("This family is an example. Edit them to match yours, or press Start over.")
}

test "random use never breaks the page" {
  set_time_limit(120s)
  tab = open_trip(adas_trip())
  tab.click(each("Family", "Days", "Cash"))
  tab.run_random_steps(40)
}
