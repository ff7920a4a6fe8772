import test_tabs { css }
import ../helpers { open_trip }
import ../rules/test_trips { adas_trip }

with test_tabs

test "the picture shows each withdrawal, and the cash stepping down to the reserve" {
  tab = open_trip(adas_trip())
  expect tab.texts(css("svg .withdrawal")) == ["+€80", "+€70", "+€60"]
  expect tab.texts(css(".marker.cash-only text"))
    == ["Gamsblick Hut", "Adlerhorst", "Steinkar Hut", "Mariabrunn", "Dreiseen Hut"]

  // 123.10 is 80 high, so at Gamsblick Hut the drop from 85.00 to 53.10 is from 55 to 34.
  points = tab.attribute(css("polygon.cash"), "points") else ""
  expect points.contains("185,290 185,311") and points.contains("469,311 469,265")
  expect tab.attribute(css("rect.reserve"), "height") == "32"
}

test "a click on the picture opens that day" {
  tab = open_trip(adas_trip())
  tab.click(css(".marker text", text: "Steinkar Hut"))
  expect tab.texts(css(".receipt h2")) == ["Day 5"]
  tab.click(css(".day text", text: "Day 2"))
  expect tab.texts(css(".receipt h2")) == ["Day 2"]
    and tab.texts(css(".day.open text")) == ["Day 2"]
}

test "a rest day has its own stretch of the picture, and the later days move on" {
  var trip = adas_trip()
  trip.set_nights(:steinkar, 2)
  tab = open_trip(trip)
  expect tab.texts(css(".day text")) == List.filled_by(9, i => "Day {i + 1}")
  tab.click(css(".day text", text: "Day 6"))
  expect tab.texts(css(".receipt header > *")) == ["Day 6", "Rest day · Steinkar Hut"]
  tab.click(css(".marker text", text: "Steinkar Hut"))
  expect tab.texts(css(".receipt h2")) == ["Day 5"]
  tab.click(css(".marker text", text: "Mariabrunn"))
  expect tab.texts(css(".receipt h2")) == ["Day 7"]

  // 163.10 is 80 high. The two nights take 129.80 to 92.30, and that to 54.80.
  expect tab.texts(css("svg .withdrawal")) == ["+€80", "+€110", "+€60"]
  points = tab.attribute(css("polygon.cash"), "points") else ""
  expect points.contains("669,282 669,300") and points.contains("768,300 768,319")
}

test "a morning's withdrawal is a step in its own day, under the village's total" {
  var trip = adas_trip()
  trip.wallet.limit = 55_00
  tab = open_trip(trip)
  expect tab.texts(css("svg .withdrawal")) == ["+€50", "+€70", "+€60"]

  // 123.10 is 80 high. Day 3 ends at 469 with 103.10.
  points = tab.attribute(css("polygon.cash"), "points") else ""
  expect points.contains("469,311 469,278") and points.contains("491,278 491,265")
}
