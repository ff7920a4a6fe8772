import test_tabs { css }
import ../helpers { open_adas_cash, open_trip }
import ../rules/sample { sample_trip }
import ../rules/section { arrival }
import ../rules/test_trips { adas_trip, longest_walk }

with test_tabs

test "the ledger follows the cash from stop to stop" {
  expect open_adas_cash().texts(css(".ledger td")).chunks(5).map(row => row.join("|")) == [
    "1|St. Orth|+€80.00||€85.00",
    "1|Gamsblick Hut||−€31.90|€53.10",
    "3|Obertann|+€70.00||€123.10",
    "4|Adlerhorst||−€33.30|€89.80",
    "5|Steinkar Hut||−€37.50|€52.30",
    "6|Mariabrunn|+€60.00|−€27.70|€84.60",
    "7|Dreiseen Hut||−€33.30|€51.30",
  ]
}

test "the ledger has room for every place on the trail" {
  var trip = adas_trip()
  for place in trip.section.places_after_start() {
    trip.broken_readers.add(place)
    trip.add_extra(arrival(place), "Postcard", 1_00)
  }

  tab = open_trip(trip)
  tab.click("Cash")
  expect tab.count(css(".ledger tbody tr")) == 18
  expect tab.texts(css(".slip h3")).last() == "Bad Auen"
}

test "the ledger has room for every day of the longest walk" {
  var trip = longest_walk(adas_trip())
  for halt in trip.section.halts() {
    trip.broken_readers.add(halt.place)
    trip.add_extra(halt, "Postcard", 1_00)
  }

  tab = open_trip(trip)
  tab.click("Cash")
  expect tab.count(css(".ledger tbody tr")) == 18 + 14
  expect tab.texts(css(".ledger tbody tr:last-child td"))[..2] == ["22", "Bad Auen"]
}

test "on a phone, the ledger has room for the day, and for withdrawals of €1,000" {
  tab = open_trip(longest_walk(sample_trip()))
  tab.resize(360, 800)
  tab.click("Cash")
  card = tab.bounding_box(css(".ledger"))
  expect tab.bounding_box(css(".ledger th:first-child")).width > 0.0
  last_column = tab.bounding_box(css(".ledger th:last-child"))
  expect last_column.x + last_column.width < card.x + card.width
}
