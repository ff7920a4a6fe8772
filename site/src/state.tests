import json
import test_tabs { css }
import ./helpers { adas_trip, open_trip }

with test_tabs

test "a tab that slept through another's changes doesn't erase them" {
  tab = open_trip(adas_trip())
  var newer = adas_trip()
  newer.add_walker("Ben", 30, [])
  tab.store(:local, "trip", json.encode(newer), is_heard: false)
  tab.type("To", "Obertann")
  tab.reload()
  expect tab.texts(css(".walkers strong")) == ["Ada", "Ben"]
}
