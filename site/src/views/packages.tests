import test_tabs { css }
import ../helpers { adas_trip, open_trip }
import ../rules/picks { Picks }

with test_tabs

test "one more dish tips the comparison, and the bill follows" {
  var trip = adas_trip()
  trip.walkers[0].picks = Picks.everywhere([:soup, :goulash, :breakfast])
  tab = open_trip(trip)
  tab.click("Days")
  expect tab.texts(css(".packages td")) == ["Ada", "✓ €41.00", "€44.00", "€52.00", "nothing"]
  tab.click("Apple strudel for Ada at Gamsblick Hut")
  expect tab.texts(css(".packages td")) == ["Ada", "€47.30", "✓ €44.00", "€52.00", "€3.30"]
  expect tab.texts(css(".receipt section p"))
    == ["Bunk Ada €29.40", "Half board Ada €44.00", "Visitor's tax Ada €2.50"]
  expect tab.count(css(".pick small", text: "package")) == 4
  tab.click("Packed lunch for Ada at Gamsblick Hut")
  expect tab.texts(css(".packages td")) == ["Ada", "€56.80", "€53.50", "✓ €52.00", "€4.80"]
}

test "a hut without full board has no column for it, and a member's stew is at the club rate" {
  var trip = adas_trip()
  trip.walkers[0].picks = Picks.everywhere([:stew])
  trip.walkers[0].membership = :joining
  tab = open_trip(trip)
  tab.click("Days")
  tab.click("Day 2 Eissee Hut")
  expect tab.texts(css(".packages td")) == ["Ada", "✓ €10.30", "€44.00", "nothing"]
}
