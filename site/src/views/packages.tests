import test_tabs { css }
import ../helpers { open_trip }
import ../rules/picks { Picks }
import ../rules/test_trips { adas_trip }
import ../rules/trip { Trip }

with test_tabs

test "one more dish tips the comparison, and the bill follows" {
  var trip = adas_trip()
  trip.walkers[0].picks = Picks.everywhere([:soup, :goulash, :breakfast])
  tab = open_trip(trip)
  tab.click("Days")
  expect tab.texts(css(".packages td")) == ["Ada", "✓ €41.00", "€44.00", "€52.00", "nothing"]
  tab.click("Apple strudel for Ada at Gamsblick Hut")
  expect tab.texts(css(".packages td")) == ["Ada", "€47.30", "✓ €44.00", "€52.00", "€3.30"]
  expect tab.texts(css(".receipt section p"))
    == ["Bunk Ada €29.40", "Half board Ada €44.00", "Visitor's tax Ada €2.50"]
  expect tab.count(css(".pick small", text: "package")) == 4
  tab.click("Packed lunch for Ada at Gamsblick Hut")
  expect tab.texts(css(".packages td")) == ["Ada", "€56.80", "€53.50", "✓ €52.00", "€4.80"]
}

test "a hut without full board has no column for it, and a member's stew is at the club rate" {
  var trip = adas_trip()
  trip.walkers[0].picks = Picks.everywhere([:stew])
  trip.walkers[0].membership = :joining
  tab = open_trip(trip)
  tab.click("Days")
  tab.click("Day 2 Eissee Hut")
  expect tab.texts(css(".packages td")) == ["Ada", "✓ €10.30", "€44.00", "nothing"]
}

test "for the same dinner, a guest takes the package and a member doesn't" {
  var trip = Trip {}
  for i, name in ["Ada", "Ben"] {
    trip.add_walker(i + 1, name, 30, [:soup, :stew, :strudel, :breakfast])
  }

  trip.walkers[1].membership = :member
  tab = open_trip(trip)
  tab.click("Days")
  tab.click("Day 5 Steinkar Hut")

  // The dishes are 7.50, 15.00, 7.50 and 17.50, and Ben gets 3.80 off the stew.
  expect tab.texts(css(".packages td")) == [
    "Ada", "€47.50", "✓ €44.00", "€52.00", "€3.50",
    "Ben", "✓ €43.70", "€44.00", "€52.00", "nothing",
  ]
  expect tab.count(css(".pick small", text: "package")) == 4
  expect tab.texts(css(".receipt section p")).filter(line => line.contains("board"))
    == ["Half board Ada €44.00"]
}

test "the comparison names just the deals that the hut offers" {
  tab = open_trip(adas_trip())
  tab.click("Days")
  expect tab.texts(css(".packages th"))
    == ["Walker", "Separate dishes", "Half board", "Full board", "A package saves"]
  expect tab.has_text(css(".packages"), "Full board adds a packed lunch.")
  tab.click("Day 2 Eissee Hut")
  expect not tab.has_text(css(".packages"), "Full board")
}
