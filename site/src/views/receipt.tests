import test_tabs { css }
import ../helpers { open_trip }
import ../rules/test_trips { adas_trip }

with test_tabs

test "a day's bill lists everything, and gives the club rate to the member alone" {
  var trip = adas_trip()
  trip.add_walker(2, "Ben", 30, [:cable_car, :goulash])
  trip.walkers[1].membership = :member
  tab = open_trip(trip)
  tab.click("Days")
  expect tab.texts(css(".receipt .entry")) == [
    "Withdraw in St. Orth €120.00",
    "Sonnbahn Card €19.20",
    "Cable car Ben (club rate) €19.20",
    "Gamsblick Hut Cash only €69.10",
    "Bunk Ada €29.40",
    "Bunk Ben (club rate) €14.70",
    "Goulash Ben €20.00",
    "Visitor's tax Ada, Ben €5.00",
    "The day's total €88.30",
    "In cash €69.10",
    "By card €19.20",
    "Cash left, with the reserve €55.90",
  ]
}

test "in a village, the withdrawal comes before the inn's bill" {
  tab = open_trip(adas_trip())
  tab.click("Days")
  tab.click("Day 6 Mariabrunn")
  expect tab.texts(css(".receipt header p")) == ["Steinkar Hut → Mariabrunn"]
  expect tab.texts(css(".receipt .entry"))[..2]
    == ["Withdraw in Mariabrunn €60.00", "Mariabrunn Cash only €27.70"]
}
