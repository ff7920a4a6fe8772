import test_tabs { css }
import ../helpers { adas_trip, open_trip }

with test_tabs

test "every day has its bill, with the cash that's left that night" {
  tab = open_trip(adas_trip())
  tab.click("Bills")
  expect tab.texts(css(".instruction")) == ["Withdraw €80", "Withdraw €70", "Withdraw €60"]
  expect tab.texts(css(".total .amount")).join(" ")
    == "€31.90 €34.70 €30.50 €33.30 €37.50 €27.70 €33.30 €0.00"
  expect tab.texts(css(".left .amount")).join(" ")
    == "€53.10 €53.10 €123.10 €89.80 €52.30 €84.60 €51.30 €51.30"
  expect tab.count(css(".club-reminder")) == 0
}

test "the printout names the fees to pay, and the members whose rates it counts on" {
  var trip = adas_trip()
  trip.add_walker("Opa", 70, [])
  trip.walkers[0].membership = :member
  trip.walkers[1].membership = :joining
  tab = open_trip(trip)
  tab.click("Bills")
  expect tab.texts(css(".club-reminder")) == [
    "Before you go, pay the club's fee for Opa (€58.00). "
      + "These bills count on club rates for Ada and Opa, so pack proof of membership.",
  ]
  expect tab.is_visible("2 walkers, 8 days, with €58 in club fees")
}

test "paper gets the bills and none of the controls" {
  tab = open_trip(adas_trip())
  tab.click("Bills")
  controls: List<Text> = ["Print the plan", "Start over", "Family"]
  expect controls.all(control => tab.is_visible(control))
  tab.set_printing(true)
  expect not controls.any(control => tab.is_visible(control))
  expect tab.is_visible("Dreiseen Hut → Bad Auen")
}
