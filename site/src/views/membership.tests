import test_tabs { css, open_tab }
import ../helpers { is_picked, open_trip, slips, texts_on, totals }
import ../rules/section { Section, arrival }
import ../rules/test_trips { adas_trip }
import ../rules/trip { Trip }

with test_tabs

// Ben's four stews at club huts save 13.80 more than Ada's bunks alone do.
fn with_ben() -> Trip {
  var trip = adas_trip()
  trip.add_walker(2, "Ben", 30, [:stew])
  trip
}

test "each walker's savings are set against their fee" {
  tab = open_trip(with_ben())
  tab.click("Club")
  expect tab.texts(css(".joiners")) == ["Joining the club pays for Ben"]
  expect tab.has_text(css(".pays h3"), "Ben, 30")
  expect tab.texts(css(".verdict")) == ["Don't join: €11.30 short", "Join: €2.50 ahead"]
  expect tab.texts(css(".bar p"))
    == ["Savings €63.70", "Adult fee €75.00", "Savings €77.50", "Adult fee €75.00"]
  expect tab.texts(css(".savings li"))[..4]
    == ["Gamsblick Hut €14.70", "Eissee Hut €16.10", "Steinkar Hut €17.50", "Dreiseen Hut €15.40"]
  expect (tab.attribute(css(".pays .fee div"), "style") else "").contains("96%")
}

// The bunks save 63.70, the Sonnbahn 4.80, and these two stews 3.20 and 3.30.
fn evas_trip() -> Trip {
  var trip = Trip {}
  trip.add_walker(1, "Eva", 40, [:cable_car])
  trip.walkers[0].picks.set(arrival(:gamsblick), :stew, true)
  trip.walkers[0].picks.set(arrival(:dreiseen), :stew, true)
  trip
}

test "a walk that only breaks even isn't a reason to join" {
  tab = open_trip(evas_trip())
  tab.click("Club")
  expect tab.texts(css(".savings span")) == ["€4.80", "€17.90", "€16.10", "€17.50", "€18.70"]
  expect tab.texts(css(".bar p")) == ["Savings €75.00", "Adult fee €75.00"]
  expect tab.texts(css(".verdict")) == ["Don't join: it only breaks even"]
  expect tab.texts(css(".joiners")) == ["Nobody would gain by joining the club"]
  expect tab.count(css(".pays")) == 0 and tab.is_disabled("Your plan follows the advice")
}

test "smaller tips can make joining pay, and the walk's total falls by what the verdict says" {
  sentence = "The savings count the smaller tip on a cheaper meal."
  tab = open_trip(evas_trip())
  tab.click("Club")
  expect not tab.has_text(css(".screen"), sentence)
  tab.click("Cash")
  tab.click("10%")
  tab.click("Club")

  // A guest tips 1.30 and 1.40 on the stews, and a member 1.00 on each.
  expect tab.texts(css(".savings span")) == ["€4.80", "€18.20", "€16.10", "€17.50", "€19.10"]
  expect tab.texts(css(".verdict")) == ["Join: €0.70 ahead"]
  expect tab.has_text(css(".screen"), sentence) and totals(tab)[0] == "€319.40"
  tab.click("Follow the advice, and save €0.70")
  expect totals(tab)[0] == "€318.70"
}

test "following the advice saves what the button says" {
  tab = open_trip(with_ben())
  expect totals(tab)[0] == "€535.20"
  tab.click("Club")
  tab.click("Ada: Will join")
  expect totals(tab)[0] == "€546.50"
  tab.click("Follow the advice, and save €13.80")
  expect totals(tab)[0] == "€532.70" and tab.is_disabled("Your plan follows the advice")
  expect tab.texts(css(".segmented [aria-pressed=true]")) == ["Guest", "Will join"]
}

test "somebody who's already a member pays no fee, and isn't told to join" {
  tab = open_trip(with_ben())
  tab.click("Club")
  tab.click("Ben: Already in")
  expect totals(tab)[0] == "€457.70"
  expect tab.texts(css(".verdict"))[1] == "A member, saving €77.50"
  expect tab.texts(css(".pays .verdict")) == ["A member, saving €77.50"]
  expect tab.texts(css(".joiners")) == ["Nobody would gain by joining the club"]
}

test "a member's card shows a gain even if the savings are below the fee" {
  tab = open_trip(adas_trip())
  tab.click("Club")
  expect tab.count(css(".pays")) == 0
  tab.click("Ada: Already in")
  expect tab.texts(css(".pays .verdict")) == ["A member, saving €63.70"]
}

test "only the huts that are walked to count" {
  tab = open_trip(Trip { ..with_ben(), section: Section { start: :mariabrunn, finish: :bad_auen } })
  tab.click("Club")
  expect tab.texts(css(".verdict")) == ["Don't join: €59.60 short", "Don't join: €56.30 short"]
  expect tab.texts(css(".joiners")) == ["Nobody would gain by joining the club"]
  expect tab.is_disabled("Your plan follows the advice")
}

test "shortening the walk takes back advice that no longer pays" {
  tab = open_trip(with_ben())
  tab.click("Club")
  tab.click("Follow the advice, and save €2.50")
  tab.click("Family")
  tab.type("To", "Mariabrunn")
  tab.click("Club")

  // Without Dreiseen Hut's 15.40 and 3.30, Ben saves 58.80 of his 75.00.
  expect tab.texts(css(".joiners")) == ["Nobody would gain by joining the club"]
  tab.click("Follow the advice, and save €16.20")
  expect tab.texts(css(".segmented [aria-pressed=true]")) == ["Guest", "Guest"]
}

test "a member's rates show on their own picks and their own total alone" {
  tab = open_trip(with_ben())
  tab.click("Club")
  tab.click("Ben: Will join")
  tab.click("Family")
  expect tab.texts(css(".walkers .number")) == ["€228.90", "€303.80"]
  tab.click("Days")
  expect tab.texts(css(".pick[aria-pressed=true] small")) == ["€29.40", "€14.70", "€9.40"]
}

test "the page promises only the discounts that there are" {
  tab = open_trip(adas_trip())
  tab.click("Club")
  expect tab.has_text(
    css(".joiners + p"),
    "50% off a bunk, 25% off a bed in a room and 25% off the climber's stew. The Sonnbahn gives 20% off.",
  )
  tab.click("Days")
  expect tab.texts(css(".menu .badge"))
    == ["Club rates", "Card", "Cash only", "Club rates", "Cash only"]
  expect tab.texts(css(".item-title small"))
    == [20, 50, 25, 25].map(off => "{off}% off for members")
  tab.click("Day 4 Adlerhorst")
  expect tab.texts(css(".menu .badge")) == ["Cash only", "Cash only", "Cash only"]
  expect tab.count(css(".item-title small")) == 0
}

test "a walker who's joining stays so when a birthday turns the advice against it" {
  set_time_limit(120s)
  tab = open_tab("/")
  tab.click("Club")
  tab.click("Follow the advice, and save €17.70")
  expect totals(tab)[0] == "€2,267.20"
  expect slips(tab) == ["Withdraw €430", "Withdraw €660", "Withdraw €500"]
  tab.click("Family")
  tab.click("Edit Felix")
  tab.type("Age during the walk", "15")
  tab.click("Save")
  expect texts_on(tab, "Bills", ".club-reminder")[0].contains("Felix (€52.00)")
  expect texts_on(tab, "Club", ".verdict")[3] == "Don't join: €0.40 short"
  expect is_picked(tab, "Felix: Will join") and totals(tab)[0] == "€2,468.60"
  expect tab.is_enabled("Follow the advice, and save €0.40")
}
