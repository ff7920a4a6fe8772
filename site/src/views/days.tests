import test_tabs { BrowserTab, css, open_tab }
import ../helpers { is_picked, open_trip, show_day, slips, texts_on, totals }
import ../rules/test_trips { adas_trip }
import ../rules/trail { Place }

with test_tabs

test "a pick shows its price, and adds it to the cash only where cards aren't taken" {
  tab = open_trip(adas_trip())
  tab.click("Days")
  tab.click("Cable car for Ada at Sonnbahn")
  expect totals(tab)[..2] == ["€252.90", "€163.70"]
  tab.click("Brettljause for Ada at Zirbenalm")
  expect totals(tab)[..2] == ["€264.90", "€175.70"]
  expect tab.texts(css(".pick[aria-pressed=true] small")) == ["€24.00", "€12.00", "€29.40"]
  tab.click("Brettljause for Ada at Zirbenalm")
  expect totals(tab)[..2] == ["€252.90", "€163.70"]
}

test "a room replaces the bunk, and nobody is left without a bed" {
  tab = open_trip(adas_trip())
  tab.click("Days")
  (bunk, room) = ("Bunk for Ada at Gamsblick Hut", "Bed in a room for Ada at Gamsblick Hut")
  tab.click(room)
  expect not is_picked(tab, bunk) and totals(tab)[0] == "€243.60"
  tab.click(room)
  tab.click(bunk)
  expect is_picked(tab, bunk) and totals(tab)[0] == "€228.90"
}

test "one button picks for everyone, and then for nobody" {
  tab = open_tab("/")
  tab.click("Days")
  tab.click("All: Goulash at Gamsblick Hut")
  expect is_picked(tab, "Goulash for Felix at Gamsblick Hut")
  expect not is_picked(tab, "Climber's stew for Anna at Gamsblick Hut")
  tab.click("None: Goulash at Gamsblick Hut")
  expect not is_picked(tab, "Goulash for Jonas at Gamsblick Hut")
}

test "one night's picks can be used every night" {
  tab = open_trip(adas_trip())
  tab.click("Days")
  tab.click("Hot shower for Ada at Gamsblick Hut")
  tab.click("Use these picks every night")

  // The showers are 4.20, 4.60, 4.00, 4.40, 3.60 and 4.40, and Steinkar Hut has none.
  expect totals(tab)[0] == "€254.10"
}

test "repeating a night repeats each walker's own picks" {
  tab = open_tab("/")
  tab.click("Days")
  tab.click("Drink for Felix at Gamsblick Hut")
  tab.click("Use these picks every night")
  tab.click("Day 7 Dreiseen Hut")
  expect is_picked(tab, "Drink for Felix at Dreiseen Hut")
  expect not is_picked(tab, "Drink for Anna at Dreiseen Hut")
}

test "shortening the walk moves to its last day" {
  tab = open_trip(adas_trip())
  tab.click("Days")
  tab.click("Day 8 Bad Auen")
  tab.click("Family")
  tab.type("To", "Obertann")
  tab.type("First day (optional)", "2027-07-30")
  tab.click("Days")
  tab.click("Family")
  expect tab.value("First day (optional)") == "2027-07-30"
  tab.click("Days")
  expect tab.texts(css(".menu h2")) == ["Moosalm", "Obertann"]
  expect tab.texts(css(".day-tabs strong")) == ["Day 1 · Jul 30", "Day 2 · Jul 31", "Day 3 · Aug 1"]
}

test "with nobody walking, the page says what to do" {
  tab = open_trip(adas_trip())
  tab.click("Remove Ada")
  tab.click("Days")
  expect tab.is_visible("Nobody is walking yet. Add somebody under Family.")
}

test "repeating the night at a hut that has only bunks keeps the rooms elsewhere" {
  tab = open_trip(adas_trip())
  tab.click("Days")
  tab.click("Bed in a room for Ada at Gamsblick Hut")
  tab.click("Day 5 Steinkar Hut")
  tab.click("Use these picks every night")
  tab.click("Day 1 Gamsblick Hut")
  expect is_picked(tab, "Bed in a room for Ada at Gamsblick Hut")
}

test "repeating a night keeps the picks of the days that are left out" {
  tab = open_trip(adas_trip())
  tab.click("Days")
  tab.click("Goulash for Ada at Gamsblick Hut")
  tab.click("Family")
  tab.type("From", "Obertann")
  tab.click("Days")
  tab.click("Use these picks every night")
  tab.click("Family")
  tab.type("From", "St. Orth")
  tab.click("Days")
  expect is_picked(tab, "Goulash for Ada at Gamsblick Hut")
}

test "each row names its item, and each button its walker" {
  tab = open_tab("/")
  tab.click("Days")
  expect tab.texts(css("[aria-label=Zirbenalm] .item-title"))
    == ["Brettljause", "Kaiserschmarrn", "Drink"]
  expect tab.texts(css("[aria-label=Sonnbahn] .pick > *"))
    == ["Anna", "€24.00", "Jonas", "€24.00", "Mia", "€18.00", "Felix", "€12.00"]
}

// The days on whose night this pick is made.
fn days_with(tab: BrowserTab, pick: Str) -> List<Int> {
  var days = List<Int>()
  for place in Place.all.filter(it => it.has_beds()) {
    show_day(tab, place.day)
    label = "{pick} at {place.title}"
    if tab.is_visible(label) and is_picked(tab, label) { days.push(place.day) }
  }

  days
}

const every_night: List<Int> = [1, 2, 3, 4, 5, 6, 7]

test "repeating the night at a hut that has no stew keeps Anna's stew elsewhere" {
  set_time_limit(120s)
  tab = open_tab("/")
  show_day(tab, 4)
  tab.click("All: Drink at Adlerhorst")
  tab.click("Use these picks every night")
  expect days_with(tab, "Climber's stew for Anna") == [1, 2, 3, 5, 6, 7]
  expect days_with(tab, "Käsespätzle for Anna") == [4]
  for name in ["Anna", "Jonas", "Mia", "Felix"] {
    expect days_with(tab, "Drink for {name}") == every_night
  }

  expect texts_on(tab, "Club", ".verdict")[0] == "Join: €7.30 ahead"
  expect totals(tab)[0] == "€2,405.70"
  expect slips(tab) == ["Withdraw €470", "Withdraw €730", "Withdraw €550"]
}

test "the stew is replaced only by repeating a night that sells it" {
  set_time_limit(120s)
  tab = open_tab("/")
  show_day(tab, 4)
  tab.click("Goulash for Anna at Adlerhorst")
  tab.click("Käsespätzle for Jonas at Adlerhorst")
  tab.click("Use these picks every night")
  expect days_with(tab, "Käsespätzle for Jonas") == every_night
  expect days_with(tab, "Goulash for Anna") == [4] and totals(tab)[0] == "€2,281.00"
  show_day(tab, 1)
  tab.click("Goulash for Anna at Gamsblick Hut")
  tab.click("Use these picks every night")
  expect days_with(tab, "Goulash for Anna") == every_night and totals(tab)[0] == "€2,316.50"
}
