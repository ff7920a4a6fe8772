import test_tabs { BoundingBox, BrowserTab, css, open_tab }
import ../helpers { is_picked, open_trip, show_day, slips, texts_on, totals }
import ../rules/sample { sample_trip, usual_items }
import ../rules/test_trips { adas_trip }
import ../rules/trail { Place }
import ../rules/trip { Trip }

with test_tabs

test "each row names its item, and each button its walker" {
  tab = open_tab("/")
  tab.click("Days")
  expect tab.texts(css("[aria-label=Zirbenalm] .item-title"))
    == ["Brettljause", "Kaiserschmarrn", "Drink"]
  expect tab.texts(css("[aria-label=Sonnbahn] .pick > *"))
    == ["Anna", "€24.00", "Jonas", "€24.00", "Mia", "€18.00", "Felix", "€12.00"]
}

test "a pick shows its price, and adds it to the cash only where cards aren't taken" {
  tab = open_trip(adas_trip())
  tab.click("Days")
  tab.click("Cable car for Ada at Sonnbahn")
  expect totals(tab)[..2] == ["€252.90", "€163.70"]
  tab.click("Brettljause for Ada at Zirbenalm")
  expect totals(tab)[..2] == ["€264.90", "€175.70"]
  expect tab.texts(css(".pick[aria-pressed=true] small")) == ["€24.00", "€12.00", "€29.40"]
  tab.click("Brettljause for Ada at Zirbenalm")
  expect totals(tab)[..2] == ["€252.90", "€163.70"]
}

test "a room replaces the bunk, and nobody is left without a bed" {
  tab = open_trip(adas_trip())
  tab.click("Days")
  (bunk, room) = ("Bunk for Ada at Gamsblick Hut", "Bed in a room for Ada at Gamsblick Hut")
  tab.click(room)
  expect not is_picked(tab, bunk) and totals(tab)[0] == "€243.60"
  tab.click(room)
  tab.click(bunk)
  expect is_picked(tab, bunk) and totals(tab)[0] == "€228.90"
}

test "one button picks for everyone, and then for nobody" {
  tab = open_tab("/")
  tab.click("Days")
  tab.click("All: Goulash at Gamsblick Hut")
  expect is_picked(tab, "Goulash for Felix at Gamsblick Hut")
  expect not is_picked(tab, "Climber's stew for Anna at Gamsblick Hut")
  tab.click("None: Goulash at Gamsblick Hut")
  expect not is_picked(tab, "Goulash for Jonas at Gamsblick Hut")
}

test "one night's picks can be used every night" {
  tab = open_trip(adas_trip())
  tab.click("Days")
  tab.click("Hot shower for Ada at Gamsblick Hut")
  tab.click("Use these picks every night")

  // The showers are 4.20, 4.60, 4.00, 4.40, 3.60 and 4.40, and Steinkar Hut has none.
  expect totals(tab)[0] == "€254.10"
}

test "repeating a night repeats each walker's own picks" {
  tab = open_tab("/")
  tab.click("Days")
  tab.click("Drink for Felix at Gamsblick Hut")
  tab.click("Use these picks every night")
  tab.click("Day 7 Dreiseen Hut")
  expect is_picked(tab, "Drink for Felix at Dreiseen Hut")
  expect not is_picked(tab, "Drink for Anna at Dreiseen Hut")
}

test "repeating the night at a hut that has only bunks keeps the rooms elsewhere" {
  tab = open_trip(adas_trip())
  tab.click("Days")
  tab.click("Bed in a room for Ada at Gamsblick Hut")
  tab.click("Day 5 Steinkar Hut")
  tab.click("Use these picks every night")
  tab.click("Day 1 Gamsblick Hut")
  expect is_picked(tab, "Bed in a room for Ada at Gamsblick Hut")
}

test "repeating a night keeps the picks of the days that are left out" {
  tab = open_trip(adas_trip())
  tab.click("Days")
  tab.click("Goulash for Ada at Gamsblick Hut")
  tab.click("Family")
  tab.type("From", "Obertann")
  tab.click("Days")
  tab.click("Use these picks every night")
  tab.click("Family")
  tab.type("From", "St. Orth")
  tab.click("Days")
  expect is_picked(tab, "Goulash for Ada at Gamsblick Hut")
}

// The days on whose night this pick is made.
fn days_with(tab: BrowserTab, pick: Str) -> List<Int> {
  var days = List<Int>()
  for place in Place.all.filter(it => it.has_beds()) {
    show_day(tab, place.day)
    label = "{pick} at {place.title}"
    if tab.is_visible(label) and is_picked(tab, label) { days.push(place.day) }
  }

  days
}

const every_night: List<Int> = [1, 2, 3, 4, 5, 6, 7]

test "repeating the night at a hut that has no stew keeps Anna's stew elsewhere" {
  set_time_limit(120s)
  tab = open_tab("/")
  show_day(tab, 4)
  tab.click("All: Drink at Adlerhorst")
  tab.click("Use these picks every night")
  expect days_with(tab, "Climber's stew for Anna") == [1, 2, 3, 5, 6, 7]
  expect days_with(tab, "Käsespätzle for Anna") == [4]
  for name in ["Anna", "Jonas", "Mia", "Felix"] {
    expect days_with(tab, "Drink for {name}") == every_night
  }

  expect texts_on(tab, "Club", ".verdict")[0] == "Join: €7.30 ahead"
  expect totals(tab)[0] == "€2,405.70"
  expect slips(tab) == ["Withdraw €470", "Withdraw €730", "Withdraw €550"]
}

test "the stew is replaced only by repeating a night that sells it" {
  set_time_limit(120s)
  tab = open_tab("/")
  show_day(tab, 4)
  tab.click("Goulash for Anna at Adlerhorst")
  tab.click("Käsespätzle for Jonas at Adlerhorst")
  tab.click("Use these picks every night")
  expect days_with(tab, "Käsespätzle for Jonas") == every_night
  expect days_with(tab, "Goulash for Anna") == [4] and totals(tab)[0] == "€2,281.00"
  show_day(tab, 1)
  tab.click("Goulash for Anna at Gamsblick Hut")
  tab.click("Use these picks every night")
  expect days_with(tab, "Goulash for Anna") == every_night and totals(tab)[0] == "€2,316.50"
}

test "each pick shows the whole of a long name, with four walkers or seven" {
  set_time_limit(120s)
  var trip = sample_trip()
  for i, name in ["Anna", "Maximilian", "Maximiliane", "Wolfeschlegelsteinha"] {
    trip.walkers[i].name = name
  }

  for i, name in ["Oma", "Opa", "Konstantin"][..each(0, 3)] {
    trip.add_walker(i + 1, name, 70, usual_items)
  }

  tab = open_trip(trip)
  tab.click("Days")
  for width in [320, 360, 1280] {
    tab.resize(width, 800)
    expect tab.texts(css("[aria-label=Sonnbahn] .pick > *"))[..8] == [
      "Anna", "€24.00", "Maximilian", "€24.00", "Maximiliane", "€18.00", "Wolfeschlegelsteinha",
      "€12.00",
    ]
    expect not tab.overflows_horizontally(css(".pick, .pick > *"))
    expect not tab.overflows_horizontally(css("html"))
  }
}

fn holds(outer: BoundingBox, inner: BoundingBox) -> Bool {
  outer.x <= inner.x
    and inner.x + inner.width <= outer.x + outer.width
    and outer.y <= inner.y
    and inner.y + inner.height <= outer.y + outer.height
}

fn expect_apart(boxes: [BoundingBox]) {
  for i, box in boxes { expect not boxes[..i].any(earlier => earlier.overlaps(box)) }
}

fn expect_whole_picks(tab: BrowserTab) {
  expect not tab.overflows_horizontally(css("html, .menu, .item, .picks, .pick, .pick > *"))
  expect_apart(tab.bounding_boxes(css(".item-title, .item button")))
  parts = tab.bounding_boxes(css(".pick > *"))
  for i, pick in tab.bounding_boxes(css(".pick")) {
    (name, price) = (parts[2 * i], parts[2 * i + 1])
    expect holds(pick, name) and holds(pick, price) and not name.overlaps(price)
  }
}

// Most of these are as long as the form allows, and the last has the widest character there is.
const hard_names: List<Text> = [
  "W".repeat(20),
  "Al",
  "Anna Maria Elisabeth",
  "Maximiliane",
  "山".repeat(20),
  "i".repeat(20),
  "﷽".repeat(20),
]

test "no name is cut and nothing overlaps, for any size of family or of window" {
  set_time_limit(240s)
  var trip = Trip {}
  for i, name in hard_names[..each(1, 2, 4, 7)] {
    trip.add_walker(i + 1, name, 30, usual_items + [:strudel])
  }

  tab = open_trip(trip)
  tab.click("Days")

  // The layout changes between 704 and 705, and between 959 and 960.
  for width in [320, 360, 500, 704, 705, 959, 960, 1280, 1920] {
    tab.resize(width, 800)
    expect_whole_picks(tab)
  }

  tab.resize(320, 800)
  for screen in ["Family", "Days", "Club", "Cash", "Bills"] {
    tab.click(screen)
    expect not tab.overflows_horizontally(css("html, .who, .verdicts h3, .packages td, .entry"))
  }
}
