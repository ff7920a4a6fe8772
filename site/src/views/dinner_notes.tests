import test_tabs { BrowserTab, css, open_tab }
import ../helpers { open_trip, slips, totals }
import ../rules/prices { Age, Item }
import ../rules/section { Halt, Section, arrival }
import ../rules/test_trips { adas_trip }
import ../rules/trail { Place }
import ../rules/trip { Trip }

with test_tabs

fn notes(tab: BrowserTab) -> List<Text> { tab.texts(css(".dinner-note")) }

// Adlerhorst has no stew, so it keeps the empty plate that the first press gave it.
fn lose_annas_dinner(tab: BrowserTab) {
  tab.click("Days")
  for _ in 0..2 {
    tab.click("Climber's stew for Anna at Gamsblick Hut")
    tab.click("Use these picks every night")
  }
}

const annas_note =
  "No main dish is picked for Anna at Adlerhorst. The plan has no money for what isn't picked."

test "a main dish that's lost by repeating a night is pointed out on Days and on Cash" {
  tab = open_tab("/")
  tab.click("Cash")
  expect notes(tab).is_empty()
  lose_annas_dinner(tab)
  expect notes(tab).is_empty()
  tab.click("Day 4 Adlerhorst")
  expect tab.texts(css("[aria-label=Adlerhorst] .dinner-note")) == [annas_note]
  tab.click("Cash")
  expect notes(tab) == [annas_note] and totals(tab)[0] == "€2,268.40"
  expect slips(tab) == ["Withdraw €460", "Withdraw €670", "Withdraw €520"]
}

test "the note goes with a dish, an age under six or a shorter walk, and not otherwise" {
  set_time_limit(120s)
  tab = open_tab("/")
  lose_annas_dinner(tab)
  for (age, expected) in [("5", 0), ("6", 1)] {
    tab.click("Family")
    tab.click("Edit Anna")
    tab.type("Age during the walk", age)
    tab.click("Save")
    tab.click("Cash")
    expect notes(tab).size == expected
  }

  for (finish, expected) in [("Obertann", 0), ("Mariabrunn", 1)] {
    tab.click("Family")
    tab.type("To", finish)
    tab.click("Cash")
    expect notes(tab).size == expected
  }

  tab.click("Days")
  tab.click("Day 4 Adlerhorst")
  tab.click("Käsespätzle for Anna at Adlerhorst")
  expect notes(tab).is_empty()
  tab.click("Cash")
  expect notes(tab).is_empty()
}

test "one note covers the whole walk, and names each night once" {
  var trip = adas_trip()
  trip.section.start = :obertann
  trip.add_walker(2, "Ben", 6, [:soup, :stew])
  trip.add_walker(3, "Cleo", 5, [])
  trip.walkers[0].picks.set(arrival(:steinkar), :goulash, true)
  tab = open_trip(trip)
  tab.click("Cash")
  expect notes(tab) == [
    "No main dish is picked for Ada and Ben at Adlerhorst; for Ada at Mariabrunn and Dreiseen Hut. "
      + "The plan has no money for what isn't picked.",
  ]
}

// Whether a note on the screen puts this name and this night in one clause.
fn is_named(shown: [Text], name: Str, night: Str) -> Bool {
  shown.any(note => note.split(';').list().any(it => it.contains(name) and it.contains(night)))
}

data Diner { is_under_six: Bool, usually: List<Item>, changes: List<(Halt, Item, Bool)> }
type Diners = List<Diner> where 1 <= it.size <= 3

test "whatever is picked, Cash names just those of six or more who have no main dish" (
  section: Section,
  diners: Diners,
) {
  set_time_limit(120s)
  var trip = Trip { section }
  for place, nights in section.chosen_nights { trip.set_nights(place, nights) }
  for i, diner in diners {
    age: Age = if diner.is_under_six { 5 } else { 6 + i * 30 }
    trip.add_walker(i + 1, "Walker {i}", age, diner.usually)
    for (halt, item, is_wanted) in diner.changes {
      trip.walkers[i].picks.set(halt, item, is_wanted)
    }
  }

  tab = open_trip(trip)
  tab.click("Cash")
  shown = notes(tab)
  expect shown.size <= 1
  for place in Place.all {
    count = section.nights_at(place)
    expect count > 0 or not is_named(shown, "Walker", place.title)
    expect count > 1 or not is_named(shown, "Walker", "{place.title} on day")
    for days_in in 0..count {
      night = Halt { place, days_in }
      label = if count > 1 {
        "{place.title} on day {section.day_of(night)}"
      } else {
        "{place.title}"
      }

      for walker in trip.walkers {
        has_main = walker.picks.at(night).any(item => item is :stew | :spaetzle | :goulash)
        expect is_named(shown, walker.name, label) == (walker.age >= 6 and not has_main)
      }
    }
  }
}

test "each day's note is at its night, and the last day has none" {
  set_time_limit(120s)
  tab = open_trip(adas_trip())
  tab.click("Days")
  for day, night in Place.all.filter(place => place.has_beds()) {
    expect notes(tab).size == 1
    expect is_named(
      tab.texts(css(`[aria-label="` + night.title + `"] .dinner-note`)),
      "Ada",
      night.title,
    )
    tab.click("On to day {day + 2}")
  }

  expect notes(tab).is_empty()
}
