import json
import random
import test_tabs { BrowserTab, css, open_tab }
import time
import ./helpers { open_trip, rest_at_steinkar, totals, walker_names }
import ./rules/test_trips { adas_trip }
import ./rules/trip { Trip }

with test_tabs

test "removing a walker can be undone and redone" {
  tab = open_trip(adas_trip())
  tab.click("Remove Ada")
  expect tab.is_visible("Nobody yet. Add the first walker, and the bills will follow.")
  tab.click("Undo")
  expect walker_names(tab) == ["Ada"] and tab.is_disabled("Undo")
  tab.click("Redo")
  expect walker_names(tab).is_empty()
}

test "a choice of nights is one step to undo, and the same choice again is none" {
  tab = open_tab("/")
  rest_at_steinkar(tab)
  tab.click("2 nights at Steinkar Hut")
  tab.click("Undo")
  expect totals(tab)[0] == "€2,284.90" and tab.is_disabled("Undo")
  tab.click("1 night at Steinkar Hut")
  expect tab.is_disabled("Undo")
  tab.click("Redo")
  expect totals(tab)[0] == "€2,584.30"
}

test "two tabs keep each other's changes, and neither can undo the other's" {
  (first, second) = (open_tab("/"), open_tab("/"))
  first.click("Remove Anna")
  second.click("Edit Mia")
  first.click("Remove Jonas")
  second.type("Name", "Maria")
  second.click("Save")
  expect walker_names(first) == ["Maria", "Felix"] and first.is_disabled("Undo")
}

const first_day = "First day (optional)"

// Comes to the field, and types over its month, day and year for as long as there are keys.
fn type_over_date(tab: BrowserTab, keys: [Str]) {
  tab.focus("To")
  tab.press("tab")
  for key in keys { tab.press(key) }
}

fn first_tab(tab: BrowserTab) -> Text { tab.texts(css(".day-tabs strong"))[0] }

test "a date that's typed over key by key is one step, and counts on going straight to Days" {
  tab = open_tab("/")
  tab.type(first_day, "2027-11-14")
  type_over_date(tab, ["0", "2", "2", "5"][each(0, 1)..])
  tab.click("Days")
  expect first_tab(tab) == "Day 1 · Feb 25"
  tab.click("Undo")
  expect first_tab(tab) == "Day 1 · Nov 14"
  tab.click("Redo")
  expect first_tab(tab) == "Day 1 · Feb 25"
  tab.reload()
  expect tab.value(first_day) == "2027-02-25"
}

fn saved_plan(tab: BrowserTab) -> Text { tab.stored(:local, "trip") else panic("a plan is saved") }

// `plans` has the plan as each visit or choice left it, and `at` is the one that should be showing.
test "Undo and Redo go through just the plans that were left, whatever keys made their dates" {
  set_time_limit(240s)
  var rng = random.new(each(1, 2, 3, 4))
  keys = ["0", "1", "2", "5", "9", "up", "down", "right", "backspace", "enter"]
  tab = open_trip(Trip { ..adas_trip(), first_day: time.Date.parse("2027-11-14") })
  var plans: List<Text> = [saved_plan(tab)], at = 0
  for _ in 0..40 {
    match rng.below(7) {
      0 | 1 if at > 0 => {
        tab.click("Undo")
        at -= 1
        expect saved_plan(tab) == plans[at]
      }
      2 if at + 1 < plans.size => {
        tab.click("Redo")
        at += 1
        expect saved_plan(tab) == plans[at]
      }
      3 => tab.type("To", ["Obertann", "Mariabrunn"][rng.below(2)])
      4 => type_over_date(tab, ["up", "down"])
      else => type_over_date(tab, List.filled_by(1 + rng.below(6), _ => keys[rng.below(keys.size)]))
    }

    if saved_plan(tab) != plans[at] {
      at += 1
      plans = plans[..at] + [saved_plan(tab)]
    }

    expect tab.is_enabled("Undo") == (at > 0) and tab.is_enabled("Redo") == (at + 1 < plans.size)
  }
}

test "Undo never takes back another tab's change that came while a date was being typed" {
  tab = open_trip(Trip { ..adas_trip(), first_day: time.Date.parse("2027-11-14") })
  type_over_date(tab, ["2"])
  var newer = json.decode<Trip>(saved_plan(tab))
  newer.add_walker(2, "Ben", 30, [])
  is_heard = each(true, false)
  tab.store(:local, "trip", json.encode(newer), is_heard: is_heard)
  for key in ["2", "5"] { tab.press(key) }
  tab.click("Undo")
  expect saved_plan(tab) == json.encode(newer) and tab.is_disabled("Undo")
}
