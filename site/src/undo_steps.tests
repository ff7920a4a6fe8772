import json
import random
import test_tabs { BrowserTab, css, open_tab }
import time
import ./helpers {
  add_extra, choose_tip, enter_amount, is_picked, open_trip, rest_at_steinkar, show_day, slips,
  start_over, totals, walker_names,
}
import ./rules/test_trips { adas_trip }
import ./rules/trip { Trip }

with test_tabs

fn saved_plan(tab: BrowserTab) -> Text { tab.stored(:local, "trip") else panic("a plan is saved") }

test "removing a walker can be undone and redone" {
  tab = open_trip(adas_trip())
  tab.click("Remove Ada")
  expect tab.is_visible("Nobody yet. Add the first walker, and the bills will follow.")
  tab.click("Undo")
  expect walker_names(tab) == ["Ada"] and tab.is_disabled("Undo")
  tab.click("Redo")
  expect walker_names(tab).is_empty()
}

test "a choice of nights is one step to undo, and the same choice again is none" {
  tab = open_tab("/")
  rest_at_steinkar(tab)
  tab.click("2 nights at Steinkar Hut")
  tab.click("Undo")
  expect totals(tab)[0] == "€2,284.90" and tab.is_disabled("Undo")
  tab.click("1 night at Steinkar Hut")
  expect tab.is_disabled("Undo")
  tab.click("Redo")
  expect totals(tab)[0] == "€2,584.30"
}

test "one Undo brings back the whole plan after Start over" {
  set_time_limit(120s)
  tab = open_tab("/")
  tab.type("To", "Mariabrunn")
  show_day(tab, 1)
  add_extra(tab, "Map", "12")
  choose_tip(tab, "10%")
  enter_amount(tab, "Emergency reserve", "200")
  tab.click("In Mariabrunn")
  planned = (totals(tab)[0], slips(tab))
  expect planned == ("€2,030.50", ["Withdraw €540", "Withdraw €980", "Machine out of order"])
  start_over(tab)
  expect tab.is_visible("0 walkers, 8 days") and totals(tab)[..3] == ["€0.00", "€0.00", "€150"]
  expect json.decode<Trip>(saved_plan(tab)).tip == :nothing
  tab.click("Undo")
  expect (totals(tab)[0], slips(tab)) == planned and is_picked(tab, "10%")
}

test "only the last 100 steps can be undone" {
  set_time_limit(240s)
  tab = open_tab("/")
  tab.click("Days")
  for _ in 0..101 { tab.click("Drink for Anna at Zirbenalm") }
  for _ in 0..100 { tab.click("Undo") }
  expect tab.is_disabled("Undo") and totals(tab)[0] == "€2,288.90"
}

test "two tabs keep each other's changes, and neither can undo the other's" {
  (first, second) = (open_tab("/"), open_tab("/"))
  first.click("Remove Anna")
  second.click("Edit Mia")
  first.click("Remove Jonas")
  second.type("Name", "Maria")
  second.click("Save")
  expect walker_names(first) == ["Maria", "Felix"] and first.is_disabled("Undo")
}

const first_day = "First day (optional)"

// Comes to the field, and types over its month, day and year for as long as there are keys.
fn type_over_date(tab: BrowserTab, keys: [Str]) {
  tab.focus("To")
  tab.press("tab")
  for key in keys { tab.press(key) }
}

fn day_tabs(tab: BrowserTab) -> List<Text> { tab.texts(css(".day-tabs [role=tab]")) }

fn first_tab(tab: BrowserTab) -> Text { tab.texts(css(".day-tabs strong"))[0] }

test "a date that's typed over key by key is one step, and counts on going straight to Days" {
  tab = open_tab("/")
  tab.type(first_day, "2027-11-14")
  type_over_date(tab, ["0", "2", "2", "5"][each(0, 1)..])
  tab.click("Days")
  expect first_tab(tab) == "Day 1 · Feb 25"
  tab.click("Undo")
  expect first_tab(tab) == "Day 1 · Nov 14"
  tab.click("Redo")
  expect first_tab(tab) == "Day 1 · Feb 25"
  tab.reload()
  expect tab.value(first_day) == "2027-02-25"
}

test "a typed date and the choice that follows it are two steps" {
  tab = open_tab("/")
  type_over_date(tab, ["0", "2", "2", "7", "2", "0", "2", "8"])
  tab.click("Days")
  tab.click("2 nights at Gamsblick Hut")
  with_both = day_tabs(tab)
  expect with_both[1..4] == [
    "Day 2 · Feb 28 Gamsblick Hut Rest day",
    "Day 3 · Feb 29 Eissee Hut",
    "Day 4 · Mar 1 Obertann",
  ]
  tab.click("Undo")
  expect day_tabs(tab)[1] == "Day 2 · Feb 28 Eissee Hut"
  tab.click("Undo")
  expect day_tabs(tab)[1] == "Day 2 Eissee Hut" and tab.is_disabled("Undo")
  for _ in 0..2 { tab.click("Redo") }
  expect day_tabs(tab) == with_both
}

// `plans` has the plan as each visit or choice left it, and `at` is the one that should be showing.
test "Undo and Redo go through just the plans that were left, whatever keys made their dates" {
  set_time_limit(240s)
  var rng = random.new(each(1, 2, 3, 4))
  keys = ["0", "1", "2", "5", "9", "up", "down", "right", "backspace", "enter"]
  tab = open_trip(Trip { ..adas_trip(), first_day: time.Date.parse("2027-11-14") })
  var plans: List<Text> = [saved_plan(tab)], at = 0
  for _ in 0..40 {
    match rng.below(7) {
      0 | 1 if at > 0 => {
        tab.click("Undo")
        at -= 1
        expect saved_plan(tab) == plans[at]
      }
      2 if at + 1 < plans.size => {
        tab.click("Redo")
        at += 1
        expect saved_plan(tab) == plans[at]
      }
      3 => tab.type("To", ["Obertann", "Mariabrunn"][rng.below(2)])
      4 => type_over_date(tab, ["up", "down"])
      else => type_over_date(tab, List.filled_by(1 + rng.below(6), _ => keys[rng.below(keys.size)]))
    }

    if saved_plan(tab) != plans[at] {
      at += 1
      plans = plans[..at] + [saved_plan(tab)]
    }

    expect tab.is_enabled("Undo") == (at > 0) and tab.is_enabled("Redo") == (at + 1 < plans.size)
  }
}

test "Undo never takes back another tab's change that came while a date was being typed" {
  tab = open_trip(Trip { ..adas_trip(), first_day: time.Date.parse("2027-11-14") })
  type_over_date(tab, ["2"])
  var newer = json.decode<Trip>(saved_plan(tab))
  newer.add_walker(2, "Ben", 30, [])
  is_heard = each(true, false)
  tab.store(:local, "trip", json.encode(newer), is_heard: is_heard)
  for key in ["2", "5"] { tab.press(key) }
  tab.click("Undo")
  expect saved_plan(tab) == json.encode(newer) and tab.is_disabled("Undo")
}

test "typing that ends where it began costs neither the oldest step nor one to redo" {
  var steps = Steps(), trip = Trip {}
  for reserve in 1..=100 {
    steps.history(trip).change(edit trip, it => it.wallet.reserve = reserve)
  }

  is_undone = each(false, true)
  if is_undone { steps.history(trip).undo(edit trip) }
  steps.add_to_open_step(edit trip, it => it.first_day = time.Date.parse("2027-11-14"))
  expect not steps.can_redo(trip)
  steps.add_to_open_step(edit trip, it => it.first_day = none)
  expect steps.can_redo(trip) == is_undone
  while steps.can_undo(trip) { steps.history(trip).undo(edit trip) }
  expect trip == Trip {}
}
