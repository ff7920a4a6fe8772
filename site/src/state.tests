import json
import test_tabs { BrowserTab, css, open_tab }
import ./helpers { is_picked, open_trip, show_day, slips, texts_on, totals, walker_names }
import ./rules/sample { sample_trip, usual_items }
import ./rules/section { arrival }
import ./rules/test_trips { adas_trip }

with test_tabs

test "a tab that slept through another's changes doesn't erase them" {
  tab = open_trip(adas_trip())
  var newer = adas_trip()
  newer.add_walker(2, "Ben", 30, [])
  tab.store(:local, "trip", json.encode(newer), is_heard: false)
  tab.type("To", "Obertann")
  tab.reload()
  expect walker_names(tab) == ["Ada", "Ben"]
}

type Step =
  | remove_walker
  | add_walker
  | pick
  | stay
  | add_extra
  | join
  | break_machine
  | tip
  | undo
  | redo

// Does all that comes before the press that changes the plan, and returns what to press.
fn lead_up_to(tab: BrowserTab, step: Step) -> Text {
  match step {
    :remove_walker => "Remove Ada"
    :undo => "Undo"
    :redo => "Redo"
    :add_walker => {
      tab.click("Add a walker")
      tab.type("Name", "Oma")
      tab.type("Age during the walk", "70")
      "Save"
    }
    :pick => {
      tab.click("Days")
      "Drink for Ada at Zirbenalm"
    }
    :stay => {
      tab.click("Days")
      "2 nights at Gamsblick Hut"
    }
    :add_extra => {
      tab.click("Days")
      tab.type("What", "Map")
      tab.type("Euros", "9")
      "Add"
    }
    :join => {
      tab.click("Club")
      "Ada: Will join"
    }
    :break_machine => {
      tab.click("Cash")
      "In Obertann"
    }
    :tip => {
      tab.click("Cash")
      "10%"
    }
  }
}

fn saved_trip(tab: BrowserTab) -> Trip? { json.try_decode<Trip>(try tab.stored(:local, "trip")) }

// Zoe has Ada's id, so merging a press that was meant for Ada would change the wrong person.
test "no press on an old plan changes a newer one, and the page then shows the newer" {
  set_time_limit(120s)
  tab = open_trip(adas_trip())
  tab.type("To", "Obertann")
  tab.type("To", "Mariabrunn")
  tab.click("Undo")
  target = lead_up_to(tab, each(Step.all))
  var newer = Trip {}
  newer.add_walker(1, "Zoe", 4, [])
  tab.store(:local, "trip", json.encode(newer), is_heard: false)
  tab.click(target)
  expect saved_trip(tab) == newer and totals(tab)[..3] == ["€0.00", "€0.00", "€150"]
  expect tab.is_disabled("Undo") and tab.is_disabled("Redo")
  expect tab.has_text(css("body"), "The plan was changed in another tab")
}

test "a form that met a newer plan keeps its entries, and a second press adds them to it" {
  tab = open_trip(adas_trip())
  step = each(Step.add_walker, :add_extra)
  target = lead_up_to(tab, step)
  var newer = adas_trip()
  newer.add_walker(2, "Ben", 30, [])
  tab.store(:local, "trip", json.encode(newer), is_heard: false)
  tab.click(target)
  tab.click(target)
  if step == :add_walker {
    stored = saved_trip(tab) else panic("a plan is saved")
    newer.add_walker(stored.walkers[2].id, "Oma", 70, usual_items)
  } else {
    newer.add_extra(arrival(:gamsblick), "Map", 9_00)
  }

  expect saved_trip(tab) == newer
}

test "changes that couldn't be saved stay on the page, and are saved once there's room" {
  tab = open_trip(sample_trip())
  tab.set_storage_full(true)
  tab.click("Remove Anna")
  tab.click("Remove Jonas")
  expect tab.has_text(css("body"), "Your changes couldn't be saved on this device.")
  tab.set_storage_full(false)
  tab.click("Remove Mia")
  tab.reload()
  expect walker_names(tab) == ["Felix"]
}

test "a plan reads back as it was saved, so a tab never takes its own for a newer one" (
  trip: Trip,
) {
  expect json.try_decode<Trip>(json.encode(trip)) == trip
}

test "a saved plan that can't be read gives way to the example" {
  tab = open_tab("/")
  tab.store(:local, "trip", `{"section":{"start":"bad_auen","finish":"obertann"}}`)
  tab.reload()
  expect tab.is_visible("This family is an example. Edit them to match yours, or press Start over.")
}

const unreadable_notice = "Your saved plan couldn't be read"

test "the page says so when the example stands in for a plan that it can't read" {
  tab = open_trip(adas_trip())
  expect not tab.has_text(css("body"), unreadable_notice)
  tab.store(:local, "trip", `{"section":{"start":"bad_auen","finish":"obertann"}}`)
  tab.reload()
  expect tab.has_text(css("body"), unreadable_notice)
}

test "any unreadable plan is announced on every screen, and its text outlasts the next change" {
  set_time_limit(120s)
  good = json.encode(adas_trip())
  damaged: Text = each(
    good.first_bytes(40),
    good.replace(`"age":30`, `"age":121`),
    good.replace(`"reserve":5000`, `"reserve":-1`),
    good.replace("bad_auen", "zirbenalm"),
    good.replace("guest", "honorary"),
  )
  tab = open_trip(adas_trip())
  tab.store(:local, "trip", damaged)
  tab.reload()
  for screen in ["Days", "Club", "Cash", "Bills", "Prices", "Family"] {
    tab.click(screen)
    expect tab.has_text(css("body"), unreadable_notice)
  }

  expect tab.stored(:local, "trip") == damaged
  tab.click("Remove Anna")
  expect not tab.has_text(css("body"), unreadable_notice)
  expect tab.stored(:local, "trip.unread") == damaged
}

test "a plan that an earlier page saved still opens, with its first village's expense billed" {
  tab = open_trip(adas_trip())
  earlier = `{"walkers":[{"id":1,"name":"Ada","age":30,"membership":"guest",`
    + `"picks":{"chosen":[[["dreiseen","main"],"stew"]]}},`
    + `{"id":2,"name":"Ada\u200b","age":9,"membership":"guest","picks":{"chosen":[]}}],`
    + `"section":{"start":"mariabrunn","finish":"bad_auen"},`
    + `"extras":[{"id":1,"place":"mariabrunn","title":"Taxi","amount":9000}],`
    + `"wallet":{"in_pocket":500,"reserve":5000,"limit":100000},`
    + `"broken_machines":[],"broken_readers":["enzianalm"]}`
  tab.store(:local, "trip", earlier)
  tab.reload()
  expect tab.texts(css(".walkers .number")) == ["€46.50", "€15.40"]
  expect totals(tab)[..3] == ["€151.90", "€151.90", "€200"]
}

test "a plan from before rest days opens with one night everywhere, and its limit as the daily one" {
  tab = open_trip(adas_trip())
  earlier = `{"walkers":[{"id":1,"name":"Ada","age":30,"membership":"guest",`
    + `"picks":{"chosen":[[["steinkar","main"],"stew"]]}}],`
    + `"section":{"start":"sankt_orth","finish":"bad_auen"},`
    + `"extras":[{"id":1,"place":"steinkar","title":"Tip","amount":500}],`
    + `"wallet":{"in_pocket":500,"reserve":5000,"limit":8000},`
    + `"broken_machines":[],"broken_readers":[]}`
  tab.store(:local, "trip", earlier)
  tab.reload()
  expect totals(tab)[0] == "€248.90" and tab.is_visible("1 walker, 8 days")
  tab.click("Cash")
  expect tab.value("Your cards' daily limit (€)") == "80.00"
  expect tab.texts(css(".by-day li")) == ["Day 3 €80", "Day 4 €10"]

  // A second night copies the stew, and not the tip.
  tab.click("Days")
  tab.click("Day 5 Steinkar Hut")
  tab.click("2 nights at Steinkar Hut")
  expect totals(tab)[0] == "€301.40"
}

test "a plan from before tips opens with None, and its own tip stays beside one that's chosen" {
  tab = open_trip(adas_trip())
  earlier = `{"walkers":[{"id":1,"name":"Ada","age":30,"membership":"guest",`
    + `"picks":{"chosen":[[["steinkar","main"],"stew"]]}}],`
    + `"section":{"start":"sankt_orth","finish":"bad_auen"},"planned_rest_days":[],`
    + `"extras":[{"id":1,"place":"steinkar","days_in":0,"title":"Tip","amount":500}],`
    + `"wallet":{"in_pocket":500,"reserve":5000,"limit":100000},`
    + `"broken_machines":[],"broken_readers":[]}`
  tab.store(:local, "trip", earlier)
  tab.reload()
  tab.click("Cash")
  expect totals(tab)[0] == "€248.90" and tab.attribute("None", "aria-pressed") == "true"
  tab.click("10%")
  expect texts_on(tab, "Bills", ".receipt section p").filter(line => line.starts_with("Tip"))
    == ["Tip 10% €1.50", "Tip €5.00"]
  expect totals(tab)[0] == "€250.40"
}

test "the example family that an earlier page saved is still called the example" {
  var earlier = sample_trip()
  for i in 0..4 { earlier.walkers[i].id = i + 1 }
  tab = open_trip(earlier)
  expect tab.has_text(css("body"), "This family is an example.") and totals(tab)[0] == "€2,284.90"
  tab.click("Remove Felix")
  expect not tab.has_text(css("body"), "This family is an example.")
}

// The example family chose a 10% tip and three nights at Steinkar Hut, gave Anna goulash and added
// a guide on day 7, and then chose two nights. This is the text that the page saved.
const dropped_rest_day: [u8] = embed "earlier_plans/dropped_rest_day.json"

test "a saved plan with a dropped rest day opens, brings that day back, and is saved as it was" {
  set_time_limit(120s)
  earlier = dropped_rest_day.trim().utf8_lossy()
  tab = open_tab("/")
  tab.store(:local, "trip", earlier)
  tab.reload()
  expect totals(tab)[0] == "€2,732.70"
  expect slips(tab) == ["Withdraw €480", "Withdraw €1,040", "Withdraw €560"]
  show_day(tab, 5)
  tab.click("3 nights at Steinkar Hut")
  show_day(tab, 7)
  expect is_picked(tab, "Goulash for Anna at Steinkar Hut")
  expect tab.texts(css(".extras li div, .extras li .number")) == ["Guide Steinkar Hut", "€80.00"]
  expect totals(tab)[0] == "€3,130.70"
  expect slips(tab) == ["Withdraw €480", "Withdraw €1,440", "Withdraw €560"]
  tab.click("Undo")
  expect tab.stored(:local, "trip") == earlier
}
