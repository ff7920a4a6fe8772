import json
import test_tabs { BrowserTab, css, open_tab }
import ../helpers { open_trip, slips, start_over, totals, walker_names }
import ../rules/test_trips { adas_trip }

with test_tabs

fn fill_in(tab: BrowserTab, name: Str, age: Str) {
  tab.type("Name", name)
  tab.type("Age during the walk", age)
}

test "a new walker gets the usual picks at their own rate, and is saved" {
  tab = open_trip(adas_trip())
  tab.type("From", "Mariabrunn")
  tab.click("Add a walker")
  fill_in(tab, " Ben ", "10")
  tab.click("Save")
  tab.reload()
  expect walker_names(tab) == ["Ada", "Ben"]

  // His bunk is 15.40, soup 4.60, Käsespätzle 11.60, breakfast 10.80 and the cable car 11.00.
  expect tab.texts(css(".walkers .number")) == ["€33.30", "€53.40"]
  expect totals(tab)[0] == "€86.70"
}

test "a name that's blank or taken, or a bad age, adds nobody" {
  tab = open_trip(adas_trip())
  tab.click("Add a walker")
  fill_in(tab, "  ", "10")
  expect tab.is_disabled("Save")
  fill_in(tab, "ADA", "10")
  expect tab.is_disabled("Save") and tab.is_visible("Somebody already has that name.")
  for age in ["", "-1", "121", "ten"] {
    fill_in(tab, "Ben", age)
    tab.click("Save")
  }

  tab.click("Cancel")
  expect walker_names(tab) == ["Ada"]
  tab.click("Add a walker")
  expect tab.value("Name") == ""
}

test "changing an age changes the rate" {
  tab = open_trip(adas_trip())
  tab.click("Edit Ada")
  tab.type("Age during the walk", "5")
  tab.click("Save")
  expect tab.is_visible("Age 5, small child rate") and totals(tab)[0] == "€0.00"
}

test "a start beyond the finish moves the finish" {
  tab = open_trip(adas_trip())
  tab.type("To", "Obertann")
  expect tab.is_visible("38 km in 3 days, with cash needed for 1 of 3 nights.")
  tab.type("From", "Obertann")
  expect tab.value("To") == "bad_auen"
  expect tab.is_visible("62 km in 5 days, with cash needed for 4 of 4 nights.")
}

test "starting over asks first" {
  tab = open_tab("/")
  tab.click("Start over")
  tab.press("escape")
  expect walker_names(tab).size == 4
  tab.click("Start over")
  tab.click("Empty the plan")
  expect walker_names(tab).is_empty()
}

test "a walker who's added after another has left can join alone" {
  tab = open_tab("/")
  tab.click("Remove Anna")
  tab.click("Add a walker")
  fill_in(tab, "Oma", "70")
  tab.click("Save")
  tab.click("Club")
  tab.click("Oma: Will join")
  expect tab.texts(css(".segmented [aria-pressed=true]"))
    == ["Guest", "Guest", "Guest", "Will join"]
}

test "renaming a walker keeps the age that another tab gave them meanwhile" {
  (first, second) = (open_tab("/"), open_tab("/"))
  second.click("Edit Felix")
  first.click("Edit Felix")
  first.type("Age during the walk", "15")
  first.click("Save")
  second.type("Name", "Flo")
  second.click("Save")
  expect first.texts(css(".who"))[3] == "Flo Age 15, youth rate"
}

fn retype(tab: BrowserTab, name: Str?, age: Str?) {
  if name is some(typed) { tab.type("Name", typed) }
  if age is some(typed) { tab.type("Age during the walk", typed) }
}

test "with two forms open on one walker, each field ends as it was last changed" {
  set_time_limit(120s)
  (first, second) = (open_trip(adas_trip()), open_tab("/"))
  first.click("Edit Ada")
  second.click("Edit Ada")
  (early_name, early_age) = (each(none, some("Bea")), each(none, some("40")))
  (late_name, late_age) = (each(none, some("Cleo")), each(none, some("50")))
  retype(first, early_name, early_age)
  retype(second, late_name, late_age)
  first.click("Save")
  second.click("Save")
  name = late_name else early_name else "Ada"
  age = late_age else early_age else "30"
  expect first.texts(css(".who")) == ["{name} Age {age}, adult rate"]
}

test "a zero-width space makes no new name, and isn't one by itself" {
  tab = open_tab("/")
  tab.click("Add a walker")
  fill_in(tab, "Anna\u{200B}", "10")
  expect tab.is_disabled("Save") and tab.is_visible("Somebody already has that name.")
  fill_in(tab, "\u{200B}", "10")
  expect tab.is_disabled("Save") and not tab.is_visible("Somebody already has that name.")
}

test "neither a walker nor an expense can have a name that shows nothing" {
  blanks = ["\u{200D}", "\u{2060} \u{200C}", " \u{200B}\u{FEFF} \u{200B}"]
  tab = open_trip(adas_trip())
  tab.click("Edit Ada")
  for blank in blanks {
    tab.type("Name", blank)
    expect tab.is_disabled("Save")
  }

  // Persian needs its non-joiner, so a name is kept as it was typed.
  tab.type("Name", "علی\u{200C}رضا")
  tab.click("Save")
  expect walker_names(tab) == ["علی\u{200C}رضا"]
  tab.click("Days")
  for blank in blanks {
    tab.type("What", blank)
    expect tab.is_disabled("Add")
  }
}

fn add_walker(tab: BrowserTab, name: Str, age: Str) {
  tab.click("Add a walker")
  fill_in(tab, name, age)
  tab.click("Save")
}

// A page that Back returns to finds all of the other's changes at once, and never sees the plans in
// between. So the other page is in a browser of its own, and only its last plan is passed on.
fn open_elsewhere() -> BrowserTab { open_tab("/", browser: "elsewhere") }

fn come_back_and_save(tab: BrowserTab, last_plan: Str?) {
  tab.store(:local, "trip", last_plan)
  if tab.is_visible("Edit this walker") and tab.is_enabled("Save") { tab.click("Save") }
}

test "Felix's form that was left open doesn't change Oma, who took his place" {
  (tab, other) = (open_tab("/"), open_elsewhere())
  tab.click("Edit Felix")
  tab.type("Age during the walk", "10")
  other.click("Remove Felix")
  add_walker(other, "Oma", "70")
  come_back_and_save(tab, other.stored(:local, "trip"))
  expect tab.texts(css(".who"))[3] == "Oma Age 70, senior rate"
  tab.reload()
  expect tab.texts(css(".who"))[3] == "Oma Age 70, senior rate"
  expect totals(tab)[0] == "€2,445.90"
  expect slips(tab) == ["Withdraw €460", "Withdraw €730", "Withdraw €580"]
}

test "Anna's form that was left open doesn't rename the first walker after Start over" {
  (tab, other) = (open_tab("/"), open_elsewhere())
  tab.click("Edit Anna")
  tab.type("Name", "Anne")
  start_over(other)
  add_walker(other, "Paul", "50")
  come_back_and_save(tab, other.stored(:local, "trip"))
  expect walker_names(tab) == ["Paul"] and totals(tab)[0] == "€555.30"
  expect tab.stored(:local, "trip") == other.stored(:local, "trip")
}

test "a form that was left open still saves to its own walker, who was renamed meanwhile" {
  (tab, other) = (open_tab("/"), open_elsewhere())
  tab.click("Edit Felix")
  tab.type("Age during the walk", "15")
  other.click("Edit Felix")
  other.type("Name", "Felipe")
  other.click("Save")
  come_back_and_save(tab, other.stored(:local, "trip"))
  expect tab.texts(css(".who"))[3] == "Felipe Age 15, youth rate" and totals(tab)[0] == "€2,475.50"
}

type Origin = example | saved_earlier | just_added
type Meanwhile = remove_first | remove_last | add | rename_last | start_over | undo | clear_storage
type Meanwhiles = List<Meanwhile> where it.size <= 6

// The last walker's form is saved after these changes were made elsewhere. That walker is followed
// by their row, and not by an id. A second tab is slow to open, so this one makes the changes
// first, and then goes back to the opening plan.
fn expect_form_keeps_to_its_walker(origin: Origin, changes: [Meanwhile]) {
  tab = open_tab("/")
  match origin {
    :example => {}
    :saved_earlier => tab.store(:local, "trip", json.encode(adas_trip()))
    :just_added => add_walker(tab, "Oma", "70")
  }

  opening_plan = tab.stored(:local, "trip")
  opened_row = walker_names(tab).size - 1
  name = walker_names(tab)[opened_row]
  var row: Int? = opened_row
  var rows_to_undo: List<Int?> = if origin == :just_added { [none] } else { [] }
  for i, change in changes {
    present = walker_names(tab)
    if present.is_empty() and change is not :add | :undo | :clear_storage { continue }
    if change is not :undo { rows_to_undo.push(row) }
    match change {
      :remove_first => {
        tab.click("Remove {present[0]}")
        row = if row == 0 { none } else { row.map(it => it - 1) }
      }
      :remove_last => {
        tab.click("Remove {present[present.size - 1]}")
        if row == present.size - 1 { row = none }
      }
      :add => add_walker(tab, if present.has(name) { "New {i}" } else { name }, "70")
      :rename_last => {
        tab.click("Edit {present[present.size - 1]}")
        tab.type("Name", "Renamed {i}")
        tab.click("Save")
      }
      :start_over => {
        start_over(tab)
        row = none
      }
      :undo => {
        row = rows_to_undo.pop() else continue
        tab.click("Undo")
      }
      :clear_storage => {
        tab.store(:local, "trip", none)
        row = if origin == :example { opened_row } else { none }
        rows_to_undo.clear()
      }
    }
  }

  var expected = tab.texts(css(".who"))

  // The form still has the old name, and can't be saved if somebody else has taken that.
  if row is some(at) and (walker_names(tab).find(name) else at) == at {
    expected[at] = "{walker_names(tab)[at]} Age 99, senior rate"
  }

  last_plan = tab.stored(:local, "trip")
  tab.store(:local, "trip", opening_plan)
  tab.click("Edit {name}")
  tab.type("Age during the walk", "99")
  come_back_and_save(tab, last_plan)
  expect tab.texts(css(".who")) == expected
}

test "whatever happens on another page, a form changes its own walker and nobody else" (
  origin: Origin,
  changes: Meanwhiles,
) {
  set_time_limit(120s)
  expect_form_keeps_to_its_walker(origin, changes)
}

test "however a walker goes, their form doesn't pass to whoever comes next" {
  set_time_limit(120s)
  going = each(Meanwhile.remove_last, :start_over, :undo, :clear_storage)
  expect_form_keeps_to_its_walker(each(Origin.all), [going, :add])
}
