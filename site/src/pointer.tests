import test_tabs { BrowserTab, css, open_tab, wait }
import ./helpers { amount_help, open_trip }
import ./rules/test_trips { adas_trip }

with test_tabs

test "a click that comes straight after typing a limit ticks its box" {
  tab = open_tab("/")
  tab.resize(1280, 1080)
  tab.click("Cash")
  expect tab.bounding_box(css(".totals")).y > 0.0  // This needs a browser that has a layout.
  tab.type("Your cards' daily limit (€)", "400")
  tab.click("In Obertann")
  expect tab.is_checked("In Obertann")
  expect tab.texts(css(".from-home strong")) == ["Bring €740 more from home."]
}

// In a real browser, a click fails the test if its target moves or is covered before the release.
fn open_cash_in_window(width: Int, height: Int) -> BrowserTab {
  tab = open_tab("/")
  tab.resize(width, height)
  expect not tab.overflows_horizontally(css("html"))
  tab.click("Cash")
  tab
}

test "whatever a typed amount does to the page, the click after it lands" {
  set_time_limit(240s)
  (width, height) = each((1280, 1080), (800, 2000), (390, 800))
  tab = open_cash_in_window(width, height)

  // The advice comes, changes, stays through two refusals, and goes. Then the ledger loses rows.
  (limit, pocket) = ("Your cards' daily limit (€)", "Already in your pocket (€)")
  steps = [
    (limit, "400", 400.0, "Bring €60 more from home."),
    (limit, "0", 0.0, "Bring €1,670 more from home."),
    (limit, "€200", 0.0, "Bring €1,670 more from home."),
    (pocket, "", 40.0, "Bring €1,670 more from home."),
    (limit, "1000", 1000.0, ""),
    (pocket, "100000", 100_000.0, ""),
  ]
  for (field, typed, kept, advice) in steps {
    was_ticked = tab.is_checked("In Bad Auen")
    tab.type(field, typed)
    tab.click("In Bad Auen")
    expect tab.is_checked("In Bad Auen") != was_ticked and tab.value(field).to_float() == kept
    expect tab.texts(css(".from-home strong")).join("") == advice
  }
}

test "a click that leaves the screen, or undoes, comes after the amount that was typed" {
  set_time_limit(240s)
  (width, height) = each((1280, 2000), (390, 800))
  tab = open_cash_in_window(width, height)
  for target in ["See the bills to print", "Bills"] {
    tab.type("Your cards' daily limit (€)", "400")
    tab.click(target)
    expect tab.is_visible("Print the plan")
    expect tab.texts(css(".from-home strong")) == ["Bring €60 more from home."]
    tab.click("Cash")
    tab.type("Emergency reserve (€)", "900")
    tab.click("Undo")
    expect tab.value("Emergency reserve (€)") == "150.00" and tab.count(css(".from-home")) == 1
    tab.click("Undo")
    expect tab.count(css(".from-home")) == 0
  }
}

test "word of a refused amount doesn't come between the pointer and the foot of the window" {
  set_time_limit(120s)
  tab = open_cash_in_window(390, 800)
  tab.focus("Emergency reserve (€)")
  tab.scroll_by("Emergency reserve (€)", 0.0, tab.bounding_box("In Obertann").y - 750.0)
  wait(1s)
  expect 740.0 < tab.bounding_box("In Obertann").y < 760.0
  tab.type("Emergency reserve (€)", "250,00")
  tab.click("In Obertann")
  expect tab.is_checked("In Obertann")
}

test "a click lands even if the amount's last key comes up during the press" {
  tab = open_cash_in_window(1280, 1400)
  tab.type("Your cards' daily limit (€)", "40")
  tab.key_down("0")
  tab.hover("In Obertann")
  tab.pointer_down()
  tab.key_up("0")
  wait(200ms)
  tab.pointer_up()
  expect tab.is_checked("In Obertann")
  expect tab.texts(css(".from-home strong")) == ["Bring €740 more from home."]
}

test "a click lands after an expense's amount that's refused, below the form or above it" {
  tab = open_trip(adas_trip())
  tab.click("Days")
  expect not tab.overflows_horizontally(css("html"))  // This needs a browser that has a layout.
  tab.type("Euros", "€200")
  tab.click("Hot shower for Ada at Gamsblick Hut")
  expect tab.attribute("Hot shower for Ada at Gamsblick Hut", "aria-pressed") == "true"
  expect tab.has_text(css(".extras"), amount_help)
  tab.type("Euros", "250,00")
  tab.click("On to day 2")
  expect tab.texts(css(".receipt h2")) == ["Day 2"]
  expect not tab.has_text(css(".extras"), amount_help)
}
