import test_tabs { BrowserTab, css }
import ../helpers { adas_trip, open_trip }

with test_tabs

fn is_focus_covered(tab: BrowserTab) -> Bool {
  tab.bounding_box(css(":focus")).overlaps(tab.bounding_box(css(".screen-bar")))
}

test "going back through the picks by keyboard never hides one under the tabs" {
  set_time_limit(120s)
  tab = open_trip(adas_trip())
  tab.resize(1280, 500)
  tab.click("Days")
  tab.focus("Use these picks every night")
  for _ in 0..20 {
    tab.press("shift+tab")
    expect not is_focus_covered(tab)
  }
}

test "on every screen, the control that has the focus is clear of the tabs" {
  set_time_limit(120s)
  tab = open_trip(adas_trip())
  tab.resize(360, 400)
  for screen in ["Family", "Days", "Club", "Cash", "Bills", "Prices"] {
    tab.click(screen)
    tab.focus(css(".screen-bar [aria-selected=true]"))
    var stops = 0
    loop {
      tab.press("tab")
      if tab.count(css(".screen:focus, .screen :focus")) == 0 { break }
      stops += 1
    }

    expect stops > 0
    for _ in 0..stops {
      tab.press("shift+tab")
      if tab.count(css(".screen :is(button, input, select):focus")) == 0 { continue }
      expect not is_focus_covered(tab)
    }
  }
}

test "after Enter on the way to day 2, Tab comes to that day's first pick" {
  tab = open_trip(adas_trip())
  tab.click("Days")
  tab.press_in("On to day 2", "enter")
  tab.press("tab")
  expect tab.is_focused("Brettljause for Ada at Seealm")
}
