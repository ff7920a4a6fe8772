import test_tabs { BrowserTab, css }
import ../helpers { adas_trip, open_trip }

with test_tabs

fn is_focus_covered(tab: BrowserTab) -> Bool {
  tab.bounding_box(css(":focus")).overlaps(tab.bounding_box(css(".screen-bar")))
}

test "going back through the picks by keyboard never hides one under the tabs" {
  set_time_limit(120s)
  tab = open_trip(adas_trip())
  tab.resize(1280, 500)
  tab.click("Days")
  tab.focus("Use these picks every night")
  for _ in 0..20 {
    tab.press("shift+tab")
    expect not is_focus_covered(tab)
  }
}
