import test_tabs { BrowserTab, css }
import ../helpers { open_trip }
import ../rules/test_trips { adas_trip }
import ../rules/trail { Place }

with test_tabs

fn is_focus_covered(tab: BrowserTab) -> Bool {
  tab.bounding_box(css(":focus")).overlaps(tab.bounding_box(css(".screen-bar")))
}

test "going back through the picks by keyboard never hides one under the tabs" {
  set_time_limit(120s)
  tab = open_trip(adas_trip())
  tab.resize(1280, 500)
  tab.click("Days")
  tab.focus("Use these picks every night")
  for _ in 0..20 {
    tab.press("shift+tab")
    expect not is_focus_covered(tab)
  }
}

test "on every screen, the control that has the focus is clear of the tabs" {
  set_time_limit(120s)
  tab = open_trip(adas_trip())
  tab.resize(360, 400)
  for screen in ["Family", "Days", "Club", "Cash", "Bills", "Prices"] {
    tab.click(screen)
    tab.focus(css(".screen-bar [aria-selected=true]"))
    var stops = 0
    loop {
      tab.press("tab")
      if tab.count(css(".screen:focus, .screen :focus")) == 0 { break }
      stops += 1
    }

    expect stops > 0
    for _ in 0..stops {
      tab.press("shift+tab")
      if tab.count(css(".screen :is(button, input, select):focus")) == 0 { continue }
      expect not is_focus_covered(tab)
    }
  }
}

test "after Enter on the way to day 2, Tab comes to that day's first pick" {
  tab = open_trip(adas_trip())
  tab.click("Days")
  tab.press_in("On to day 2", "enter")
  tab.press("tab")
  expect tab.is_focused("Brettljause for Ada at Seealm")
}

// A panel's padding touches the tabs, so this goes by what's in it.
fn is_at_top_of_panel(tab: BrowserTab) -> Bool {
  content = tab.bounding_box(css("[role=tabpanel]:focus > :first-child"))
  not content.overlaps(tab.bounding_box(css(".screen-bar")))
}

test "each button at the foot takes the keyboard to the top of what it opens, in sight" {
  set_time_limit(120s)
  tab = open_trip(adas_trip())
  tab.resize(1280, 700)
  first_places =
    Place.all.filter(place => place.day > 0 and Place.all[Int(place) - 1].day < place.day)
  for place in first_places {
    tab.press_in(css(".next button"), "enter")
    expect is_at_top_of_panel(tab)
    expect tab.bounding_box(css(".menu h2", text: place.title)).y < 700.0
    if place.day == 1 {
      // The row of days, and then the day itself, come first on that screen.
      for _ in 0..2 { tab.press("tab") }
    }

    // The choice of nights comes before a hut's picks.
    for nights in ["1 night", "2 nights", "3 nights"].filter(_ => place.has_beds()) {
      tab.press("tab")
      expect tab.is_focused("{nights} at {place.title}")
    }

    tab.press("tab")
    expect tab.name_of(css(":focus")).ends_with(" for Ada at {place.title}")
  }

  for first in ["Ada: Guest", "Cash, stop by stop", "Print the plan"] {
    tab.press_in(css(".next button"), "enter")
    expect is_at_top_of_panel(tab)
    tab.press("tab")
    expect tab.name_of(css(":focus")) == first
  }
}

test "with nobody walking, the page says what to do" {
  tab = open_trip(adas_trip())
  tab.click("Remove Ada")
  tab.click("Days")
  expect tab.is_visible("Nobody is walking yet. Add somebody under Family.")
}

test "the buttons at the bottom lead through every day to the bills" {
  tab = open_trip(adas_trip())
  tab.type("From", "Mariabrunn")
  tab.click("Pick beds and meals")
  tab.click("On to day 2")
  expect tab.texts(css(".receipt header p")) == ["Dreiseen Hut → Bad Auen"]
  tab.click("See whose membership pays")
  tab.click("Work out the cash")
  tab.click("See the bills to print")
  expect tab.is_visible("Print the plan") and tab.count(css(".next button")) == 0
}
