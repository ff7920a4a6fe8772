import test_tabs { BrowserTab, css, open_tab }
import ../helpers { adas_trip, open_trip, totals }

with test_tabs

test "an extra at a cash-only place raises the withdrawal, until it's removed" {
  tab = open_trip(adas_trip())
  tab.click("Days")
  tab.type("What", "Cheese")
  tab.type("Where", "Zirbenalm")
  tab.type("Euros", "18.25")
  tab.press("enter")
  tab.press("enter")
  expect totals(tab)[..3] == ["€247.15", "€181.95", "€230"]
  expect tab.texts(css(".receipt .entry"))[..3]
    == ["Withdraw in St. Orth €100.00", "Zirbenalm Cash only €18.25", "Cheese €18.25"]
  tab.click("Remove Cheese")
  expect totals(tab)[0] == "€228.90"
}

test "an amount that isn't money adds nothing" {
  tab = open_trip(adas_trip())
  tab.click("Days")
  tab.type("What", "Cheese")
  for amount in ["", "-5", "lots", "100001"] {
    tab.type("Euros", amount)
    tab.click("Add")
    expect tab.count(css(".extras li")) == 0
  }
}

test "a half-filled form doesn't carry its place into another day" {
  tab = open_trip(adas_trip())
  tab.click("Days")
  tab.type("Where", "Zirbenalm")
  tab.click("Day 2 Eissee Hut")
  tab.type("What", "Map")
  tab.type("Euros", "9")
  tab.click("Add")
  expect tab.texts(css(".extras li small")) == ["Eissee Hut"]
  expect totals(tab)[..2] == ["€237.90", "€163.70"]
}

fn add_extra(tab: BrowserTab, title: Str, amount: Str) {
  tab.type("What", title)
  tab.type("Euros", amount)
  tab.click("Add")
}

test "removing an extra leaves the others, and each is listed on its own day alone" {
  tab = open_trip(adas_trip())
  tab.click("Days")
  add_extra(tab, "Cheese", "1")
  add_extra(tab, "Map", "2")
  tab.click("Remove Cheese")
  add_extra(tab, "Tip", "4")
  tab.click("Remove Tip")
  expect tab.texts(css(".extras li .number")) == ["€2.00"]
  tab.click("Day 2 Eissee Hut")
  expect tab.count(css(".extras li")) == 0
  expect totals(tab)[..2] == ["€230.90", "€165.70"]
}

test "an extra on a day that's left out is kept, but not billed" {
  tab = open_trip(adas_trip())
  tab.click("Days")
  tab.click("Day 3 Obertann")
  add_extra(tab, "Map", "9")
  tab.click("Family")
  tab.type("From", "Obertann")
  expect totals(tab)[0] == "€131.80"
  tab.type("From", "St. Orth")
  expect totals(tab)[0] == "€237.90"
}

test "an expense that's half typed survives a look at the prices" {
  tab = open_trip(adas_trip())
  tab.click("Days")
  tab.type("What", "Cheese")
  tab.click("Prices")
  tab.click("Days")
  expect tab.value("What") == "Cheese"
}

test "wherever you go in the page, each day's form is as you left it" {
  set_time_limit(120s)
  tab = open_trip(adas_trip())
  tab.click("Days")
  tab.type("What", "Cheese")
  tab.type("Where", "Zirbenalm")
  tab.type("Euros", "18.25")
  tab.click("On to day 2")
  expect (tab.value("What"), tab.value("Where"), tab.value("Euros")) == ("", "eissee", "")
  tab.type("What", "Map")
  for screen in ["Family", "Club", "Cash", "Bills", "Prices"] {
    tab.click(screen)
    tab.click("Days")
    expect tab.value("What") == "Map"
  }

  tab.click("Day 1 Gamsblick Hut")
  tab.click("Add")
  expect tab.texts(css(".extras li div, .extras li .number")) == ["Cheese Zirbenalm", "€18.25"]
  expect (tab.value("What"), tab.value("Euros")) == ("", "")
}

// The example family, who added a taxi in Mariabrunn and then chose to start there.
fn start_with_taxi() -> BrowserTab {
  tab = open_tab("/")
  tab.click("Days")
  tab.click("Day 6 Mariabrunn")
  add_extra(tab, "Taxi", "90")
  tab.click("Family")
  tab.type("From", "Mariabrunn")
  tab
}

test "an expense in the first village is paid after the withdrawal, and before the rest" {
  tab = start_with_taxi()
  expect totals(tab)[..2] == ["€467.80", "€374.50"]
  tab.click("Cash")
  expect tab.texts(css(".instruction")) == ["Withdraw €490"]
  tab.click("Days")
  entries = tab.texts(css(".receipt .entry"))
  expect entries[..3]
    == ["Withdraw in Mariabrunn €490.00", "Mariabrunn Cash only €90.00", "Taxi €90.00"]
  expect entries[3].starts_with("Enzianalm Card")
  expect tab.texts(css(".total .amount, .left .amount")) == ["€396.30", "€155.50"]
}
