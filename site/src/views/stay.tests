import test_tabs { BrowserTab, css, open_tab }
import ../helpers {
  add_extra, hire_a_guide, is_picked, open_trip, rest_at_steinkar, show_day, slips, texts_on,
  totals, withdrawals,
}
import ../rules/test_trips { adas_trip }

with test_tabs

fn day_totals(tab: BrowserTab) -> List<Text> { texts_on(tab, "Bills", ".total .amount") }

fn has_stew(tab: BrowserTab, day: Int) -> Bool {
  show_day(tab, day)
  is_picked(tab, "Climber's stew for Anna at Steinkar Hut")
}

test "a second night at Steinkar Hut adds a rest day, and makes joining pay for all four" {
  tab = open_tab("/")
  rest_at_steinkar(tab)
  expect totals(tab)[..2] == ["€2,584.30", "€1,851.80"] and tab.is_visible("4 walkers, 9 days")
  expect tab.texts(css(".day-tabs [role=tab]"))[4..7]
    == ["Day 5 Steinkar Hut", "Day 6 Steinkar Hut Rest day", "Day 7 Mariabrunn"]
  expect day_totals(tab)[4..6] == ["€299.40", "€299.40"]
  expect tab.texts(css(".receipt header p"))[4..7]
    == ["Adlerhorst → Steinkar Hut", "Rest day · Steinkar Hut", "Steinkar Hut → Mariabrunn"]
  expect withdrawals(tab) == ["1 St. Orth +€460", "3 Obertann +€980", "7 Mariabrunn +€530"]
  expect texts_on(tab, "Club", ".verdict")
    == ["€28.60", "€11.00", "€12.80", "€19.20"].map(gain => "Join: {gain} ahead")
  expect tab.texts(css(".verdicts > :nth-child(2) li")).has("Steinkar Hut €35.00")
  tab.click("Family")
  expect tab.is_visible("100 km in 9 days, with cash needed for 6 of 8 nights.")
  tab.type("First day (optional)", "2027-07-30")
  dates = texts_on(tab, "Bills", ".receipt h2")
  expect (dates[5], dates.last()) == ("Day 6 · Aug 4", "Day 9 · Aug 7")
}

fn rest_day_without_stew() -> BrowserTab {
  tab = open_tab("/")
  hire_a_guide(tab)
  tab.click("Climber's stew for Anna at Steinkar Hut")
  tab
}

test "a rest day has its own picks and expenses" {
  tab = rest_day_without_stew()
  note = "No main dish is picked for Anna at Steinkar Hut on day 6. "
    + "The plan has no money for what isn't picked."
  expect tab.texts(css(".dinner-note")) == [note]
  show_day(tab, 5)
  expect tab.count(css(".dinner-note, .extras li")) == 0
  expect day_totals(tab)[4..6] == ["€299.40", "€364.40"] and totals(tab)[0] == "€2,649.30"
  expect tab.count(css(".dinner-note")) == 0
  expect texts_on(tab, "Cash", ".dinner-note") == [note]
  expect slips(tab)[1..] == ["Withdraw €1,050", "Withdraw €520"]
  expect tab.texts(css(".by-day li")) == ["Day 3 €1,000", "Day 4 €50"]
}

test "a dropped night comes back as it was, even after a reload, and a new one copies it" {
  set_time_limit(120s)
  tab = rest_day_without_stew()
  tab.click("1 night at Steinkar Hut")
  expect tab.texts(css(".receipt h2")) == ["Day 5"] and tab.is_focused("1 night at Steinkar Hut")
  expect totals(tab)[..3] == ["€2,284.90", "€1,552.40", "€1,670"]
  expect withdrawals(tab) == ["1 St. Orth +€460", "3 Obertann +€680", "6 Mariabrunn +€530"]
  expect tab.count(css(".dinner-note")) == 0
  tab.reload()
  show_day(tab, 5)
  tab.click("3 nights at Steinkar Hut")
  expect not has_stew(tab, 6) and tab.texts(css(".extras li div")) == ["Guide Steinkar Hut"]
  expect not has_stew(tab, 7) and tab.count(css(".extras li")) == 0
  expect day_totals(tab)[6] == "€284.40" and totals(tab)[0] == "€2,933.70"
  show_day(tab, 5)
  tab.click("Use these picks every night")
  expect tab.has_text(css("body"), "Every night now matches Steinkar Hut on day 5,")
  expect has_stew(tab, 6) and has_stew(tab, 7)
}

test "a rest day's picks can be used every night, but don't reach a night that was dropped" {
  tab = rest_day_without_stew()
  tab.click("3 nights at Steinkar Hut")
  tab.click("2 nights at Steinkar Hut")
  tab.click("Goulash for Anna at Steinkar Hut")
  tab.click("Use these picks every night")
  tab.click("3 nights at Steinkar Hut")
  expect texts_on(tab, "Bills", ".receipt p.entry").count(it => it.starts_with("Climber's")) == 0
  show_day(tab, 7)
  expect tab.count(css(".dinner-note")) == 1
}

test "a rest day offers that place alone, and keeps its own half-typed expense" {
  tab = open_trip(adas_trip())
  show_day(tab, 1)
  expect tab.texts(css(".stay button")) == ["1 night", "2 nights", "3 nights"]
  tab.type("What", "Cheese")
  tab.click("2 nights at Gamsblick Hut")
  show_day(tab, 2)
  expect tab.texts(css(".menu h2, .extras option")) == ["Gamsblick Hut", "Gamsblick Hut"]
  expect tab.texts(css(".stay [aria-pressed=true]")) == ["2 nights"] and tab.value("What") == ""
  show_day(tab, 1)
  expect tab.value("What") == "Cheese"
}

test "the last village's machine serves each rest day, but no morning after" {
  tab = open_tab("/")
  show_day(tab, 8)
  tab.click("Cash")
  tab.type("Your cards' daily limit (€)", "205")
  tab.click("Family")
  tab.type("To", "Mariabrunn")
  tab.click("Days")
  tab.click("3 nights at Mariabrunn")
  expect tab.texts(css(".receipt h2")) == ["Day 6"]
  expect totals(tab)[0] == "€2,389.30" and tab.is_visible("4 walkers, 8 days")
  expect withdrawals(tab)
    == [
      "1 St. Orth", "3 Obertann", "4 Obertann", "6 Mariabrunn", "7 Mariabrunn", "8 Mariabrunn",
    ].map(when => "{when} +€200")
  expect tab.texts(css(".from-home strong")) == ["Bring €670 more from home."]
  expect texts_on(tab, "Bills", ".left .amount")[5..] == ["€242.10", "€201.00", "€159.90"]
}

fn rest_in_obertann() -> BrowserTab {
  tab = open_tab("/")
  show_day(tab, 3)
  tab.click("2 nights at Obertann")
  tab
}

test "a ticked card reader or machine is down for the whole stay" {
  tab = rest_in_obertann()
  expect totals(tab)[..2] == ["€2,550.90", "€1,552.40"]
  expect withdrawals(tab).filter(it => it.contains("Obertann")) == ["3 Obertann +€680"]
  expect tab.count(css(".by-day")) == 0
  tab.click("At Obertann")
  expect totals(tab)[1] == "€2,084.40"
  expect withdrawals(tab).filter(it => it.contains("Obertann"))
    == ["3 Obertann +€1,000", "4 Obertann +€210"]
  tab.click("In Obertann")
  expect withdrawals(tab) == ["1 St. Orth +€1,000", "7 Mariabrunn +€530"]
  expect tab.texts(css(".from-home strong")) == ["Bring €670 more from home."]
}

test "with no night at the last inn, only your own expenses are paid there" {
  set_time_limit(120s)
  tab = open_tab("/")
  tab.type("To", "Mariabrunn")
  show_day(tab, 6)
  tab.click("No night at Mariabrunn")
  expect totals(tab)[..2] == ["€1,666.00", "€1,026.80"] and tab.is_visible("4 walkers, 6 days")
  expect tab.count(css("[aria-label=Mariabrunn] :is(.pick, .repeat), .packages")) == 0
  expect not tab.texts(css(".receipt h3")).any(it => it.starts_with("Mariabrunn"))
  expect withdrawals(tab) == ["1 St. Orth +€460", "3 Obertann +€680"]
  expect tab.texts(css(".slip h3")) == ["St. Orth", "Obertann"]
  tab.click("Days")
  add_extra(tab, "Taxi", "90")
  expect tab.texts(css(".receipt section:last-of-type .entry"))
    == ["Mariabrunn Cash only €90.00", "Taxi €90.00"]
  expect slips(tab).last() == "Withdraw €90"
  tab.click("Family")
  expect tab.is_visible("75 km in 6 days, with cash needed for 3 of 5 nights.")
  tab.type("To", "Bad Auen")
  expect totals(tab)[0] == "€2,374.90"
  tab.type("To", "Mariabrunn")
  expect texts_on(tab, "Days", ".stay [aria-pressed=true]") == ["1 night"]
}

test "starting at an inn keeps the day of arrival's expenses, and sets its rest days aside" {
  set_time_limit(120s)
  tab = rest_in_obertann()
  add_extra(tab, "Map", "25")
  show_day(tab, 4)
  add_extra(tab, "Pool", "30")
  expect totals(tab)[0] == "€2,605.90"
  tab.click("Family")
  tab.type("From", "Obertann")
  expect totals(tab)[0] == "€1,327.80" and tab.is_visible("4 walkers, 5 days")
  expect withdrawals(tab) == ["1 Obertann +€800", "3 Mariabrunn +€520"]
  tab.click("Bills")
  expect tab.has_text(css(".receipts"), "Map") and not tab.has_text(css(".receipts"), "Pool")
  tab.click("Family")
  tab.type("From", "St. Orth")
  show_day(tab, 4)
  expect totals(tab)[0] == "€2,605.90" and tab.texts(css(".extras li div")) == ["Pool Obertann"]
}
