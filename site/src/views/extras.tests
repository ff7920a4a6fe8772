import json
import test_tabs { BrowserTab, css, open_tab }
import ../helpers { add_extra, open_trip, show_day, slips, texts_on, totals }
import ../rules/section { Section }
import ../rules/test_trips { adas_trip, longest_walk }
import ../rules/trail { villages }

with test_tabs

test "an extra at a cash-only place raises the withdrawal, until it's removed" {
  tab = open_trip(adas_trip())
  tab.click("Days")
  tab.type("What", "Cheese")
  tab.type("Where", "Zirbenalm")
  tab.type("Euros", "18.25")
  tab.press("enter")
  tab.press("enter")
  expect totals(tab)[..3] == ["€247.15", "€181.95", "€230"]
  expect tab.texts(css(".receipt .entry"))[..3]
    == ["Withdraw in St. Orth €100.00", "Zirbenalm Cash only €18.25", "Cheese €18.25"]
  tab.click("Remove Cheese")
  expect totals(tab)[0] == "€228.90"
}

test "an amount that isn't money adds nothing" {
  tab = open_trip(adas_trip())
  tab.click("Days")
  tab.type("What", "Cheese")
  for amount in ["", "-5", "lots", "100001"] {
    tab.type("Euros", amount)
    tab.click("Add")
    expect tab.count(css(".extras li")) == 0
  }
}

test "a half-filled form doesn't carry its place into another day" {
  tab = open_trip(adas_trip())
  tab.click("Days")
  tab.type("Where", "Zirbenalm")
  tab.click("Day 2 Eissee Hut")
  tab.type("What", "Map")
  tab.type("Euros", "9")
  tab.click("Add")
  expect tab.texts(css(".extras li small")) == ["Eissee Hut"]
  expect totals(tab)[..2] == ["€237.90", "€163.70"]
}

test "removing an extra leaves the others, and each is listed on its own day alone" {
  tab = open_trip(adas_trip())
  tab.click("Days")
  add_extra(tab, "Cheese", "1")
  add_extra(tab, "Map", "2")
  tab.click("Remove Cheese")
  add_extra(tab, "Tip", "4")
  tab.click("Remove Tip")
  expect tab.texts(css(".extras li .number")) == ["€2.00"]
  tab.click("Day 2 Eissee Hut")
  expect tab.count(css(".extras li")) == 0
  expect totals(tab)[..2] == ["€230.90", "€165.70"]
}

test "an extra on a day that's left out is kept, but not billed" {
  tab = open_trip(adas_trip())
  tab.click("Days")
  tab.click("Day 3 Obertann")
  tab.type("Where", "Moosalm")
  add_extra(tab, "Map", "9")
  tab.click("Family")
  tab.type("From", "Obertann")
  expect totals(tab)[0] == "€131.80"
  tab.type("From", "St. Orth")
  expect totals(tab)[0] == "€237.90"
}

test "an expense that's half typed survives a look at the prices" {
  tab = open_trip(adas_trip())
  tab.click("Days")
  tab.type("What", "Cheese")
  tab.click("Prices")
  tab.click("Days")
  expect tab.value("What") == "Cheese"
}

test "wherever you go in the page, each day's form is as you left it" {
  set_time_limit(120s)
  tab = open_trip(adas_trip())
  tab.click("Days")
  tab.type("What", "Cheese")
  tab.type("Where", "Zirbenalm")
  tab.type("Euros", "18.25")
  tab.click("On to day 2")
  expect (tab.value("What"), tab.value("Where"), tab.value("Euros")) == ("", "eissee", "")
  tab.type("What", "Map")
  for screen in ["Family", "Club", "Cash", "Bills", "Prices"] {
    tab.click(screen)
    tab.click("Days")
    expect tab.value("What") == "Map"
  }

  tab.click("Day 1 Gamsblick Hut")
  tab.click("Add")
  expect tab.texts(css(".extras li div, .extras li .number")) == ["Cheese Zirbenalm", "€18.25"]
  expect (tab.value("What"), tab.value("Euros")) == ("", "")
}

// The example family, who added a taxi in Mariabrunn and then chose to start there.
fn start_with_taxi() -> BrowserTab {
  tab = open_tab("/")
  tab.click("Days")
  tab.click("Day 6 Mariabrunn")
  add_extra(tab, "Taxi", "90")
  tab.click("Family")
  tab.type("From", "Mariabrunn")
  tab
}

test "an expense in the first village is paid after the withdrawal, and before the rest" {
  tab = start_with_taxi()
  expect totals(tab)[..2] == ["€467.80", "€374.50"]
  expect slips(tab) == ["Withdraw €490"]
  tab.click("Days")
  tab.click("Day 1 Dreiseen Hut")
  entries = tab.texts(css(".receipt .entry"))
  expect entries[..3]
    == ["Withdraw in Mariabrunn €490.00", "Mariabrunn Cash only €90.00", "Taxi €90.00"]
  expect entries[3].starts_with("Enzianalm Card")
  expect tab.texts(css(".total .amount, .left .amount")) == ["€396.30", "€155.50"]
}

test "day 1 alone lists the first village's expenses, which don't sway the club's verdicts" {
  tab = start_with_taxi()
  tab.click("Club")
  verdicts = tab.texts(css(".verdict"))
  tab.click("Days")
  tab.click("Day 2 Bad Auen")
  expect tab.texts(css(".extras option")) == ["Kreuzbahn", "Bad Auen"]
  expect tab.count(css(".extras li")) == 0
  tab.click("Day 1 Dreiseen Hut")
  expect tab.texts(css(".extras option")) == ["Mariabrunn", "Enzianalm", "Dreiseen Hut"]
  expect tab.texts(css(".menu h2")) == ["Enzianalm", "Dreiseen Hut"]
  tab.click("Remove Taxi")
  expect totals(tab)[..3] == ["€377.80", "€284.50", "€400"]
  expect not tab.has_text(css(".receipt section"), "Mariabrunn")
  tab.click("Club")
  expect verdicts.size == 4 and tab.texts(css(".verdict")) == verdicts
}

test "if the first village's machine is broken, the cash for an expense there comes from home" {
  tab = start_with_taxi()
  tab.click("Cash")
  tab.click("In Mariabrunn")
  expect tab.texts(css(".from-home strong")) == ["Bring €490 more from home."]
  expect tab.texts(css(".instruction, .slip dd"))[..2] == ["Machine out of order", "€374.50"]
  expect not tab.is_visible("At Mariabrunn")
}

test "an expense in a first village that takes cards needs cash only if its reader is down" {
  tab = open_tab("/")
  tab.click("Days")
  tab.type("Where", "St. Orth")
  add_extra(tab, "Map", "25")
  tab.click("Cash")
  expect totals(tab)[..2] == ["€2,309.90", "€1,552.40"]
  expect slips(tab) == ["Withdraw €460", "Withdraw €680", "Withdraw €530"]
  tab.click("At St. Orth")
  expect totals(tab)[..2] == ["€2,309.90", "€1,577.40"]
  expect slips(tab) == ["Withdraw €480", "Withdraw €690", "Withdraw €520"]
  tab.click("Family")
  tab.type("From", "Obertann")
  with_map = totals(tab)
  tab.click("Bills")
  expect not tab.has_text(css(".receipts"), "Map")
  tab.click("Family")
  tab.type("From", "St. Orth")
  tab.click("Days")
  tab.click("Remove Map")
  tab.click("Family")
  tab.type("From", "Obertann")
  expect totals(tab) == with_map
}

test "a half-filled form doesn't keep a first village that's no longer on its day" {
  tab = open_trip(adas_trip())
  tab.type("From", "Mariabrunn")
  tab.click("Days")
  tab.type("Where", "Mariabrunn")
  tab.click("Family")
  tab.type("From", "St. Orth")
  tab.click("Days")
  tab.click("Day 7 Dreiseen Hut")
  expect tab.value("Where") == "dreiseen"
  add_extra(tab, "Map", "9")
  expect tab.texts(css(".extras li small")) == ["Dreiseen Hut"]
}

test "the examples of an expense don't include a tip" {
  tab = open_trip(adas_trip())
  tab.click("Days")
  expect tab.texts(css(".extras hgroup p"))
    == ["A wheel of cheese or a map goes on that place's bill, and is paid in the same way."]
}

// The notes about expenses that weren't added, which have to be the same on Cash and on Bills.
fn reminders(tab: BrowserTab) -> List<Text> {
  on_cash = texts_on(tab, "Cash", ".not-added")
  expect texts_on(tab, "Bills", ".not-added") == on_cash
  on_cash
}

const one_not_added = "This expense hasn't been added and isn't counted:"
const several_not_added = "These expenses haven't been added and aren't counted:"

test "a guide that's typed but not added is pointed out, and counts only once it's added" {
  set_time_limit(120s)
  tab = open_tab("/")
  expect reminders(tab).is_empty()
  show_day(tab, 5)
  tab.type("What", "Guide")
  tab.type("Euros", "200")
  tab.click("On to day 6")
  expect reminders(tab) == ["{one_not_added} “Guide” on day 5."]
  expect totals(tab)[0] == "€2,284.90"
  expect slips(tab) == ["Withdraw €460", "Withdraw €680", "Withdraw €530"]
  for screen in ["Cash", "Bills"] {
    tab.click(screen)
    tab.set_printing(true)
    expect tab.has_text(css("body"), "Withdraw €680") and not tab.has_text(css("body"), "Guide")
    tab.set_printing(false)
  }

  show_day(tab, 5)
  tab.click("Add")
  expect reminders(tab).is_empty()
  expect totals(tab)[0] == "€2,484.90"
  expect slips(tab) == ["Withdraw €460", "Withdraw €880", "Withdraw €530"]
}

test "a title or an amount that's not added is pointed out by the number that its day now has" {
  set_time_limit(120s)
  tab = open_tab("/")
  show_day(tab, 2)
  tab.type("What", "Map")
  show_day(tab, 5)
  tab.type("Euros", "200")
  expect reminders(tab) == ["{several_not_added} “Map” on day 2 and one with no title on day 5."]
  show_day(tab, 1)
  tab.click("2 nights at Gamsblick Hut")
  expect reminders(tab) == ["{several_not_added} “Map” on day 3 and one with no title on day 6."]
  tab.click("Family")
  tab.type("To", "Obertann")
  expect reminders(tab) == ["{one_not_added} “Map” on day 3."]
  show_day(tab, 3)
  tab.type("What", "")
  expect reminders(tab).is_empty()
}

// What a walker would find by opening each day of the walk, and looking at its form.
fn left_in_forms(tab: BrowserTab) -> List<Text> {
  tab.click("Days")
  var found = List<Text>()
  for day in 1..=tab.count(css(".day-tabs strong")) {
    tab.click(css(".day-tabs strong", text: "Day {day}"))
    title = tab.value("What").replace("\u{200B}", "").trim()
    if title != "" {
      found.push("“{title}” on day {day}")
    } else if tab.value("Euros") != "" {
      found.push("one with no title on day {day}")
    }
  }

  found
}

fn listed_in(note: Str) -> List<Text> {
  list = (note.cut(':').1 else "").replace(", and ", ",").replace(" and ", ",").replace(".", "")
  list.split(',').list().map(it => it.trim())
}

test "on any route and stay, the note names just what's waiting in the days' forms" {
  set_time_limit(240s)
  var trip = longest_walk(adas_trip())
  tab = open_trip(trip)
  shift = each(0, 3)
  for day in 1..=trip.section.day_count() {
    entries = [(" Map {day} ", ""), ("", "0"), ("Guide", "200"), (" \u{200B}", ""), ("", "€9")]
    (title, amount) = entries[(day + shift) % entries.size]
    show_day(tab, day)
    tab.type("What", title)
    tab.type("Euros", amount)
  }

  for start in villages {
    for finish in villages.filter(it => it.km > start.km) {
      trip.section = Section { start, finish }
      for place in Place.all.filter(it => it.has_beds()) {
        trip.set_nights(place, (Int(place) + Int(start) + shift) % 4)
      }

      tab.store(:local, "trip", json.encode(trip))
      shown = reminders(tab)
      expect shown.size <= 1 and shown.flat_map(listed_in) == left_in_forms(tab)
    }
  }
}

test "what's typed on a rest day goes and comes back with that day" {
  set_time_limit(120s)
  tab = open_tab("/")
  show_day(tab, 2)
  tab.click("3 nights at Eissee Hut")
  show_day(tab, 4)
  tab.type("What", "Guide")
  tab.type("Euros", "120")
  expect reminders(tab) == ["{one_not_added} “Guide” on day 4."]
  show_day(tab, 2)
  tab.click("2 nights at Eissee Hut")
  expect reminders(tab).is_empty()
  show_day(tab, 4)
  expect (tab.value("What"), tab.value("Euros")) == ("", "")
  show_day(tab, 2)
  tab.click("3 nights at Eissee Hut")
  expect reminders(tab) == ["{one_not_added} “Guide” on day 4."]
  show_day(tab, 4)
  tab.click("Add")
  expect reminders(tab).is_empty() and totals(tab)[0] == "€2,995.30"
  expect slips(tab) == ["Withdraw €460", "Withdraw €680", "Withdraw €530"]
}
