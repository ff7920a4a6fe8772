// What the page tests share.
import json
import test_tabs { BrowserTab, css, open_tab }
import ./rules/test_trips { adas_trip }
import ./rules/trip { Trip }

pub fn open_trip(trip: Trip) -> BrowserTab {
  tab = open_tab("/")
  tab.store(:local, "trip", json.encode(trip))
  tab.reload()
  tab
}

// The cost, the part that's paid in cash, the withdrawals and the most that's carried.
pub fn totals(tab: BrowserTab) -> List<Text> { tab.texts(css(".totals .figure")) }

pub fn show_day(tab: BrowserTab, number: Int) {
  tab.click("Days")
  tab.click(css(".day-tabs strong", text: "Day {number}"))
}

pub fn add_extra(tab: BrowserTab, title: Str, amount: Str) {
  tab.type("What", title)
  tab.type("Euros", amount)
  tab.click("Add")
}

pub fn texts_on(tab: BrowserTab, screen: Str, selector: Str) -> List<Text> {
  tab.click(screen)
  tab.texts(css(selector))
}

// Each as "day place amount", from the table on Cash.
pub fn withdrawals(tab: BrowserTab) -> List<Text> {
  rows = texts_on(tab, "Cash", ".ledger td").chunks(5).filter(row => not row[2].is_empty())
  rows.map(row => row[..3].join(" ").replace(".00", ""))
}

// What each village's slip on Cash says to do.
pub fn slips(tab: BrowserTab) -> List<Text> { texts_on(tab, "Cash", ".instruction") }

pub fn walker_names(tab: BrowserTab) -> List<Text> { tab.texts(css(".walkers strong")) }

pub fn is_picked(tab: BrowserTab, label: Str) -> Bool {
  tab.attribute(label, "aria-pressed") == "true"
}

pub fn choose_tip(tab: BrowserTab, tip: Str) {
  tab.click("Cash")
  tab.click(tip)
}

// On the whole trail, this makes day 6 a rest day.
pub fn rest_at_steinkar(tab: BrowserTab) {
  show_day(tab, 5)
  tab.click("2 nights at Steinkar Hut")
}

// Adds that rest day with a guide for €80, and leaves it open.
pub fn hire_a_guide(tab: BrowserTab) {
  rest_at_steinkar(tab)
  show_day(tab, 6)
  add_extra(tab, "Guide", "80")
}

// What the page says about an amount that it refuses.
pub const amount_help = "Write an amount from 0 to 100000 with no € sign, like 250 or 250.50."

pub fn open_adas_cash() -> BrowserTab {
  tab = open_trip(adas_trip())
  tab.click("Cash")
  tab
}

// Types into a field on Cash, and leaves it.
pub fn enter_amount(tab: BrowserTab, label: Str, text: Str) {
  tab.type("{label} (€)", text)
  tab.press("tab")
}

pub fn start_over(tab: BrowserTab) {
  tab.click("Start over")
  tab.click("Empty the plan")
}
