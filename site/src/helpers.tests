// What the page tests share.
import json
import test_tabs { BrowserTab, css, open_tab }
import ./rules/picks { Picks }
import ./rules/trip { Trip, Wallet }
import ./rules/walker { Walker }

// Ada, who's 30, has a bunk each night and nothing else, so her figures can be checked by hand.
// With the tax, her nights cost 31.90, 34.70 by card, 30.50 by card, 33.30, 37.50, 27.70 and 33.30.
pub fn adas_trip() -> Trip {
  Trip {
    walkers: [Walker { id: 1, name: "Ada", age: 30, picks: Picks() }],
    wallet: Wallet { in_pocket: 5_00, reserve: 50_00 },
  }
}

pub fn open_trip(trip: Trip) -> BrowserTab {
  tab = open_tab("/")
  tab.store(:local, "trip", json.encode(trip))
  tab.reload()
  tab
}

// The cost, the part that's paid in cash, the withdrawals and the most that's carried.
pub fn totals(tab: BrowserTab) -> List<Text> { tab.texts(css(".totals .figure")) }

pub fn show_day(tab: BrowserTab, number: Int) {
  tab.click("Days")
  tab.click(css(".day-tabs strong", text: "Day {number}"))
}

pub fn add_extra(tab: BrowserTab, title: Str, amount: Str) {
  tab.type("What", title)
  tab.type("Euros", amount)
  tab.click("Add")
}

pub fn texts_on(tab: BrowserTab, screen: Str, selector: Str) -> List<Text> {
  tab.click(screen)
  tab.texts(css(selector))
}

// Each as "day place amount", from the table on Cash.
pub fn withdrawals(tab: BrowserTab) -> List<Text> {
  rows = texts_on(tab, "Cash", ".ledger td").chunks(5).filter(row => not row[2].is_empty())
  rows.map(row => row[..3].join(" ").replace(".00", ""))
}

// The amount on each village's slip.
pub fn slips(tab: BrowserTab) -> List<Text> {
  texts_on(tab, "Cash", ".instruction").map(text => text.replace("Withdraw ", ""))
}
