import test_tabs { BrowserTab, css, open_tab }
import ../helpers {
  add_extra, choose_tip, hire_a_guide, show_day, slips, texts_on, totals, withdrawals,
}

with test_tabs

fn open_tipping(tip: Str) -> BrowserTab {
  tab = open_tab("/")
  choose_tip(tab, tip)
  tab
}

fn chosen(tab: BrowserTab) -> List<Text> { texts_on(tab, "Cash", ".tipping [aria-pressed=true]") }

// The open day's bills, each with its heading and its tip alone.
fn bills_and_tips(tab: BrowserTab) -> List<Text> {
  lines = tab.texts(css(".receipt section .entry"))
  lines.filter(it => it.starts_with("Tip") or it.contains("Card €") or it.contains("Cash only €"))
}

fn tip_lines(tab: BrowserTab) -> List<Text> {
  texts_on(tab, "Bills", ".receipt section p").filter(line => line.starts_with("Tip"))
}

test "the example tips nothing until it's asked to" {
  tab = open_tab("/")
  expect chosen(tab) == ["None"]
    and tab.name_of(css(".tipping .segmented")) == "Tip on food and drink"
  expect tab.texts(css(".tipping button")) == ["None", "5%", "10%", "15%"]
  expect totals(tab)[0] == "€2,284.90"
  expect slips(tab) == ["Withdraw €460", "Withdraw €680", "Withdraw €530"]
}

test "10% is on each bill with food, in the withdrawals, and in each walker's total" {
  tab = open_tipping("10%")
  expect totals(tab)[..2] == ["€2,415.40", "€1,647.10"]
  expect slips(tab) == ["Withdraw €480", "Withdraw €720", "Withdraw €560"]
  show_day(tab, 1)
  expect bills_and_tips(tab) == [
    "Sonnbahn Card €78.00",
    "Zirbenalm Cash only €24.00", "Tip 10% €2.20",
    "Gamsblick Hut Cash only €293.00", "Tip 10% €16.60",
  ]
  expect tab.texts(css(".receipt footer .amount")) == ["€395.00", "€317.00", "€78.00", "€203.00"]
  expect texts_on(tab, "Family", ".walkers .number") == ["€660.80", "€706.60", "€641.10", "€406.90"]
}

fn prices_shown(tab: BrowserTab) -> List<List<Text>> {
  show_day(tab, 1)
  [
    tab.texts(css(".packages td")),
    tab.texts(css(".pick")),
    texts_on(tab, "Prices", ".price-list td"),
  ]
}

test "the comparison of packages, the picks and the price list stay without tips" {
  tab = open_tab("/")
  before = prices_shown(tab)
  choose_tip(tab, "10%")
  expect prices_shown(tab) == before and before.all(prices => prices.any(it => it.contains("€")))
}

test "at 5%, each walker's tip is rounded up before they're added" {
  tab = open_tipping("5%")
  expect totals(tab)[0] == "€2,350.90"
  expect slips(tab) == ["Withdraw €470", "Withdraw €700", "Withdraw €550"]
  show_day(tab, 2)
  expect bills_and_tips(tab)[2..] == ["Eissee Hut Card €304.10", "Tip 5% €8.90"]
}

test "a tip is paid by card with its bill, and in cash once the reader is down" {
  tab = open_tipping("10%")
  show_day(tab, 2)
  expect bills_and_tips(tab)[2..] == ["Eissee Hut Card €312.80", "Tip 10% €17.60"]
  tab.click("Cash")
  tab.click("At Eissee Hut")
  expect totals(tab)[..2] == ["€2,415.40", "€1,959.90"]
  expect slips(tab) == ["Withdraw €790", "Withdraw €730", "Withdraw €550"]
}

test "drinks are tipped, and rooms and showers aren't" {
  tab = open_tipping("10%")
  show_day(tab, 1)
  for item in ["Bed in a room", "Drink"] { tab.click("All: {item} at Gamsblick Hut") }
  expect bills_and_tips(tab)[3..] == ["Gamsblick Hut Cash only €359.40", "Tip 10% €18.40"]
  for name in ["Anna", "Mia"] { tab.click("Hot shower for {name} at Gamsblick Hut") }
  expect bills_and_tips(tab)[3..] == ["Gamsblick Hut Cash only €351.00", "Tip 10% €18.40"]
}

test "each night has its own tip, which comes between the listed items and our own expenses" {
  tab = open_tipping("10%")
  hire_a_guide(tab)
  expect bills_and_tips(tab) == ["Steinkar Hut Cash only €397.30", "Tip 10% €17.90"]
  lines = tab.texts(css(".receipt section p"))
  expect lines[lines.size - 3..] == ["Visitor's tax Felix €0.00", "Tip 10% €17.90", "Guide €80.00"]
  show_day(tab, 5)
  expect bills_and_tips(tab) == ["Steinkar Hut Cash only €317.30", "Tip 10% €17.90"]
  expect totals(tab)[0] == "€2,812.70"
  expect withdrawals(tab)[1..3] == ["3 Obertann +€1,000", "4 Obertann +€120"]
}

test "at 15% and €400 a day, €90 comes from home" {
  tab = open_tab("/")
  tab.click("Cash")

  // The press comes straight after the typing, and both count.
  tab.type("Your cards' daily limit (€)", "400")
  tab.click("15%")
  expect totals(tab)[0] == "€2,480.00"
  expect tab.texts(css(".from-home strong")) == ["Bring €90 more from home."]
  expect withdrawals(tab) == [
    "1 St. Orth +€400",
    "3 Obertann +€400", "4 Obertann +€350",
    "6 Mariabrunn +€400", "7 Mariabrunn +€170",
  ]
}

test "a last inn with no night has no tip" {
  tab = open_tipping("10%")
  tab.click("Family")
  tab.type("To", "Mariabrunn")
  show_day(tab, 6)
  tab.click("No night at Mariabrunn")
  add_extra(tab, "Taxi", "90")
  expect tab.texts(css(".receipt section:last-of-type .entry"))
    == ["Mariabrunn Cash only €90.00", "Taxi €90.00"]
  expect totals(tab)[0] == "€1,852.80"
}

test "Undo and a reload keep the tip, and None brings back every amount" {
  tab = open_tab("/")
  example = (totals(tab), texts_on(tab, "Bills", ".printout"))
  for tip in ["10%", "15%", "15%"] { choose_tip(tab, tip) }
  tab.click("Undo")
  expect chosen(tab) == ["10%"] and totals(tab)[0] == "€2,415.40"
  tab.reload()
  expect chosen(tab) == ["10%"] and totals(tab)[0] == "€2,415.40"
  choose_tip(tab, "None")
  expect (totals(tab), texts_on(tab, "Bills", ".printout")) == example and tip_lines(tab).is_empty()
}

test "the thirteen tips are printed" {
  tab = open_tipping("10%")
  tab.click("Bills")
  tab.set_printing(true)
  expect tab.texts(css(".receipt section p")).count(line => line.starts_with("Tip 10% €")) == 13
}
