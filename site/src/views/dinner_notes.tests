import test_tabs { BrowserTab, css, open_tab }
import ../helpers { totals }

with test_tabs

fn notes(tab: BrowserTab) -> List<Text> { tab.texts(css(".dinner-note")) }

// Adlerhorst has no stew, so it keeps the empty plate that the first press gave it.
fn lose_annas_dinner(tab: BrowserTab) {
  tab.click("Days")
  for _ in 0..2 {
    tab.click("Climber's stew for Anna at Gamsblick Hut")
    tab.click("Use these picks every night")
  }
}

const annas_note =
  "No main dish is picked for Anna at Adlerhorst. The plan has no money for what isn't picked."

test "a main dish that's lost by repeating a night is pointed out on Days and on Cash" {
  tab = open_tab("/")
  tab.click("Cash")
  expect notes(tab).is_empty()
  lose_annas_dinner(tab)
  expect notes(tab).is_empty()
  tab.click("Day 4 Adlerhorst")
  expect tab.texts(css("[aria-label=Adlerhorst] .dinner-note")) == [annas_note]
  tab.click("Cash")
  expect notes(tab) == [annas_note] and totals(tab)[0] == "€2,268.40"
  expect tab.texts(css(".instruction")) == ["Withdraw €460", "Withdraw €670", "Withdraw €520"]
}
