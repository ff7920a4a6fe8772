import json
import test_tabs { BrowserTab, css, open_blank_tab }
import ../helpers { amount_help, open_trip }
import ../rules/test_trips { adas_trip }

with test_tabs

const reserve = "Emergency reserve (€)"

fn alerts(tab: BrowserTab) -> List<Text> { tab.texts(css("[role=alert]")).filter(it => it != "") }

test "each field on Cash says how to write an amount that it refuses, and keeps the old one" {
  set_time_limit(120s)
  tab = open_trip(adas_trip())
  tab.click("Cash")
  (label, kept) = each(
    ("Emergency reserve", "50"),
    ("Already in your pocket", "5"),
    ("Your cards' daily limit", "1,000"),
  )
  for text in ["250,00", "€200", "", "-1", "100000.01", "1.005"] {
    for key in ["tab", "enter"] {
      tab.type("{label} (€)", text)
      expect alerts(tab).is_empty()
      tab.press(key)
      expect alerts(tab) == ["{label} stays at €{kept}. {amount_help}"]
      expect tab.value("{label} (€)") == "{kept.replace(",", "")}.00" and tab.is_disabled("Undo")
    }
  }
}

test "every figure in that advice is accepted, in any language" {
  set_time_limit(120s)
  tab = open_blank_tab()
  tab.set_language(each("en", "de", "fr"))
  tab.visit("/")
  tab.click("Cash")
  for (text, shown) in [("0", "0"), ("100000", "100,000"), ("250", "250"), ("250.50", "250.50")] {
    tab.type(reserve, text)
    tab.press("enter")
    expect tab.is_visible("counting the €{shown} reserve") and alerts(tab).is_empty()
  }
}

test "a German browser's decimal comma is accepted" {
  tab = open_blank_tab()
  tab.set_language("de")
  tab.visit("/")
  tab.click("Cash")
  tab.type(reserve, "250,50")
  tab.press("tab")
  expect tab.is_visible("counting the €250.50 reserve")
}

test "a refusal isn't lost if the click that brought it leaves the screen" {
  tab = open_trip(adas_trip())
  tab.click("Cash")
  tab.type(reserve, "250,00")
  tab.click("Bills")
  expect tab.is_visible("Print the plan")
  expect tab.has_text(css("body"), "Emergency reserve stays at €50. {amount_help}")
}

test "a field shows the plan's amount after an Undo, another tab's change or a stale entry" {
  tab = open_trip(adas_trip())
  tab.click("Cash")
  tab.type(reserve, "70")
  tab.press("enter")
  tab.click("Undo")
  expect tab.value(reserve) == "50.00"

  var newer = adas_trip()
  newer.wallet.reserve = 80_00
  tab.store(:local, "trip", json.encode(newer))
  expect tab.value(reserve) == "80.00"

  newer.add_walker(2, "Ben", 30, [])
  tab.store(:local, "trip", json.encode(newer), is_heard: false)
  tab.type(reserve, "90")
  tab.press("enter")
  expect tab.value(reserve) == "80.00" and tab.is_visible("counting the €80 reserve")
}

test "another tab's change to something else leaves a half-typed amount alone" {
  tab = open_trip(adas_trip())
  tab.click("Cash")
  tab.type(reserve, "90")
  var newer = adas_trip()
  newer.wallet.limit = 300_00
  tab.store(:local, "trip", json.encode(newer))
  tab.press("enter")
  expect tab.is_visible("counting the €90 reserve")
}

test "an expense's form says how to write an amount that it refuses, and then takes one" {
  set_time_limit(120s)
  tab = open_trip(adas_trip())
  tab.click("Days")
  tab.type("What", "Cheese")
  tab.click("Add")
  expect alerts(tab) == ["That amount can't be added. {amount_help}"]
  for text in ["250,00", "€200", "-1", "100000.01"] {
    tab.type("Euros", text)
    expect alerts(tab).is_empty()
    tab.click("Add")
    expect alerts(tab) == ["That amount can't be added. {amount_help}"]
    expect tab.value("Euros") == text and tab.is_focused("Euros")
  }

  tab.type("Euros", "250.50")
  tab.press("enter")
  expect tab.texts(css(".extras li .number")) == ["€250.50"] and alerts(tab).is_empty()
}
