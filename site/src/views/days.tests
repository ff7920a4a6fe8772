import test_tabs { css }
import ../helpers { open_trip }
import ../rules/test_trips { adas_trip, longest_walk }

with test_tabs

test "shortening the walk moves to its last day" {
  tab = open_trip(adas_trip())
  tab.click("Days")
  tab.click("Day 8 Bad Auen")
  tab.click("Family")
  tab.type("To", "Obertann")
  tab.type("First day (optional)", "2027-07-30")
  tab.click("Days")
  tab.click("Family")
  expect tab.value("First day (optional)") == "2027-07-30"
  tab.click("Days")
  expect tab.texts(css(".menu h2")) == ["Moosalm", "Obertann"]
  expect tab.texts(css(".day-tabs strong")) == ["Day 1 · Jul 30", "Day 2 · Jul 31", "Day 3 · Aug 1"]
}

test "the morning's machine brings no menu or expenses of its village into the day" {
  tab = open_trip(adas_trip())
  tab.click("Days")
  tab.click("Day 4 Adlerhorst")
  expect tab.texts(css(".menu h2")) == ["Tannbahn", "Hochalm", "Adlerhorst"]
  expect tab.texts(css(".extras option")) == ["Tannbahn", "Hochalm", "Adlerhorst"]
}

test "a wide window shows every day of the longest walk" {
  tab = open_trip(longest_walk(adas_trip()))
  tab.resize(1280, 900)
  tab.click("Days")
  expect tab.count(css(".day-tabs [role=tab]")) == 22
  expect not tab.overflows_horizontally(css(".day-tabs"))
}
