import test_tabs { css }
import ../helpers { open_trip, totals }
import ../rules/test_trips { adas_trip }
import ../rules/trip { Trip, Wallet }

with test_tabs

test "the totals are those worked out by hand" {
  tab = open_trip(adas_trip())
  expect totals(tab) == ["€228.90", "€163.70", "€210", "€123.10"]
  expect tab.is_visible("and €65.20 by card") and tab.is_visible("1 walker, 8 days")
  expect tab.is_visible("€228.90 in all, €163.70 in cash")
}

test "an empty trip with no reserve shows zeros" {
  tab = open_trip(Trip { wallet: Wallet { reserve: 0 } })
  expect totals(tab) == ["€0.00", "€0.00", "€0", "€0.00"]
  expect tab.count(css("polygon.cash")) == 1
}
