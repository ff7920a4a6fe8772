import test_tabs { css, open_tab }

test "the price list has each age's rate, and a member's only where there is one" with test_tabs {
  tab = open_tab("/")
  tab.click("Prices")
  expect tab.is_visible(
    "A year in the club: small child €12, child €24, youth €52, adult €75, senior €58."
  )
  tab.type("Place", "Sonnbahn")
  expect tab.texts(css(".price-list td")) == [
    "Cable car",
    "free",
    "€12.00 members €9.60",
    "€18.00 members €14.40",
    "€24.00 members €19.20",
    "€19.20 members €15.40",
  ]
  tab.type("Place", "Tannbahn")
  expect tab.texts(css(".price-list td"))
    == ["Cable car", "free", "€8.00", "€12.00", "€16.00", "€12.80"]
}

test "each column says which ages it's for" with test_tabs {
  tab = open_tab("/")
  tab.click("Prices")
  expect tab.texts(css(".price-list th"))
    == ["Item", "Small child 0–5", "Child 6–14", "Youth 15–25", "Adult 26–64", "Senior 65+"]
}
