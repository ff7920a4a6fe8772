test "each choice is the share that its label says" {
  expect Tip.all.map(tip => "{tip.label} {tip.on(100_00)}")
    == ["None 0", "5% 500", "10% 1000", "15% 1500"]
}

test "a tip is rounded up to ten cents, unless it's there already" {
  expect [47_20, 44_00, 54_40, 28_20].map(food => Tip.five.on(food)) == [2_40, 2_20, 2_80, 1_50]
  expect [0, 1, 2_00, 2_01].map(food => Tip.five.on(food)) == [0, 10, 10, 20]
}

test "dishes, breakfasts, packed lunches, drinks and packages are tipped, and nothing else is" {
  expect Item.all.filter(is_tipped) == [
    :cheese_board, :pancakes, :half_board, :full_board, :soup, :stew, :spaetzle, :goulash,
    :strudel, :breakfast, :packed_lunch, :drink,
  ]
}
