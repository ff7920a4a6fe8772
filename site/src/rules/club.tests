import ./picks { Picks }
import ./prices { Age, Item }
import ./section { arrival, whole_trail }

fn walker_with(age: Age, items: [Item]) -> Walker {
  Walker { id: 1, name: "Ada", age, picks: Picks.everywhere(items) }
}

test "four bunks don't repay an adult's fee, but with the stew they do" {
  // The bunks save 14.70, 16.10, 17.50 and 15.40, and the stews 3.20, 3.50, 3.80 and 3.30.
  bunks = advise(walker_with(40, []), whole_trail.halts_with_picks(), :nothing)
  expect (bunks.savings, bunks.fee, bunks.is_recommended) == (6370, 7500, false)
  stews = advise(walker_with(40, [:stew]), whole_trail.halts_with_picks(), :nothing)
  expect (stews.savings, stews.is_recommended) == (7750, true)
}

test "breaking even isn't enough" {
  // A member's Sonnbahn ticket saves a child 2.40, so ten rides save just the fee.
  child = walker_with(10, [:cable_car])
  even = advise(child, List.filled(10, arrival(:sonnbahn)), :nothing)
  expect (even.savings, even.fee, even.is_recommended) == (2400, 2400, false)
  expect advise(child, List.filled(11, arrival(:sonnbahn)), :nothing).is_recommended
}

test "a discount counts only as far as it beats the guest's package" {
  // A guest takes half board for 44.00. A member's dishes cost 43.70, with 3.80 off the stew.
  diner = walker_with(40, [:soup, :stew, :strudel, :breakfast])
  expect saving_at(diner, arrival(:steinkar), :nothing) == 1750 + 30
}

test "the savings count the smaller tip on a member's stew, and none on a bunk" {
  // The stew is 15.00 for a guest and 11.20 for a member, who tips 1.20 in place of 1.50.
  expect saving_at(walker_with(40, [:stew]), arrival(:steinkar), :ten) == 1750 + 380 + 30
}

test "with nowhere to go, nobody should join" (age: Age, tip: Tip) {
  expect not advise(walker_with(age, []), [], tip).is_recommended
}

test "a member never pays more than a guest" (age: Age, items: List<Item>, halt: Halt, tip: Tip) {
  expect saving_at(walker_with(age, items), halt, tip) >= 0
}
