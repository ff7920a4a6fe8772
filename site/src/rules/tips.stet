// The tip on food and drink.
import json { Json }
import ./money { Cents }
import ./prices { Item }

pub table Tip | label: Str | percent: Int {
  nothing     | "None"     | 0
  five        | "5%"       | 5
  ten         | "10%"      | 10
  fifteen     | "15%"      | 15
}

pub Tip is Json

// The amount is that share of the food, rounded up to ten cents.
pub spec fn is_tip_on(food: Int, tip: Tip, amount: Int) -> Bool {
  amount % 10 == 0 and (amount - 10) * 100 < food * tip.percent <= amount * 100
}

// What one walker tips on one bill, where they're charged this much for food and drink.
pub fn Tip.on(self, food: Cents) -> Cents {
  claim is_tip_on(food, self, result)

  (food * @percent + 999) / 1000 * 10
}

// It's written apart from is_tipped, which it checks.
pub spec fn is_food_or_drink(item: Item) -> Bool {
  item is not :bunk | :room | :shower | :visitor_tax | :cable_car
}

pub fn is_tipped(item: Item) -> Bool {
  claim result == is_food_or_drink(item)

  item.slot is :lunch | :soup | :main | :dessert | :drink | :breakfast | :picnic | :board
}
