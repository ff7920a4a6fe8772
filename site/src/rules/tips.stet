// The tip on food and drink.
import json { Json }
import ./money { Cents }
import ./prices { Item }

pub table Tip | label: Str | percent: Int {
  nothing     | "None"     | 0
  five        | "5%"       | 5
  ten         | "10%"      | 10
  fifteen     | "15%"      | 15
}

pub Tip is Json

// What one walker tips on one bill, where they're charged this much for food and drink.
pub fn Tip.on(self, food: Cents) -> Cents {
  // It's that share of the food, rounded up to ten cents.
  claim result % 10 == 0 and (result - 10) * 100 < food * @percent <= result * 100

  (food * @percent + 999) / 1000 * 10
}

// It's written apart from is_tipped, which it checks.
pub spec fn is_food_or_drink(item: Item) -> Bool {
  item is not :bunk | :room | :shower | :visitor_tax | :cable_car
}

pub fn is_tipped(item: Item) -> Bool {
  claim result == is_food_or_drink(item)

  item.slot is :lunch | :soup | :main | :dessert | :drink | :breakfast | :picnic | :board
}
