fn adult_order(place: Place, wanted: [Item], is_member: Bool = false) -> Order {
  Order { place, wanted, rate: Rate { band: :adult, is_member } }
}

const three_courses: List<Item> = [:soup, :spaetzle, :strudel, :breakfast]

test "half board loses in the valley, and wins high up" {
  low = adult_order(:obertann, three_courses)
  expect (low.cost(:separate), low.cost(:half_board), low.best_deal()) == (4100, 4400, :separate)
  high = adult_order(:dreiseen, three_courses)
  expect (high.cost(:separate), high.best_deal()) == (4510, :half_board)
}

test "a packed lunch is extra with half board, and part of full board" {
  order = adult_order(:dreiseen, three_courses + [:packed_lunch])
  expect order.billed(:half_board) == [:packed_lunch, :half_board]
  expect Deal.all.map(deal => order.cost(deal)) == [5500, 5390, 5200]
  expect order.best_deal() == :full_board
}

test "a package that the hut doesn't offer isn't chosen" {
  expect adult_order(:eissee, three_courses + [:packed_lunch]).best_deal() == :half_board
}

test "a member's stew can tip the comparison" {
  wanted: List<Item> = [:soup, :stew, :strudel, :breakfast]
  expect adult_order(:steinkar, wanted).best_deal() == :half_board
  expect adult_order(:steinkar, wanted, is_member: true).best_deal() == :separate
}

test "comparing just the meals gives the same answer as comparing everything" (order: Order) {
  expect order.meals().best_deal() == order.best_deal()
}

test "a package covers dinner and breakfast, and full board the packed lunch too" {
  covered = Deal.all.map(deal => Item.all.filter(item => covers(deal, item.slot)))
  expect covered[0].is_empty()
  expect covered[1] == [:soup, :stew, :spaetzle, :goulash, :strudel, :breakfast]
  expect covered[2] == covered[1] + [:packed_lunch]
}
