// Compares the meal packages with paying for each dish.
import ./money { Cents }
import ./prices { Item, Rate, Slot, price, sells }
import ./tips { Tip, is_tipped }
import ./trail { Place }

pub table Deal | title: Str        | package: Item? {
  separate     | "Separate dishes" | none
  half_board   | "Half board"      | :half_board
  full_board   | "Full board"      | :full_board
}

pub table covers(deal: Deal, slot: Slot) -> Bool {
  :half_board or :full_board | :soup or :main or :dessert or :breakfast => true
  :full_board                | :picnic                                  => true
  _                          | _                                        => false
}

pub fn Deal.is_offered(self, place: Place) -> Bool {
  // The claims about the cheapest deal go by this, so it mustn't leave out a package that's sold.
  claim result == match self {
    :separate => true
    :half_board => sells(place, :half_board)
    :full_board => sells(place, :full_board)
  }

  package = @package else return true
  sells(place, package)
}

// What one walker wants at one place, and the rate that they pay.
pub data Order { place: Place, wanted: List<Item>, rate: Rate }

// What goes on the bill under a deal: its package, and whatever that leaves out.
pub fn Order.billed(self, deal: Deal) -> List<Item> {
  // Everything that's wanted is paid for, by itself or in the package but never both.
  claim every item in @wanted {
    item == deal.package or result.has(item) != covers(deal, item.slot)
  }

  claim every item in result { @wanted.has(item) or item == deal.package }
  claim if deal.package is some(package) { result.has(package) }

  var items = @wanted.filter(item => not covers(deal, item.slot))
  if deal.package is some(package) { items.push(package) }
  items
}

pub fn Order.cost(self, deal: Deal) -> Int { @billed(deal).sum(item => price(@place, item, @rate)) }

// What comes on top of that cost, for the part that's food and drink.
pub fn Order.tip(self, deal: Deal, tip: Tip) -> Cents {
  tip.on(@billed(deal).sum(item => tipped_price(@place, item, @rate)))
}

pub fn tipped_price(place: Place, item: Item, rate: Rate) -> Cents {
  if is_tipped(item) { price(place, item, rate) } else { 0 }
}

pub fn Order.best_deal(self) -> Deal {
  claim result.is_offered(@place)
  claim every deal: Deal {
    if deal.is_offered(@place) { @cost(result) <= @cost(deal) }
  }

  // A package has to save something to be chosen.
  claim result == :separate or @cost(result) < @cost(:separate)

  @cheaper(@cheaper(:separate, :half_board), :full_board)
}

fn Order.cheaper(self, best: Deal, other: Deal) -> Deal {
  if other.is_offered(@place) and @cost(other) < @cost(best) { other } else { best }
}

// The part of the order that a package could cover, which is what a comparison shows.
pub fn Order.meals(self) -> Order {
  Order { ..self, wanted: @wanted.filter(item => covers(:full_board, item.slot)) }
}
