// What the family pays at one place, on one day.
import ./money { Cents }
import ./prices { price }
import ./section { Halt }
import ./tips { Tip, is_food_or_drink, is_tip_on }
import ./trail { Place }
import ./trip { Extra, Trip }
import ./walker {
  Charge, Share, Walker, food_in, has_one_bed, has_one_tax, is_cheapest_bill, is_fair,
}

pub data Bill { halt: Halt, is_cash_only: Bool, shares: List<Share> = [], extras: List<Extra> = [] }

pub spec fn charged_at(walkers: [Walker], halt: Halt, tip: Tip) -> Int {
  walkers.sum(walker => walker.cost_at(halt, walker.is_member(), tip))
}

pub spec fn extras_at(extras: [Extra], halt: Halt) -> Int {
  extras.sum(extra => if extra.halt() == halt { extra.amount } else { 0 })
}

// What the picks and the family's own expenses at a halt would cost, whether or not the walk
// includes it. bill_paid_at decides how much of that is paid.
pub fn quote_at(trip: Trip, halt: Halt) -> Bill {
  claim result.halt == halt and result.shares.size == trip.walkers.size

  // Each person is charged by their own age and membership, whoever they're walking with.
  claim every i, walker in trip.walkers {
    result.shares[i].name == walker.name
      and every charge in result.shares[i].charges { is_fair(charge, walker, halt.place) }
  }

  claim every i, walker in trip.walkers { is_cheapest_bill(result.shares[i].charges, walker, halt) }

  claim every share in result.shares { has_one_bed(share.charges, halt.place) }
  claim every share in result.shares { has_one_tax(share.charges, halt.place) }
  claim every share in result.shares { is_tip_on(food_in(share.charges), trip.tip, share.tip) }
  claim result.extras == trip.extras.filter(extra => extra.halt() == halt)
  claim sum_of(result) == charged_at(trip.walkers, halt, trip.tip) + extras_at(trip.extras, halt)

  Bill {
    halt,
    is_cash_only: trip.is_cash_only(halt.place),
    shares: trip.walkers.map(walker => walker.share(halt, trip.tip)),
    extras: trip.extras.filter(extra => extra.halt() == halt),
  }
}

// Tipping changes nothing else on a bill, and only those who eat or drink there pay for it.
pub proof fn only_diners_pay_more(trip: Trip, halt: Halt, who: Int) {
  require 0 <= who < trip.walkers.size

  spec share = quote_at(trip, halt).shares[who]
  spec untipped = quote_at(Trip { ..trip, tip: :nothing }, halt).shares[who]
  claim identical(untipped, Share { ..share, tip: 0 })
  claim (share.tip > 0)
    == (trip.tip != :nothing and any charge in share.charges { is_food_or_drink(charge.item) })

  prove share == trip.walkers[who].share(halt, trip.tip)
  food_is_never_free(share.charges, trip.walkers[who], halt.place)
}

proof fn food_is_never_free(charges: [Charge], walker: Walker, place: Place) {
  require every charge in charges { charge.amount == price(place, charge.item, walker.rate()) }
  claim food_in(charges) >= 0
  claim (food_in(charges) > 0) == any charge in charges { is_food_or_drink(charge.item) }

  if charges.size > 0 { food_is_never_free(charges[1..], walker, place) }
}

// The bill that the family pays on this walk. Nobody sleeps or eats in the first village, or at a
// last inn with no night, so only their own expenses are paid there. Nothing is paid on the morning
// after a stay.
pub fn bill_paid_at(trip: Trip, halt: Halt) -> Bill {
  claim result.halt == halt
  claim if trip.section.counts_picks_at(halt) {
    result == quote_at(trip, halt)
  } else {
    result.shares.is_empty()
  }

  claim result.extras
    == trip.extras.filter(extra => extra.halt() == halt and trip.section.counts_extras_at(halt))

  if trip.section.counts_picks_at(halt) { return quote_at(trip, halt) }
  Bill {
    halt,
    is_cash_only: trip.is_cash_only(halt.place),
    extras: trip.extras.filter(
      extra => extra.halt() == halt and trip.section.counts_extras_at(halt)
    ),
  }
}

// All that's on a bill. Proofs add up this version, which can't overflow.
pub spec fn sum_of(bill: Bill) -> Int {
  bill.shares.sum(share => share.charges.sum(charge => charge.amount) + share.tip)
    + bill.extras.sum(extra => extra.amount)
}

pub fn Bill.total(self) -> Cents {
  claim result == sum_of(self)

  @shares.sum(share => share.total()) + @extras.sum(extra => extra.amount)
}

// The walkers' tips are printed together, on a line of their own.
pub fn Bill.tips(self) -> Cents { @shares.sum(share => share.tip) }

pub fn Bill.cash_due(self) -> Cents {
  if @is_cash_only { @total() } else { 0 }
}

// One line of a printed bill, for everyone who has the same item at the same price.
pub data Line { charge: Charge, names: List<Text> }

pub fn Line.total(self) -> Cents {
  claim result == @names.sum(_ => @charge.amount)

  @charge.amount * @names.size
}

pub fn Bill.lines(self) -> List<Line> {
  // Each charge is printed with its own walker's name, and no name is on a charge it doesn't have.
  claim every share in @shares {
    every charge in share.charges {
      any line in result { line.charge == charge and line.names.has(share.name) }
    }
  }

  claim every line in result {
    every name in line.names { is_charged(@shares, name, line.charge) }
  }

  claim result.sum(line => line.charge.amount * line.names.size)
      + @tips()
      + @extras.sum(extra => extra.amount)
    == sum_of(self)

  lines = names_by_charge(@shares).map((charge, names) => Line { charge, names })
  lines.sorted_by(line => (Int(line.charge.item), -line.charge.amount))
}

spec fn is_charged(shares: [Share], name: Text, charge: Charge) -> Bool {
  any share in shares { share.name == name and share.charges.has(charge) }
}

// The map holds just these whole shares, and the charges so far of the walker whose turn it is.
spec fn lists(
  names_for: Map<Charge, List<Text>>,
  shares: [Share],
  walker: Text,
  so_far: [Charge],
) -> Bool {
  listed = names_for.entry_list().sum(entry => entry.key.amount * entry.value.size)
  charged = shares.sum(share => share.charges.sum(charge => charge.amount))
  listed == charged + so_far.sum(charge => charge.amount) and every name: Text {
    every charge: Charge {
      is_listed = names_for.get(charge) is some(names) and names.has(name)
      is_listed == (is_charged(shares, name, charge) or (name == walker and so_far.has(charge)))
    }
  }
}

fn names_by_charge(shares: [Share]) -> Map<Charge, List<Text>> {
  claim lists(result, shares, "", [])

  var names_for = Map<Charge, List<Text>>()
  for at, share in shares {
    invariant lists(names_for, shares[..at], "", [])

    for done, charge in share.charges {
      invariant lists(names_for, shares[..at], share.name, share.charges[..done])

      names_for.get_or_insert(charge, []).push(share.name)
    }
  }

  names_for
}
