// How much to take from each cash machine. This knows nothing of huts or prices.
import ./money { Cents }

// Machines pay out in ten-euro notes.
pub const note = 1000

// At each stop the family first uses the machine, and then pays what's `due` in cash. `limit` is
// the most that they can withdraw there, which is 0 if there's no machine.
pub data Stop { limit: Cents, due: Cents }

// `from_home` is cash to get before setting out, for when the machines can't give enough.
pub data Plan { from_home: Cents, withdrawals: List<Cents> }

// The cash that's in hand after the first `count` stops.
pub spec fn cash_after(at_start: Int, withdrawals: [Cents], stops: [Stop], count: Int) -> Int {
  at_start + withdrawals[..count].sum() - stops[..count].sum(stop => stop.due)
}

pub spec fn can_pay_out(stop: Stop, amount: Int) -> Bool {
  amount <= stop.limit and amount % note == 0
}

// Some bill would eat into the reserve, even if every machine gave all the notes that it can.
pub spec fn must_fall_short(at_start: Int, stops: [Stop], reserve: Int) -> Bool {
  any count in 1..=stops.size {
    at_start + stops[..count].sum(stop => stop.limit / note * note - stop.due) < reserve
  }
}

// Leaving a stop with one note less than this would eat into the reserve, there or further on.
pub spec fn is_needed(left: Int, ahead: [Stop], reserve: Int) -> Bool {
  left - note < reserve or must_fall_short(left - note, ahead, reserve)
}

pub fn plan(stops: [Stop], in_pocket: Cents, reserve: Cents) -> Plan {
  spec at_start = in_pocket + result.from_home
  claim result.withdrawals.size == stops.size
  claim every i in 0..stops.size { can_pay_out(stops[i], result.withdrawals[i]) }

  // Every bill is paid, and the reserve is still whole after each one.
  claim every count in 1..=stops.size {
    cash_after(at_start, result.withdrawals, stops, count) >= reserve
  }

  // If any cash is fetched, less than one note comes home on top of the reserve.
  claim result.from_home + result.withdrawals.sum() == 0
    or cash_after(at_start, result.withdrawals, stops, stops.size) < reserve + note

  // With one note less from home, the cash would fall short whatever was withdrawn.
  claim result.from_home == 0 or must_fall_short(at_start - note, stops, reserve)

  // No note is carried that a later machine could have given.
  claim every i in 0..stops.size {
    left = cash_after(at_start, result.withdrawals, stops, i + 1)
    result.withdrawals[i] == 0 or is_needed(left, stops[i + 1..], reserve)
  }

  from_home = top_up(in_pocket, least_needed(stops, reserve))
  var cash: Int = in_pocket + from_home, withdrawals = List<Cents>()
  for i, stop in stops {
    invariant withdrawals.size == i
      and cash == cash_after(in_pocket + from_home, withdrawals, stops, i)

    // Arriving with this much is what keeps the next withdrawal within its limit.
    invariant cash >= least_needed(stops[i..], reserve)
    invariant from_home + withdrawals.sum() == 0
      or cash < max(reserve, least_needed(stops[i..], reserve)) + note
    invariant every done in 0..i {
      left = cash_after(in_pocket + from_home, withdrawals, stops, done + 1)
      withdrawals[done] == 0 or is_needed(left, stops[done + 1..], reserve)
    }

    // This is why any less would be too little for the stops ahead.
    proof less_falls_short(stops[i + 1..], reserve)
    to_leave_with = max(reserve, least_needed(stops[i + 1..], reserve))
    amount = top_up(cash, stop.due + to_leave_with)
    withdrawals.push(amount)
    cash += amount - stop.due
  }

  Plan { from_home, withdrawals }
}

// The least cash to arrive at these stops with, if every machine among them gives all that it can.
// This is how a low limit, or a broken machine, raises the withdrawals that come before it.
// It's negative if the first machine can give more than enough.
fn least_needed(stops: [Stop], reserve: Cents) -> Int {
  first = stops.first() else return 0
  first.due + max(reserve, least_needed(stops[1..], reserve)) - first.limit / note * note
}

proof fn less_falls_short(stops: [Stop], reserve: Cents) {
  claim if least_needed(stops, reserve) returns least {
    stops.is_empty() or must_fall_short(least - 1, stops, reserve)
  }

  if stops.size > 0 { less_falls_short(stops[1..], reserve) }
}

// The fewest notes that bring the cash up to the target.
fn top_up(cash: Int, target: Int) -> Cents { max(0, target - cash).ceil_div(note) * note }
