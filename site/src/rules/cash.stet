// How much to take from each cash machine. This knows nothing of huts or prices.
import ./money { Cents }

// Machines pay out in ten-euro notes.
pub const note = 1000

// At each stop the family first uses the machine, and then pays what's `due` in cash. `limit` is
// the most that they can withdraw there, which is 0 if there's no machine. The days of one stay are
// stops with the same `place`.
pub data Stop { place: Int, limit: Cents, due: Cents }

// `from_home` is cash to get before setting out, for when the machines can't give enough.
pub data Plan { from_home: Cents, withdrawals: List<Cents> }

// The cash that's in hand after the first `count` stops.
pub spec fn cash_after(at_start: Int, withdrawals: [Cents], stops: [Stop], count: Int) -> Int {
  at_start + withdrawals[..count].sum() - stops[..count].sum(stop => stop.due)
}

pub spec fn can_pay_out(stop: Stop, amount: Int) -> Bool {
  amount <= stop.limit and amount % note == 0
}

// Some bill would eat into the reserve, even if every machine gave all the notes that it can, apart
// from the one that's `unused`.
pub spec fn must_fall_short(at_start: Int, stops: [Stop], reserve: Int, unused: Int?) -> Bool {
  any count in 1..=stops.size {
    at_start + stops[..count].sum(stop => gain_at_best(stop, unused)) < reserve
  }
}

// It's written apart from most_from, which it checks.
spec fn gain_at_best(stop: Stop, unused: Int?) -> Int {
  (if stop.place == unused { 0 } else { stop.limit / note * note }) - stop.due
}

// Leaving a stop with one note less than this would eat into the reserve, there or further on,
// whatever was withdrawn at other places.
pub spec fn is_needed(left: Int, place: Int, ahead: [Stop], reserve: Int) -> Bool {
  left - note < reserve or must_fall_short(left - note, ahead, reserve, place)
}

pub spec fn is_early(stops: [Stop], withdrawals: [Cents], i: Int) -> Bool {
  stops[i].place != stops[i - 1].place
    or withdrawals[i] == 0
    or withdrawals[i - 1] + note > stops[i - 1].limit
}

pub fn plan(stops: [Stop], in_pocket: Cents, reserve: Cents) -> Plan {
  spec at_start = in_pocket + result.from_home
  claim result.withdrawals.size == stops.size
  claim every i in 0..stops.size { can_pay_out(stops[i], result.withdrawals[i]) }

  // Every bill is paid, and the reserve is still whole after each one.
  claim every count in 1..=stops.size {
    cash_after(at_start, result.withdrawals, stops, count) >= reserve
  }

  // If any cash is fetched, less than one note comes home on top of the reserve.
  claim result.from_home + result.withdrawals.sum() == 0
    or cash_after(at_start, result.withdrawals, stops, stops.size) < reserve + note

  // With one note less from home, the cash would fall short whatever was withdrawn.
  claim result.from_home == 0 or must_fall_short(at_start - note, stops, reserve, none)

  // No note is carried that a later place could have given.
  claim every i in 0..stops.size {
    left = cash_after(at_start, result.withdrawals, stops, i + 1)
    result.withdrawals[i] == 0 or is_needed(left, stops[i].place, stops[i + 1..], reserve)
  }

  // A stay's later day is used only if the day before gave all that it could.
  claim every i in 1..stops.size { is_early(stops, result.withdrawals, i) }

  proof needs_are_bounded(stops, reserve, 0)
  proof less_falls_short(stops, reserve, none)
  from_home = top_up(in_pocket, least_needed(stops, reserve, none))
  var cash: Int = in_pocket + from_home, withdrawals = List<Cents>()
  for i, stop in stops {
    invariant withdrawals.size == i
      and cash == cash_after(in_pocket + from_home, withdrawals, stops, i)

    // Arriving with this much is what lets the withdrawals ahead stay within their limits.
    invariant cash >= exact_need(stops[i..], reserve, none)
    invariant from_home + withdrawals.sum() == 0
      or cash < reserve + stops[i..].sum(it => it.due) + note
    invariant every done in 0..i {
      left = cash_after(in_pocket + from_home, withdrawals, stops, done + 1)
      withdrawals[done] == 0 or is_needed(left, stops[done].place, stops[done + 1..], reserve)
    }

    // Unless a day was at its limit, it left nothing for the rest of its stay to withdraw.
    invariant i == 0
      or withdrawals[i - 1] + note > stops[i - 1].limit
      or cash >= max(reserve, exact_need(stops[i..], reserve, stops[i - 1].place))

    proof needs_are_bounded(stops[i + 1..], reserve, stop.place)

    // This is why any less would be too little for the stops ahead.
    proof less_falls_short(stops[i + 1..], reserve, stop.place)

    // Not counting on this machine's later days is what makes the withdrawals early.
    to_leave_with = max(reserve, least_needed(stops[i + 1..], reserve, stop.place))
    amount = min(top_up(cash, stop.due + to_leave_with), most_from(stop, none))
    withdrawals.push(amount)
    cash += amount - stop.due
  }

  Plan { from_home, withdrawals }
}

fn most_from(stop: Stop, unused: Int?) -> Cents {
  if stop.place == unused { 0 } else { stop.limit / note * note }
}

// The least cash to arrive at these stops with, if every machine but the `unused` one gives all
// that it can. This is how a low limit, or a broken machine, raises the withdrawals that come
// before it. It's negative if the first machine can give more than enough.
fn least_needed(stops: [Stop], reserve: Cents, unused: Int?) -> Int {
  claim result == exact_need(stops, reserve, unused)

  first = stops.first() else return 0
  first.due + max(reserve, least_needed(stops[1..], reserve, unused)) - most_from(first, unused)
}

// Proofs use this version, which can't overflow.
spec fn exact_need(stops: [Stop], reserve: Int, unused: Int?) -> Int {
  first = stops.first() else return 0
  first.due + max(reserve, exact_need(stops[1..], reserve, unused)) - most_from(first, unused)
}

proof fn less_falls_short(stops: [Stop], reserve: Cents, unused: Int?) {
  claim stops.is_empty()
    or must_fall_short(exact_need(stops, reserve, unused) - 1, stops, reserve, unused)

  if stops.size > 0 { less_falls_short(stops[1..], reserve, unused) }
}

// Leaving a machine unused takes no less cash, and no more than the bills and the reserve.
proof fn needs_are_bounded(stops: [Stop], reserve: Cents, unused: Int) {
  claim exact_need(stops, reserve, none) <= exact_need(stops, reserve, unused)
  claim exact_need(stops, reserve, unused) <= reserve + stops.sum(stop => stop.due)

  if stops.size > 0 { needs_are_bounded(stops[1..], reserve, unused) }
}

// The fewest notes that bring the cash up to the target.
fn top_up(cash: Int, target: Int) -> Cents { max(0, target - cash).ceil_div(note) * note }
