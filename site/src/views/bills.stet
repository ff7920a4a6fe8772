// The Bills screen, to print for the walk: the withdrawals, and then every day's bill.
import icons { Icon }
import locale
import ../rules/money { euros }
import ../state
import ./extras { NotAddedNote }
import ./receipt { Receipt }
import ./slips { Slips }

pub view Bills() {
  <div class="stack printout">
    <header class="row">
      <h2>"What to withdraw"</h2>
      <button class="primary end screen-only" on.click={Window.print()}>
        <Icon name={icons.printer}/>"Print the plan"
      </button>
    </header>
    <NotAddedNote/>
    <Slips/>
    <ClubReminder/>
    <h2>"The daily bills"</h2>
    <div class="receipts">
      for number in 1..=state.trip.section.day_count() { <Receipt number={number}/> }
    </div>
  </div>
}

// The cash is only enough if the members really get their rates.
view ClubReminder() {
  live members = state.trip.walkers.filter(walker => walker.is_member())
  live fees = @members.filter(it => it.fee_due() > 0).map(it => "{it.name} ({euros(it.fee_due())})")

  if @members.is_empty() { return }
  <p class="alert club-reminder">
    if not @fees.is_empty() {
      "Before you go, pay the club's fee for {locale.list(@fees)}. "
    }
    "These bills count on club rates for {locale.list(@members.map(it => it.name))}, so pack proof of membership."
  </p>
}
