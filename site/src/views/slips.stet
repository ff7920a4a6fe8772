// What to withdraw at each village, with the sum that leads to it.
import ../rules/legs { Leg, legs_of }
import ../rules/money { euros, short_euros }
import ../state
import ./labels { day_label }

pub view Slips() {
  if state.budget.from_home > 0 {
    <p class="alert warning from-home">
      <span>
        <strong>"Bring {short_euros(state.budget.from_home)} more from home."</strong>
        " The machines can't give you enough in time, so the plan below counts on it."
      </span>
    </p>
  }
  <div class="slips">
    for leg in legs_of(state.budget) { <Slip leg={leg} reserve={state.trip.wallet.reserve}/> }
  </div>
}

view Slip(leg: Leg, reserve: Int) {
  <section class="card slip">
    <div class="heading">
      <h3>{leg.village.title}</h3>
      <p class="instruction">
        if not state.trip.can_withdraw(leg.village) {
          "Machine out of order"
        } else if leg.withdrawals.is_empty() {
          "Withdraw nothing"
        } else {
          "Withdraw {short_euros(leg.withdrawn())}"
        }
      </p>
      if leg.withdrawals.size > 1 {
        <ul class="by-day">
          for withdrawal in leg.withdrawals {
            <li>
              <span>{day_label(state.trip, state.trip.section.day_of(withdrawal.halt))}</span>
              " "
              <strong>{short_euros(withdrawal.amount)}</strong>
            </li>
          }
        </ul>
      }
    </div>
    <div>
      <dl>
        <dt>
          if leg.until is some(next) { "Cash bills before {next.title}" } else { "Cash bills here" }
        </dt>
        <dd>{euros(leg.bills)}</dd>
        <dt>"Emergency reserve"</dt>
        <dd>{euros(reserve)}</dd>
        <dt>"Left over, to carry on"</dt>
        <dd>{euros(leg.spare(reserve))}</dd>
        <dt>"Less what you arrive with"</dt>
        <dd>{euros(-leg.on_arrival)}</dd>
      </dl>
      if leg.withdraws_ahead(reserve) {
        <p class="for-later">
          "What's left over is needed for later bills, which the machines ahead can't cover."
        </p>
      }
    </div>
  </section>
}
