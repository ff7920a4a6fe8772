import ../rules/legs { legs_of }
import ../rules/money { euros, short_euros }
import ../rules/total { total_cost }
import ../state

// The figures that a family would ask for first.
pub view Totals() {
  live total = total_cost(state.trip)
  live fees = state.trip.fees()
  live machines = legs_of(state.budget).count(leg => not leg.withdrawals.is_empty())

  <dl class="totals">
    <div>
      <dt>"The whole walk"</dt>
      <dd class="figure">{euros(@total)}</dd>
      <dd>
        "{state.trip.walkers.size.with_noun("walker", "walkers")}, {state.trip.section.day_count()} days"
        if @fees > 0 { ", with {short_euros(@fees)} in club fees" }
      </dd>
    </div>
    <div>
      <dt>"To pay in cash"</dt>
      <dd class="figure">{euros(state.budget.cash_spent())}</dd>
      <dd>"and {euros(@total - state.budget.cash_spent())} by card"</dd>
    </div>
    <div>
      <dt>"To withdraw"</dt>
      <dd class="figure cash">{short_euros(state.budget.withdrawn())}</dd>
      <dd>
        "in {@machines.with_noun("village", "villages")}"
        if state.budget.from_home > 0 {
          <strong class="cash">
            ", and bring {short_euros(state.budget.from_home)} more from home"
          </strong>
        }
      </dd>
    </div>
    <div>
      <dt>"Most cash carried"</dt>
      <dd class="figure">{euros(state.budget.most_carried())}</dd>
      <dd>"counting the {short_euros(state.trip.wallet.reserve)} reserve"</dd>
    </div>
  </dl>
}
