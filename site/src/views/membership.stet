// Whose membership of the club would pay for itself.
import avatar { Avatar }
import locale
import ../rules/club { Advice, advise, as_advised, follow_advice, saving_at, verdict }
import ../rules/money { euros }
import ../rules/prices { Item }
import ../rules/total { total_cost }
import ../rules/walker { Membership, Walker }
import ../state

pub view Club() {
  live advised = as_advised(state.trip)
  live joiners = @advised.walkers.filter(it => it.membership == :joining).map(it => it.name)
  live gain = total_cost(state.trip) - total_cost(@advised)

  <div class="stack">
    <header class="row">
      <hgroup>
        <h2 class="joiners">
          if @joiners.is_empty() {
            "Nobody would gain by joining the club"
          } else {
            "Joining the club pays for {locale.list(@joiners)}"
          }
        </h2>
        <p>
          "At club huts, a member gets {Item.bunk.club_off}% off a bunk, {Item.room.club_off}% off a bed in a room and {Item.stew.club_off}% off the climber's stew. "
          "The Sonnbahn gives {Item.cable_car.club_off}% off. A membership covers one person, and its fee is paid by card before you go."
          if state.trip.tip != :nothing { " The savings count the smaller tip on a cheaper meal." }
        </p>
      </hgroup>
      <button
        class="primary"
        disabled={@advised == state.trip}
        on.click={state.change(trip => follow_advice(edit trip))}
      >
        if @advised == state.trip {
          "Your plan follows the advice"
        } else {
          "Follow the advice, and save {euros(@gain)}"
        }
      </button>
    </header>
    <div class="verdicts">
      for walker in state.trip.walkers { <WalkerCard walker={walker}/> }
    </div>
  </div>
}

view WalkerCard(walker: Walker) {
  live halts = state.trip.section.halts_with_picks()
  live advice = advise(walker, @halts, state.trip.tip)

  fn choose(membership: Membership) {
    state.change(trip => trip.change_walker(walker.id, it => it.membership = membership))
  }

  <section class="card" class.pays={@advice.is_recommended or walker.membership == :member}>
    <h3 class="row"><Avatar name={walker.name}/>"{walker.name}, {walker.age}"</h3>
    <p class="verdict">{verdict(walker, @advice)}</p>
    <Bar label="Savings" amount={@advice.savings} advice={@advice}/>
    <Bar label="{walker.band().label} fee" amount={@advice.fee} advice={@advice} is_fee={true}/>
    <ul class="savings">
      for place in state.trip.section.places_after_start() {
        here = @halts.filter(halt => halt.place == place)
        saving = here.sum(halt => saving_at(walker, halt, state.trip.tip))
        if saving > 0 { <li>"{place.title} " <span>{euros(saving)}</span></li> }
      }
    </ul>
    <div class="segmented" role="group" aria-label="{walker.name}'s membership">
      for choice in Membership.all {
        <button
          aria-label="{walker.name}: {choice.label}"
          aria-pressed={walker.membership == choice}
          on.click={choose(choice)}
        >
          {choice.label}
        </button>
      }
    </div>
  </section>
}

// The larger of the savings and the fee fills the bar.
view Bar(label: Str, amount: Int, advice: Advice, is_fee: Bool = false) {
  <div class="bar" class.fee={is_fee}>
    <p>"{label} " <span>{euros(amount)}</span></p>
    <div style.width="{100 * amount / max(advice.savings, advice.fee)}%"></div>
  </div>
}
