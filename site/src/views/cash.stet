// The Cash screen: the withdrawal plan, and what it's based on.
import ../rules/trail { Place }
import ../state
import ./amounts { AmountField }
import ./dinner_notes { DinnerNote }
import ./extras { NotAddedNote }
import ./ledger { Ledger }
import ./slips { Slips }
import ./tipping { TipChoice }

pub view Cash() {
  <div class="with-aside">
    <div class="stack">
      <NotAddedNote/>
      <Slips/>
      <DinnerNote halts={state.trip.section.nights()}/>
      <Ledger/>
    </div>
    <div class="stack"><WalletFields/><Mishaps/></div>
  </div>
}

view WalletFields() {
  live wallet = state.trip.wallet

  <section class="card stack">
    <h2>"Your cash"</h2>
    <AmountField
      label="Emergency reserve"
      amount={@wallet.reserve}
      on.change={state.change(trip => trip.wallet.reserve = value)}
    />
    <AmountField
      label="Already in your pocket"
      amount={@wallet.in_pocket}
      on.change={state.change(trip => trip.wallet.in_pocket = value)}
    />
    <AmountField
      label="Your cards' daily limit"
      amount={@wallet.limit}
      on.change={state.change(trip => trip.wallet.limit = value)}
    />
    <p class="muted">
      "You can use a village's machine on each day that you're there, and on the morning you walk on. "
      "Machines pay out in €10 notes, so each withdrawal is rounded up."
    </p>
    <TipChoice/>
  </section>
}

fn set_broken(edit broken: Set<Place>, place: Place, is_broken: Bool) {
  if is_broken { broken.add(place) } else { _ = broken.swap_remove(place) }
}

view Mishaps() {
  live places = state.trip.section.places()

  <section class="card stack">
    <h2>"What if…"</h2>
    <fieldset>
      <legend>"…a cash machine is out of order?"</legend>
      for place in @places if place.is_village() {
        <label>
          <input
            type="checkbox"
            checked={state.trip.broken_machines.has(place)}
            on.change={state.change(trip => set_broken(edit trip.broken_machines, place, checked))}
          />
          "In {place.title}"
        </label>
      }
    </fieldset>
    <fieldset>
      <legend>"…a card reader is down?"</legend>
      for place in @places if place.takes_cards {
        <label>
          <input
            type="checkbox"
            checked={state.trip.broken_readers.has(place)}
            on.change={state.change(trip => set_broken(edit trip.broken_readers, place, checked))}
          />
          "At {place.title}"
        </label>
      }
    </fieldset>
  </section>
}
