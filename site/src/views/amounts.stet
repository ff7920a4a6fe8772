// Typing an amount of money, and what the page says if it can't take one.
import page
import widgets/toasts
import ../pointer
import ../rules/money { Amount, TypedEuros, short_euros }

// Each figure here can be typed as it stands, whatever the browser's language.
const how_to_write = "Write an amount from 0 to 100000 with no € sign, like 250 or 250.50."

pub view Refusal(id: Str, reason: Str) {
  <p id="refusal-{id}" class="danger refusal" role="alert">"{reason} {how_to_write}"</p>
}

// A field for an amount that's saved as soon as it's entered.
pub view AmountField(label: Str, amount: Amount, on.change: Amount) {
  var id = page.uuid()
  live saved: TypedEuros = TypedEuros.units(amount)
  var typed: TypedEuros? = @saved
  var is_refused = false
  live reason = "{label} stays at {short_euros(amount)}."

  task follow_the_plan {
    restart on amount

    (@typed, @is_refused) = (@saved, false)
  }

  // The click that ended the entry may have led to another screen.
  task pass_on_a_refusal {
    on_exit(() => if @is_refused {
      toasts.show("{@reason} {how_to_write}", kind: :warning, duration: 10s)
    })

    await until false
  }

  fn enter() {
    entered = @typed

    // Text that's left unread would get Stet's own notice, which can come up under the pointer.
    if entered is none { @typed = @saved }
    await pointer.released()
    @is_refused = entered is none
    if entered is some(euros) { await on.change(euros.units) }
    @typed = @saved
  }

  <div>
    <label>
      "{label} (€)"
      <input
        inputmode="decimal"
        aria-describedby="refusal-{@id}"
        value={edit @typed}
        on.input={@is_refused = false}
        on.change={await enter()}
      />
    </label>
    if @is_refused { <Refusal id={@id} reason={@reason}/> }
  </div>
}
