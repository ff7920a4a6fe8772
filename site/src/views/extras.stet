// A day's expenses that aren't on the price list.
import icons { Icon }
import unicode
import ../rules/money { TypedEuros, euros }
import ../rules/trail { Place }
import ../state

pub view Extras(places: List<Place>) {
  var title = ""
  var amount: TypedEuros? = none
  var place = places.last() else panic("every day ends somewhere")

  // A new key gives a fresh field, which the browser doesn't yet mark as wrongly left empty.
  var added_count = 0

  fn add() {
    typed = @amount else return
    is_saved = state.change(trip => trip.add_extra(@place, unicode.trim(@title), typed.units))
    if not is_saved { return }
    (@title, @amount) = ("", none)
    @added_count += 1
    Window.focus("extra-title")
  }

  fn remove(id: Int) {
    state.change(trip => trip.extras.retain(extra => extra.id != id))
  }

  <section class="card stack extras" tabindex="-1">
    <hgroup>
      <h2>"Anything else today?"</h2>
      <p>
        "A wheel of cheese, a map or a tip goes on that place's bill, and is paid in the same way."
      </p>
    </hgroup>
    <ul class="list">
      for extra in state.trip.extras if places.has(extra.place) {
        <li>
          <div>{extra.title} <small>{extra.place.title}</small></div>
          <span class="number">{euros(extra.amount)}</span>
          <button class="ghost icon" aria-label="Remove {extra.title}" on.click={remove(extra.id)}>
            <Icon name={icons.x}/>
          </button>
        </li>
      }
    </ul>
    <form on.submit={add()}>
      <label>"What" <input id="extra-title" value={edit @title} maxlength="40"/></label>
      <label>
        "Where"
        <select value={edit @place}>
          for choice in places { <option value={choice.name}>{choice.title}</option> }
        </select>
      </label>
      <label>
        "Euros" <input key={@added_count} inputmode="decimal" required value={edit @amount}/>
      </label>
      <button disabled={unicode.trim(@title).is_empty()}>"Add"</button>
    </form>
  </section>
}
