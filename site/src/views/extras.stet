// A day's expenses that aren't on the price list.
import icons { Icon }
import unicode
import ../pointer
import ../rules/money { TypedEuros, euros }
import ../rules/trail { Place, arrival, whole_trail }
import ../rules/trip { looks_blank }
import ../state
import ./amounts { Refusal }

data Draft { title: Text = "", amount: TypedEuros? = none, place: Place }

// There's one for each day of the whole trail. They're kept here so that they outlast the view.
var drafts =
  List.filled_by(whole_trail.day_count() + 1, day => Draft { place: whole_trail.end_of(day) })

pub view Extras(places: List<Place>) {
  live day = places.last()?.day else panic("every day ends somewhere")
  live title: Text = unicode.trim(@drafts[@day].title)

  // A draft may name the village that the walk used to start from, which this day no longer offers.
  live place = if places.has(@drafts[@day].place) {
    @drafts[@day].place
  } else {
    whole_trail.end_of(@day)
  }

  // A new key gives a fresh field, which the browser doesn't yet mark as wrongly left empty.
  var added_count = 0
  var is_refused = false

  fn check_amount() {
    is_unread = @drafts[@day].amount is none
    await pointer.released()
    @is_refused = is_unread
  }

  fn add() {
    typed = @drafts[@day].amount else return
    is_saved = state.change(trip => trip.add_extra(arrival(@place), @title, typed.units))
    if not is_saved { return }
    @drafts[@day] = Draft { place: @place }
    @added_count += 1
    Window.focus("extra-title")
  }

  fn remove(id: Int) {
    state.change(trip => trip.extras.retain(extra => extra.id != id))
  }

  <section class="card stack extras" tabindex="-1">
    <hgroup>
      <h2>"Anything else today?"</h2>
      <p>
        "A wheel of cheese, a map or a tip goes on that place's bill, and is paid in the same way."
      </p>
    </hgroup>
    <ul class="list">
      for extra in state.trip.extras if places.has(extra.place) {
        <li>
          <div>{extra.title} <small>{extra.place.title}</small></div>
          <span class="number">{euros(extra.amount)}</span>
          <button class="ghost icon" aria-label="Remove {extra.title}" on.click={remove(extra.id)}>
            <Icon name={icons.x}/>
          </button>
        </li>
      }
    </ul>
    <form on.submit={add()}>
      <label>
        "What" <input id="extra-title" value={edit @drafts[@day].title} maxlength="40"/>
      </label>
      <label>
        "Where"
        <select value={@place} on.change={@drafts[@day].place = value}>
          for choice in places { <option value={choice.name}>{choice.title}</option> }
        </select>
      </label>
      <label>
        "Euros"
        <input
          key={@added_count}
          id="extra-amount"
          inputmode="decimal"
          required
          aria-describedby="refusal-extra"
          value={edit @drafts[@day].amount}
          on.input={@is_refused = false}
          on.change={await check_amount()}
          on.invalid.prevent={
            @is_refused = true
            Window.focus("extra-amount")
          }
        />
      </label>
      <button disabled={looks_blank(@title)}>"Add"</button>
    </form>
    if @is_refused { <Refusal id="extra" reason="That amount can't be added."/> }
  </section>
}
