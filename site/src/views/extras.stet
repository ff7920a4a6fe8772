// A day's expenses that aren't on the price list.
import icons { Icon }
import locale
import unicode
import ../pointer
import ../rules/money { TypedEuros, euros }
import ../rules/section { Halt, max_nights }
import ../rules/trail { Place }
import ../rules/trip { looks_blank }
import ../state
import ./amounts { Refusal }

data Draft { title: Text = "", amount: TypedEuros? = none, place: Place }

// There's one for each halt that a day could end at. They're kept here so that they outlast the
// view, and stay with their day when its number changes.
var drafts = Place.all.flat_map(place => List.filled(max_nights, Draft { place }))

fn draft_index(end: Halt) -> Int { Int(end.place) * max_nights + end.days_in }

// Names what's waiting in a day's form, if anything is.
fn describe(draft: Draft, day: Int) -> Text? {
  if not looks_blank(draft.title) { return "“{unicode.trim(draft.title)}” on day {day}" }
  if draft.amount is none { none } else { "one with no title on day {day}" }
}

pub view NotAddedNote() {
  live section = state.trip.section
  live days = List.filled_by(@section.day_count(), i => i + 1)
  live waiting = @days.filter_map(day => describe(@drafts[draft_index(@section.end_of(day))], day))

  if @waiting.is_empty() { return }
  <p class="alert warning not-added screen-only" role="note">
    if @waiting.size == 1 {
      "This expense hasn't been added and isn't counted: "
    } else {
      "These expenses haven't been added and aren't counted: "
    }
    "{locale.list(@waiting)}."
  </p>
}

pub view Extras(halts: List<Halt>) {
  live end = halts.last() else panic("every day ends somewhere")
  live day = draft_index(@end)
  live title: Text = unicode.trim(@drafts[@day].title)

  // A draft may name the village that the walk used to start from, which this day no longer offers.
  live halt = halts.first_where(it => it.place == @drafts[@day].place) else @end

  // A new key gives a fresh field, which the browser doesn't yet mark as wrongly left empty.
  var added_count = 0
  var is_refused = false

  fn check_amount() {
    is_unread = @drafts[@day].amount is none
    await pointer.released()
    @is_refused = is_unread
  }

  fn add() {
    typed = @drafts[@day].amount else return
    is_saved = state.change(trip => trip.add_extra(@halt, @title, typed.units))
    if not is_saved { return }
    @drafts[@day] = Draft { place: @halt.place }
    @added_count += 1
    Window.focus("extra-title")
  }

  fn remove(id: Int) {
    state.change(trip => trip.extras.retain(extra => extra.id != id))
  }

  <section class="card stack extras" tabindex="-1">
    <hgroup>
      <h2>"Anything else today?"</h2>
      <p>"A wheel of cheese or a map goes on that place's bill, and is paid in the same way."</p>
    </hgroup>
    <ul class="list">
      for extra in state.trip.extras if halts.has(extra.halt()) {
        <li>
          <div>{extra.title} <small>{extra.place.title}</small></div>
          <span class="number">{euros(extra.amount)}</span>
          <button class="ghost icon" aria-label="Remove {extra.title}" on.click={remove(extra.id)}>
            <Icon name={icons.x}/>
          </button>
        </li>
      }
    </ul>
    <form on.submit={add()}>
      <label>
        "What" <input id="extra-title" value={edit @drafts[@day].title} maxlength="40"/>
      </label>
      <label>
        "Where"
        <select value={@halt.place} on.change={@drafts[@day].place = value}>
          for choice in halts.map(it => it.place) {
            <option value={choice.name}>{choice.title}</option>
          }
        </select>
      </label>
      <label>
        "Euros"
        <input
          key={@added_count}
          id="extra-amount"
          inputmode="decimal"
          required
          aria-describedby="refusal-extra"
          value={edit @drafts[@day].amount}
          on.input={@is_refused = false}
          on.change={await check_amount()}
          on.invalid.prevent={
            @is_refused = true
            Window.focus("extra-amount")
          }
        />
      </label>
      <button disabled={looks_blank(@title)}>"Add"</button>
    </form>
    if @is_refused { <Refusal id="extra" reason="That amount can't be added."/> }
  </section>
}
