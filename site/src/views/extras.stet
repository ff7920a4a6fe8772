// A day's expenses that aren't on the price list.
import icons { Icon }
import locale
import unicode
import ../pointer
import ../rules/money { TypedEuros, euros }
import ../rules/section { Halt, max_nights }
import ../rules/trail { Place }
import ../rules/trip { looks_blank }
import ../state
import ./amounts { Refusal }

// What's in a day's form, and hasn't been added yet. The day is known by the halt where it ends, so
// that a draft stays with its day when the day's number changes.
data Draft { key end: Halt, title: Text = "", amount: TypedEuros? = none, place: Place }

// These are outside the form so that they outlast it. They're a list because, in Chromium, typing
// into a Map of them made later changes to a large plan slower.
var drafts = empty_drafts()

// A field can be tied only to a draft that exists, so every halt that could end a day has one.
fn empty_drafts() -> List<Draft> {
  places = Place.all.filter(place => place.has_beds() or place.is_village())
  ends = places.flat_map(place => List.filled_by(max_nights, days_in => Halt { place, days_in }))
  ends.map(end => Draft { end, place: end.place })
}

pub view Extras(halts: List<Halt>) {
  live end = halts.last() else panic("every day ends somewhere")

  <section class="card stack extras" tabindex="-1">
    <hgroup>
      <h2>"Anything else today?"</h2>
      <p>"A wheel of cheese or a map goes on that place's bill, and is paid in the same way."</p>
    </hgroup>
    <ExtraList halts={halts}/>
    for i, draft in @drafts if draft.end == @end {
      <ExtraForm draft={edit @drafts[i]} halts={halts}/>
    }
  </section>
}

view ExtraList(halts: List<Halt>) {
  fn remove(id: Int) {
    state.change(trip => trip.extras.retain(extra => extra.id != id))
  }

  <ul class="list">
    for extra in state.trip.extras if halts.has(extra.halt()) {
      <li>
        <div>{extra.title} <small>{extra.place.title}</small></div>
        <span class="number">{euros(extra.amount)}</span>
        <button class="ghost icon" aria-label="Remove {extra.title}" on.click={remove(extra.id)}>
          <Icon name={icons.x}/>
        </button>
      </li>
    }
  </ul>
}

view ExtraForm(edit draft: Draft, halts: List<Halt>) {
  live title: Text = unicode.trim(@draft.title)

  // A draft may name the village that the walk used to start from, which this day no longer offers.
  live halt = halts.first_where(it => it.place == @draft.place) else @draft.end

  // A new key gives a fresh field, which the browser doesn't yet mark as wrongly left empty.
  var added_count = 0
  var is_refused = false

  fn add() {
    typed = @draft.amount else return
    (chosen_halt, typed_title) = (@halt, @title)
    if not state.change(trip => trip.add_extra(chosen_halt, typed_title, typed.units)) { return }
    @draft = Draft { end: @draft.end, place: chosen_halt.place }
    @added_count += 1
    Window.focus("extra-title")
  }

  <form on.submit={add()}>
    <label>"What" <input id="extra-title" value={edit @draft.title} maxlength="40"/></label>
    <label>
      "Where"
      <select value={@halt.place} on.change={@draft.place = value}>
        for choice in halts.map(it => it.place) {
          <option value={choice.name}>{choice.title}</option>
        }
      </select>
    </label>
    <label>
      "Euros"
      <AmountInput key={@added_count} amount={edit @draft.amount} is_refused={edit @is_refused}/>
    </label>
    <button disabled={looks_blank(@title)}>"Add"</button>
  </form>
  if @is_refused { <Refusal id="extra" reason="That amount can't be added."/> }
}

// Text that isn't an amount is refused once it's entered or sent, until the next key.
view AmountInput(edit amount: TypedEuros?, edit is_refused: Bool) {
  fn check() {
    is_unread = @amount is none
    await pointer.released()
    @is_refused = is_unread
  }

  <input
    id="extra-amount"
    inputmode="decimal"
    required
    aria-describedby="refusal-extra"
    value={edit @amount}
    on.input={@is_refused = false}
    on.change={await check()}
    on.invalid.prevent={
      @is_refused = true
      Window.focus("extra-amount")
    }
  />
}

fn draft_for(end: Halt) -> Draft {
  @drafts.first_where(draft => draft.end == end) else panic("every day has a draft")
}

// Names what's waiting in a day's form, if anything is.
fn describe(draft: Draft, day: Int) -> Text? {
  if not looks_blank(draft.title) { return "“{unicode.trim(draft.title)}” on day {day}" }
  if draft.amount is none { none } else { "one with no title on day {day}" }
}

pub view NotAddedNote() {
  live section = state.trip.section
  live days = List.filled_by(@section.day_count(), i => i + 1)
  live waiting = @days.filter_map(day => describe(draft_for(@section.end_of(day)), day))

  if @waiting.is_empty() { return }
  <p class="alert warning not-added screen-only" role="note">
    if @waiting.size == 1 {
      "This expense hasn't been added and isn't counted: "
    } else {
      "These expenses haven't been added and aren't counted: "
    }
    "{locale.list(@waiting)}."
  </p>
}
