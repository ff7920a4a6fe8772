// Who's walking, and which part of the trail.
import avatar { Avatar }
import icons { Icon }
import unicode
import widgets/dialog
import ../rules/money { euros }
import ../rules/prices { Age }
import ../rules/sample { is_sample_family, usual_items }
import ../rules/section { Section, whole_trail }
import ../rules/trail { villages }
import ../rules/trip { looks_blank }
import ../rules/walker { Walker }
import ../state

pub view Family() {
  var is_adding = false

  <div class="with-aside">
    <section class="card stack">
      <header class="row">
        <h2>"Who's walking?"</h2>
        <button class="end" on.click={@is_adding = true}>
          <Icon name={icons.plus}/>"Add a walker"
        </button>
      </header>
      if is_sample_family(state.trip.walkers) {
        <p class="muted">
          "This family is an example. Edit them to match yours, or press Start over."
        </p>
      }
      if state.trip.walkers.is_empty() {
        <p class="empty">"Nobody yet. Add the first walker, and the bills will follow."</p>
      }
      <ul class="list walkers" tabindex="-1">
        for walker in state.trip.walkers { <WalkerRow walker={walker}/> }
      </ul>
    </section>
    <Route section={state.trip.section}/>
  </div>
  if @is_adding {
    <WalkerForm key={0} walker={none} on.close={@is_adding = false}/>
  }
}

view WalkerRow(walker: Walker) {
  var is_editing = false
  live total = walker.cost_with_fee(state.trip.section.halts_with_picks(), state.trip.tip)

  fn remove() {
    state.change(trip => trip.walkers.retain(other => other.id != walker.id))
  }

  <li>
    <Avatar name={walker.name}/>
    <div class="who">
      <strong>{walker.name}</strong>
      <small>"Age {walker.age}, {walker.band().label.lower_ascii()} rate"</small>
    </div>
    <span class="number">{euros(@total)}</span>
    <button class="ghost icon" aria-label="Edit {walker.name}" on.click={@is_editing = true}>
      <Icon name={icons.pencil}/>
    </button>
    <button class="ghost icon" aria-label="Remove {walker.name}" on.click={remove()}>
      <Icon name={icons.x}/>
    </button>
    if @is_editing {
      <WalkerForm walker={walker} on.close={@is_editing = false}/>
    }
  </li>
}

// A form may still be open for somebody who has gone, so their id must never come back. Undo and
// Start over would set back any count that the plan kept. JSON keeps numbers of this size exactly.
fn new_id() -> Int { Random.below(1 << 53) }

// Changes a walker, or adds one if it's given none.
view WalkerForm(walker: read Walker?, on.close) {
  var name: Text = walker?.name else ""
  var age: Age? = walker?.age
  live trimmed: Text = unicode.trim(@name)
  live is_taken = state.trip.is_name_taken(@trimmed, walker?.id)

  // Another tab may edit the walker meanwhile, so only the fields that were changed here are saved.
  var opening_name: Text = walker?.name else ""
  var opening_age: Age? = walker?.age

  fn save() {
    years = @age else return
    is_saved = if walker?.id is some(id) {
      state.change(trip => trip.change_walker(id, it => {
        if @trimmed != @opening_name { it.name = @trimmed }
        if years != @opening_age { it.age = years }
      }))
    } else {
      state.change(trip => trip.add_walker(new_id(), @trimmed, years, usual_items))
    }

    if is_saved { on.close() }
  }

  <dialog.Dialog aria-label="Walker" on.close={on.close()}>
    <form on.submit={save()}>
      <h2>
        if walker is none { "A new walker" } else { "Edit this walker" }
      </h2>
      <label>"Name" <input value={edit @name} maxlength="20" autofocus/></label>
      if @is_taken {
        <p class="danger" role="alert">"Somebody already has that name."</p>
      }
      <label>"Age during the walk" <input inputmode="numeric" required value={edit @age}/></label>
      if walker is none {
        <p class="muted">
          "They start with the cable cars, a bunk, soup, Käsespätzle and breakfast."
        </p>
      }
      <footer>
        <button type="button" on.click={on.close()}>"Cancel"</button>
        <button class="primary" disabled={looks_blank(@trimmed) or @is_taken}>"Save"</button>
      </footer>
    </form>
  </dialog.Dialog>
}

view Route(section: Section) {
  live nights = section.nights()
  live cash_nights = @nights.count(night => state.trip.is_cash_only(night.place))

  <section class="card stack">
    <h2>"Which part of the trail?"</h2>
    <label>
      "From"
      <select
        value={section.start}
        on.change={state.change(trip => trip.section = trip.section.starting_at(value))}
      >
        for village in villages if village != whole_trail.finish {
          <option value={village.name}>{village.title}</option>
        }
      </select>
    </label>
    <label>
      "To"
      <select
        value={section.finish}
        on.change={state.change(trip => trip.section = trip.section.ending_at(value))}
      >
        for village in villages if Int(village) > Int(section.start) {
          <option value={village.name}>{village.title}</option>
        }
      </select>
    </label>
    // Each visit starts a new step. There's no blur to go by if the field is taken off the screen.
    <label>
      "First day (optional)"
      <input
        type="date"
        value={state.trip.first_day}
        on.focus={state.begin_typing()}
        on.change={state.change_by_typing(trip => trip.first_day = value)}
      />
    </label>
    <p class="muted route-summary">
      "{section.finish.km - section.start.km} km in {section.day_count()} days, with cash needed for {@cash_nights} of {@nights.size.with_noun("night", "nights")}."
    </p>
  </section>
}
