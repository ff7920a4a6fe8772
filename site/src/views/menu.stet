// What one place sells, with a button for each walker to pick it.
import icons { Icon }
import widgets/toasts
import ../rules/meals { covers }
import ../rules/money { euros }
import ../rules/prices { Item, Slot, discount_percent, price, sells }
import ../rules/section { Halt }
import ../rules/walker { Walker }
import ../state
import ./dinner_notes { DinnerNote }
import ./labels { Payment, night_label }
import ./stay { Stay }

table Heading | text: Str {
  ride        | "Ride, or walk for free"
  lunch       | "Lunch (one dish each)"
  bed         | "Bed"
  dinner      | "Dinner (one main dish each)"
  morning     | "Next morning"
  comforts    | "Comforts"
}

// Packages and the tax have no heading, since nobody picks them.
table heading_for(slot: Slot) -> Heading? {
  :ride                      => :ride
  :lunch                     => :lunch
  :bed                       => :bed
  :soup or :main or :dessert => :dinner
  :breakfast or :picnic      => :morning
  :drink or :shower          => :comforts
  :board or :tax             => none
}

fn repeat_nightly(halt: Halt) {
  is_saved = state.change(trip => {
    for edit walker in trip.walkers { walker.picks.repeat_nightly(halt, trip.section) }
  })

  if is_saved {
    model = night_label(state.trip.section, halt)
    toasts.show("Every night now matches {model}, as far as the menus allow.")
  }
}

pub view Menu(halt: Halt) {
  <section class="card menu" aria-label={halt.place.title}>
    <header class="row">
      <hgroup>
        <h2>{halt.place.title}</h2>
        <p>"{halt.place.kind.label} at {halt.place.meters.with_commas()} m"</p>
      </hgroup>
      <div class="row end">
        if halt.place.is_club { <span class="badge success">"Club rates"</span> }
        <Payment is_cash_only={state.trip.is_cash_only(halt.place)}/>
      </div>
    </header>
    if halt.place.has_beds() { <Stay halt={halt}/> }
    for heading in Heading.all if state.trip.section.counts_picks_at(halt) {
      items = Item.all.filter(item => sells(halt.place, item) and heading_for(item.slot) == heading)
      if items.is_empty() { continue }
      <h3>{heading.text}</h3>
      for item in items { <ItemRow halt={halt} item={item}/> }
      if heading == :dinner { <DinnerNote halts={[halt]}/> }
    }
    if state.trip.section.is_night(halt) {
      <button class="repeat" on.click={repeat_nightly(halt)}>
        <Icon name={icons.repeat}/>"Use these picks every night"
      </button>
    }
  </section>
}

view ItemRow(halt: Halt, item: Item) {
  live everyone_wants = state.trip.walkers.all(walker => walker.picks.wants(halt, item))

  // Bunks can't be turned down. They can only be swapped for a room.
  live clears = @everyone_wants and item != :bunk
  live word = if @clears { "None" } else { "All" }

  fn set_for_everyone(is_wanted: Bool) {
    state.change(trip => {
      for edit walker in trip.walkers { walker.picks.set(halt, item, is_wanted) }
    })
  }

  <div class="item">
    <div class="item-title">
      {item.title}
      if discount_percent(halt.place, item) > 0 {
        <small>"{item.club_off}% off for members"</small>
      }
    </div>
    <div class="picks">
      for walker in state.trip.walkers { <Pick halt={halt} item={item} walker={walker}/> }
    </div>
    <button
      class="ghost small"
      aria-label="{@word}: {item.title} at {halt.place.title}"
      disabled={@everyone_wants and not @clears}
      on.click={set_for_everyone(not @clears)}
    >
      {@word}
    </button>
  </div>
}

view Pick(halt: Halt, item: Item, walker: Walker) {
  live is_wanted = walker.picks.wants(halt, item)
  live is_in_package =
    @is_wanted and covers(walker.order(halt, walker.is_member()).best_deal(), item.slot)

  fn set(is_on: Bool) {
    state.change(trip => trip.change_walker(walker.id, it => it.picks.set(halt, item, is_on)))
  }

  <button
    class="plain pick"
    aria-label="{item.title} for {walker.name} at {halt.place.title}"
    aria-describedby="price-{halt.place.name}-{item.name}-{walker.id}"
    aria-pressed={@is_wanted}
    on.click={set(not @is_wanted)}
  >
    <span>{walker.name}</span>
    <small id="price-{halt.place.name}-{item.name}-{walker.id}">
      if @is_in_package { "package" } else { {euros(price(halt.place, item, walker.rate()))} }
    </small>
  </button>
}
