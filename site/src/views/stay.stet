// How many nights the family stays at a hut or an inn.
import ../navigation
import ../rules/section { Halt, Nights, max_nights }
import ../state

fn nights_label(nights: Nights) -> Text {
  if nights == 0 { "No night" } else { nights.with_noun("night", "nights") }
}

pub view Stay(halt: Halt) {
  live place = halt.place
  live chosen = state.trip.section.nights_at(@place)
  live fewest = if @place == state.trip.section.finish { 0 } else { 1 }

  // The same day stays open, or else the stay's last if that one has been dropped.
  fn choose(nights: Nights) {
    if nights == @chosen { return }
    here = @place
    if not state.change(trip => trip.set_nights(here, nights)) { return }
    days_in = min(halt.days_in, state.trip.section.rest_days_at(here))
    navigation.choose_day(state.trip.section.day_of(Halt { place: here, days_in }))
  }

  <div class="segmented stay" role="group" aria-label="Nights at {@place.title}">
    for nights in @fewest..=max_nights {
      <button
        aria-label="{nights_label(nights)} at {@place.title}"
        aria-pressed={nights == @chosen}
        on.click={choose(nights)}
      >
        {nights_label(nights)}
      </button>
    }
  </div>
  if @chosen == 0 {
    <p class="muted no-night">
      "You don't stay the night, so only your own expenses are paid here."
    </p>
  }
}
