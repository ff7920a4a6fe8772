// Says who has no main dish, and where.
import locale
import ../rules/dinners { Gap, dinner_gaps }
import ../rules/trail { Place }
import ../state

fn who_and_where(gap: Gap) -> Text {
  "for {locale.list(gap.names)} at {locale.list(gap.places.map(place => place.title))}"
}

pub view DinnerNote(places: List<Place>) {
  live gaps = dinner_gaps(state.trip.walkers, places)

  if @gaps.is_empty() { return }
  <p class="alert warning dinner-note" role="note">
    "No main dish is picked {@gaps.map(gap => who_and_where(gap)).join("; ")}. "
    "The plan has no money for what isn't picked."
  </p>
}
