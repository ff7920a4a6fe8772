// Says who has no main dish, and where.
import locale
import ../rules/dinners { Gap, dinner_gaps }
import ../rules/trail { Halt }
import ../state

fn who_and_where(gap: Gap) -> Text {
  "for {locale.list(gap.names)} at {locale.list(gap.halts.map(halt => halt.place.title))}"
}

pub view DinnerNote(halts: List<Halt>) {
  live gaps = dinner_gaps(state.trip.walkers, halts)

  if @gaps.is_empty() { return }
  <p class="alert warning dinner-note" role="note">
    "No main dish is picked {@gaps.map(gap => who_and_where(gap)).join("; ")}. "
    "The plan has no money for what isn't picked."
  </p>
}
