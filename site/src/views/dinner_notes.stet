// Says who has no main dish, and where.
import locale
import ../rules/dinners { Gap, dinner_gaps }
import ../rules/section { Halt, Section }
import ../state
import ./labels { night_label }

fn who_and_where(section: Section, gap: Gap) -> Text {
  nights = gap.halts.map(night => night_label(section, night))
  "for {locale.list(gap.names)} at {locale.list(nights)}"
}

pub view DinnerNote(halts: List<Halt>) {
  live gaps = dinner_gaps(state.trip.walkers, halts)

  if @gaps.is_empty() { return }
  <p class="alert warning dinner-note" role="note">
    "No main dish is picked {@gaps.map(gap => who_and_where(state.trip.section, gap)).join("; ")}. "
    "The plan has no money for what isn't picked."
  </p>
}
