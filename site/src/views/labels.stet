// Small labels that several screens share.
import icons { Icon }
import locale
import ../rules/section { Halt, Section }
import ../rules/trip { Trip }

pub view Payment(is_cash_only: Bool) {
  if is_cash_only {
    <span class="badge warning"><Icon name={icons.banknote}/>"Cash only"</span>
  } else {
    <span class="badge"><Icon name={icons.credit_card}/>"Card"</span>
  }
}

pub fn day_label(trip: Trip, day: Int) -> Text {
  date = trip.date_of(day) else return "Day {day}"
  "Day {day} · {locale.date(date, :month_and_day)}"
}

pub fn day_route(trip: Trip, day: Int) -> Text {
  (from, to) = (trip.section.end_of(day - 1).place, trip.section.end_of(day).place)
  if trip.section.is_rest_day(day) { "Rest day · {to.title}" } else { "{from.title} → {to.title}" }
}

// The place, and the day too if there are several nights there.
pub fn night_label(section: Section, night: Halt) -> Text {
  if section.nights_at(night.place) == 1 { return night.place.title }
  "{night.place.title} on day {section.day_of(night)}"
}
