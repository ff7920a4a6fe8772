// Which screen and which day are showing.
import ./state

// `invitation` is on the button that leads to a screen from the one before it.
pub table Screen | title: Str | needs_walkers: Bool | invitation: Str? {
  family         | "Family"   | false               | none
  days           | "Days"     | true                | "Pick beds and meals"
  club           | "Club"     | true                | "See whose membership pays"
  cash           | "Cash"     | true                | "Work out the cash"
  bills          | "Bills"    | true                | "See the bills to print"
  prices         | "Prices"   | false               | none
}

pub var screen = Screen.family
var chosen_day = 1

// The walk may have been shortened since a day was chosen.
pub live day = min(@chosen_day, state.trip.section.day_count())

pub fn show(chosen: Screen) {
  @screen = chosen
  Window.scroll_into_view("top-of-screens")
}

pub fn choose_day(number: Int) { @chosen_day = number }

pub fn show_day(number: Int) {
  choose_day(number)
  show(:days)
}
