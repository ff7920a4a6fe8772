// The shapes in the picture of the walk: the ground, and under it the cash in hand.
import ../rules/budget { Budget }
import ../rules/section { Halt, Section }
import ../rules/trail { Place }

pub const width = 1200
pub const ground_bottom = 215
pub const cash_bottom = 345
const cash_height = 80
const margin = 55

// A rest day is drawn as a level stretch, about as long as a day's walk. The morning after a stay
// is a little way into its day, short of the first place.
const rest_km = 10
const morning_km = 2

pub data Point { x: Int, y: Int }

// The high points between the places. They cost nothing, so only the picture knows of them.
pub table Summit | title: Str       | km: Int | meters: Int {
  scharte        | "Kalte Scharte"  | 16      | 2620
  rauchkogel     | "Rauchkogel"     | 28      | 2760
  tannkopf       | "Tannkopf"       | 48      | 2380
  gamsgrat       | "Hoher Gamsgrat" | 56      | 3010
  steinjoch      | "Steinjoch"      | 65      | 2600
  wetterkreuz    | "Wetterkreuz"    | 92      | 2640
}

// Where this point of the trail is reached, or a point `further` on in the picture.
pub fn x_at(section: Section, km: Int, further: Int = 0) -> Int {
  length = drawn_km(section, section.finish.km) + rest_km * section.rest_days_at(section.finish)
  margin + (drawn_km(section, km) + further) * (width - 2 * margin) / length
}

fn drawn_km(section: Section, km: Int) -> Int {
  rested = Place.all.sum(place => if place.km < km { section.rest_days_at(place) } else { 0 })
  km - section.start.km + rest_km * rested
}

pub fn x_of(section: Section, halt: Halt) -> Int {
  rested = min(halt.days_in, section.rest_days_at(halt.place))
  walked = if section.is_morning_after(halt) { morning_km } else { 0 }
  x_at(section, halt.place.km, further: rest_km * rested + walked)
}

pub fn x_at_end(section: Section, day: Int) -> Int { x_of(section, section.end_of(day)) }

pub fn y_at(meters: Int) -> Int { ground_bottom - (meters - 480) / 14 }

pub fn ground(section: Section) -> List<Point> {
  places = section.halts()
    .filter(it => not section.is_morning_after(it))
    .map(it => (x_of(section, it), it.place.meters))
  summits = Summit.all.filter(it => section.start.km < it.km < section.finish.km)
  heights = places + summits.map(it => (x_at(section, it.km), it.meters))
  ridge = heights.sorted().map(((x, meters)) => Point { x, y: y_at(meters) })
  [Point { x: 0, y: ground_bottom }, Point { x: 0, y: y_at(section.start.meters) }]
    + roughened(ridge)
    + [Point { x: width, y: y_at(section.finish.meters) }, Point { x: width, y: ground_bottom }]
}

// Puts two small kinks in each slope, so that it looks like a mountain and not a graph.
fn roughened(ridge: [Point]) -> List<Point> {
  var points = List<Point>()
  for i, to in ridge {
    if i > 0 and ridge[i - 1].y != to.y {
      from = ridge[i - 1]
      kink = 2 + i * 5 % 4
      points.push(Point { x: (2 * from.x + to.x) / 3, y: (2 * from.y + to.y) / 3 + kink })
      points.push(Point { x: (from.x + 2 * to.x) / 3, y: (from.y + 2 * to.y) / 3 - kink / 2 })
    }

    points.push(to)
  }

  points
}

// The most that's ever carried fills the chart's height.
pub fn cash_y(budget: Budget, cents: Int) -> Int {
  cash_bottom - cents * cash_height / max(1, budget.most_carried())
}

// The cash steps up at each withdrawal, and down at each bill.
pub fn cash_steps(section: Section, budget: Budget) -> List<Point> {
  var points = List<Point>(), y = cash_bottom
  for visit in budget.visits {
    x = x_of(section, visit.bill.halt)
    points.push(Point { x, y })
    points.push(Point { x, y: cash_y(budget, visit.cash_before_paying()) })
    y = cash_y(budget, visit.cash_left)
    points.push(Point { x, y })
  }

  points + [Point { x: x_at_end(section, section.day_count()), y: cash_bottom }]
}

// A stay's withdrawals are too close for a label each, so their total goes above them all.
pub fn above_withdrawals(section: Section, budget: Budget, village: Place) -> Point {
  made = budget.visits.filter(visit => visit.bill.halt.place == village and visit.withdrawal > 0)
  most = made.map(visit => visit.cash_before_paying()).max() else panic("nothing is withdrawn")
  Point {
    x: made.sum(visit => x_of(section, visit.bill.halt)) / made.size,
    y: cash_y(budget, most) - 6,
  }
}

pub fn svg_points(points: [Point]) -> Text { points.map(it => "{it.x},{it.y}").join(" ") }
