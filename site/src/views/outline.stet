// The shapes in the picture of the walk: the ground, and under it the cash in hand.
import ../rules/budget { Budget }
import ../rules/trail { Place, Section }

pub const width = 1200
pub const ground_bottom = 215
pub const cash_bottom = 345
const cash_height = 80
const margin = 55

pub data Point { x: Int, y: Int }

// The high points between the places. They cost nothing, so only the picture knows of them.
pub table Summit | title: Str       | km: Int | meters: Int {
  scharte        | "Kalte Scharte"  | 16      | 2620
  rauchkogel     | "Rauchkogel"     | 28      | 2760
  tannkopf       | "Tannkopf"       | 48      | 2380
  gamsgrat       | "Hoher Gamsgrat" | 56      | 3010
  steinjoch      | "Steinjoch"      | 65      | 2600
  wetterkreuz    | "Wetterkreuz"    | 92      | 2640
}

pub fn x_at(section: Section, km: Int) -> Int {
  margin + (km - section.start.km) * (width - 2 * margin) / (section.finish.km - section.start.km)
}

pub fn y_at(meters: Int) -> Int { ground_bottom - (meters - 480) / 14 }

pub fn ground(section: Section) -> List<Point> {
  heights = Place.all.map(it => (it.km, it.meters)) + Summit.all.map(it => (it.km, it.meters))
  walked = heights.filter(((km, _)) => section.start.km <= km <= section.finish.km).sorted()
  ridge = walked.map(((km, meters)) => Point { x: x_at(section, km), y: y_at(meters) })
  [Point { x: 0, y: ground_bottom }, Point { x: 0, y: y_at(section.start.meters) }]
    + roughened(ridge)
    + [Point { x: width, y: y_at(section.finish.meters) }, Point { x: width, y: ground_bottom }]
}

// Puts two small kinks in each slope, so that it looks like a mountain and not a graph.
fn roughened(ridge: [Point]) -> List<Point> {
  var points = List<Point>()
  for i, to in ridge {
    if i > 0 {
      from = ridge[i - 1]
      kink = 2 + i * 5 % 4
      points.push(Point { x: (2 * from.x + to.x) / 3, y: (2 * from.y + to.y) / 3 + kink })
      points.push(Point { x: (from.x + 2 * to.x) / 3, y: (from.y + 2 * to.y) / 3 - kink / 2 })
    }

    points.push(to)
  }

  points
}

// The most that's ever carried fills the chart's height.
pub fn cash_y(budget: Budget, cents: Int) -> Int {
  cash_bottom - cents * cash_height / max(1, budget.most_carried())
}

// The cash steps up at each withdrawal, and down at each bill.
pub fn cash_steps(section: Section, budget: Budget) -> List<Point> {
  var points = List<Point>(), y = cash_bottom
  for visit in budget.visits {
    x = x_at(section, visit.bill.halt.place.km)
    points.push(Point { x, y })
    points.push(Point { x, y: cash_y(budget, visit.cash_before_paying()) })
    y = cash_y(budget, visit.cash_left)
    points.push(Point { x, y })
  }

  points + [Point { x: x_at(section, section.finish.km), y: cash_bottom }]
}

pub fn svg_points(points: [Point]) -> Text { points.map(it => "{it.x},{it.y}").join(" ") }
