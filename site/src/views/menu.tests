import test_tabs { BoundingBox, BrowserTab, css }
import ../helpers { open_trip }
import ../rules/sample { sample_trip, usual_items }
import ../rules/trip { Trip }

with test_tabs

test "each pick shows the whole of a long name, with four walkers or seven" {
  set_time_limit(120s)
  var trip = sample_trip()
  for i, name in ["Anna", "Maximilian", "Maximiliane", "Wolfeschlegelsteinha"] {
    trip.walkers[i].name = name
  }

  for i, name in ["Oma", "Opa", "Konstantin"][..each(0, 3)] {
    trip.add_walker(i + 1, name, 70, usual_items)
  }

  tab = open_trip(trip)
  tab.click("Days")
  for width in [320, 360, 1280] {
    tab.resize(width, 800)
    expect tab.texts(css("[aria-label=Sonnbahn] .pick > *"))[..8] == [
      "Anna", "€24.00", "Maximilian", "€24.00", "Maximiliane", "€18.00", "Wolfeschlegelsteinha",
      "€12.00",
    ]
    expect not tab.overflows_horizontally(css(".pick, .pick > *"))
    expect not tab.overflows_horizontally(css("html"))
  }
}

fn holds(outer: BoundingBox, inner: BoundingBox) -> Bool {
  outer.x <= inner.x
    and inner.x + inner.width <= outer.x + outer.width
    and outer.y <= inner.y
    and inner.y + inner.height <= outer.y + outer.height
}

fn expect_apart(boxes: [BoundingBox]) {
  for i, box in boxes { expect not boxes[..i].any(earlier => earlier.overlaps(box)) }
}

fn expect_whole_picks(tab: BrowserTab) {
  expect not tab.overflows_horizontally(css("html, .menu, .item, .picks, .pick, .pick > *"))
  expect_apart(tab.bounding_boxes(css(".item-title, .item button")))
  parts = tab.bounding_boxes(css(".pick > *"))
  for i, pick in tab.bounding_boxes(css(".pick")) {
    (name, price) = (parts[2 * i], parts[2 * i + 1])
    expect holds(pick, name) and holds(pick, price) and not name.overlaps(price)
  }
}

// Most of these are as long as the form allows, and the last has the widest character there is.
const hard_names: List<Text> = [
  "W".repeat(20),
  "Al",
  "Anna Maria Elisabeth",
  "Maximiliane",
  "山".repeat(20),
  "i".repeat(20),
  "﷽".repeat(20),
]

test "no name is cut and nothing overlaps, for any size of family or of window" {
  set_time_limit(240s)
  var trip = Trip {}
  for i, name in hard_names[..each(1, 2, 4, 7)] {
    trip.add_walker(i + 1, name, 30, usual_items + [:strudel])
  }

  tab = open_trip(trip)
  tab.click("Days")

  // The layout changes between 704 and 705, and between 959 and 960.
  for width in [320, 360, 500, 704, 705, 959, 960, 1280, 1920] {
    tab.resize(width, 800)
    expect_whole_picks(tab)
  }

  tab.resize(320, 800)
  for screen in ["Family", "Days", "Club", "Cash", "Bills"] {
    tab.click(screen)
    expect not tab.overflows_horizontally(css("html, .who, .verdicts h3, .packages td, .entry"))
  }
}
