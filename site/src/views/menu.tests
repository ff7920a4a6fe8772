import test_tabs { BrowserTab, css }
import ../helpers { open_trip }
import ../rules/sample { sample_trip, usual_items }

with test_tabs

test "each pick shows the whole of a long name, with four walkers or seven" {
  set_time_limit(120s)
  var trip = sample_trip()
  for i, name in ["Anna", "Maximilian", "Maximiliane", "Wolfeschlegelsteinha"] {
    trip.walkers[i].name = name
  }

  for i, name in ["Oma", "Opa", "Konstantin"][..each(0, 3)] {
    trip.add_walker(i + 1, name, 70, usual_items)
  }

  tab = open_trip(trip)
  tab.click("Days")
  for width in [320, 360, 1280] {
    tab.resize(width, 800)
    expect tab.texts(css("[aria-label=Sonnbahn] .pick > *"))[..8] == [
      "Anna", "€24.00", "Maximilian", "€24.00", "Maximiliane", "€18.00", "Wolfeschlegelsteinha",
      "€12.00",
    ]
    expect not tab.overflows_horizontally(css(".pick, .pick > *"))
    expect not tab.overflows_horizontally(css("html"))
  }
}
