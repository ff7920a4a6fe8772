test "every day but the last ends at its only beds" {
  for day in 1..whole_trail.day_count() {
    expect whole_trail.halts_on(day).filter(halt => whole_trail.is_night(halt))
      == [whole_trail.end_of(day)]
  }
}

test "a section counts its days from its own start" {
  section = Section { start: :obertann, finish: :mariabrunn }
  expect section.day_count() == 3
  expect section.halts_on(1).map(halt => halt.place)
    == [:obertann, :tannbahn, :hochalm, :adlerhorst]
  expect section.end_of(0) == arrival(:obertann)
  expect section.end_of(3) == arrival(:mariabrunn)
  expect not section.places_after_start().has(:obertann)
}

fn days_of(section: Section) -> List<Text> {
  List.filled_by(section.day_count(), i => {
    end = section.end_of(i + 1).place.name
    if section.is_rest_day(i + 1) { "rest at {end}" } else { "to {end}" }
  })
}

test "each extra night adds a rest day, but not where the walk starts or doesn't reach" {
  var section = Section { start: :obertann, finish: :mariabrunn }
  for place in [Place.eissee, :obertann, :adlerhorst, :dreiseen] {
    section.chosen_nights[place] = 3
  }

  section.chosen_nights[:mariabrunn] = 2
  expect days_of(section) == [
    "to adlerhorst", "rest at adlerhorst", "rest at adlerhorst",
    "to steinkar", "to mariabrunn", "rest at mariabrunn",
  ]
  expect section.nights().size == 6
}

test "walking on past an inn with no night gives it one, however the walk is lengthened" {
  var section = Section { start: :sankt_orth, finish: :obertann }
  section.chosen_nights[:obertann] = 0
  expect section.nights_at(:obertann) == 0 and section.day_count() == 3
  longer = each(section.ending_at(:mariabrunn), section.starting_at(:obertann))
  expect longer.starting_at(:sankt_orth).ending_at(:obertann).nights_at(:obertann) == 1
}

test "a walk that's shortened and put back ends as it did, with no night" {
  var section = Section { start: :sankt_orth, finish: :mariabrunn }
  section.chosen_nights[:mariabrunn] = 0
  expect section.ending_at(:obertann).ending_at(:mariabrunn).nights_at(:mariabrunn) == 0
  expect section.starting_at(:obertann).nights_at(:mariabrunn) == 0
}

test "a village's machine is there on arrival, on rest days and on the morning after" {
  var section = Section { start: :sankt_orth, finish: :mariabrunn }
  (section.chosen_nights[:obertann], section.chosen_nights[:mariabrunn]) = (2, 2)
  in_villages = section.halts().filter(halt => halt.place.is_village())
  expect in_villages.map(halt => (halt.place, section.day_of(halt))) == [
    (:sankt_orth, 1),
    (:obertann, 3), (:obertann, 4), (:obertann, 5),
    (:mariabrunn, 7), (:mariabrunn, 8),
  ]
}
