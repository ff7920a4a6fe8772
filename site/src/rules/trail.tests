test "the places are in walking order" {
  for i in 1..Place.all.size {
    (before, after) = (Place.all[i - 1], Place.all[i])
    expect before.km < after.km
    expect after.day - before.day is 0 | 1
  }
}

test "every day but the last ends at its only beds" {
  for day in 1..whole_trail.day_count() {
    expect whole_trail.places_on(day).filter(place => place.has_beds()) == [whole_trail.end_of(day)]
  }
}

test "a section counts its days from its own start" {
  section = Section { start: :obertann, finish: :mariabrunn }
  expect section.day_count() == 3
  expect section.places_on(1) == [:tannbahn, :hochalm, :adlerhorst]
  expect section.end_of(0) == :obertann
  expect section.end_of(3) == :mariabrunn
  expect not section.places().has(:obertann)
}

test "the cards, the machines and the club's rates are where they belong" {
  expect Place.all.filter(place => place.takes_cards)
    == [:sankt_orth, :sonnbahn, :eissee, :obertann, :enzianalm, :kreuzbahn, :bad_auen]
  expect villages == [:sankt_orth, :obertann, :mariabrunn, :bad_auen]
  expect Place.all.filter(place => place.is_club)
    == [:sonnbahn, :gamsblick, :eissee, :steinkar, :dreiseen]
}
