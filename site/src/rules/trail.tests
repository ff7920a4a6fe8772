test "the places are in walking order" {
  for i in 1..Place.all.size {
    (before, after) = (Place.all[i - 1], Place.all[i])
    expect before.km < after.km
    expect after.day - before.day is 0 | 1
  }
}

test "the cards, the machines and the club's rates are where they belong" {
  expect Place.all.filter(place => place.takes_cards)
    == [:sankt_orth, :sonnbahn, :eissee, :obertann, :enzianalm, :kreuzbahn, :bad_auen]
  expect villages == [:sankt_orth, :obertann, :mariabrunn, :bad_auen]
  expect Place.all.filter(place => place.is_club)
    == [:sonnbahn, :gamsblick, :eissee, :steinkar, :dreiseen]
}
