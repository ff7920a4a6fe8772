import ./trail { whole_trail }

test "a night always has a bed and the tax" {
  expect Picks().at(:eissee) == [:bunk, :visitor_tax]
  expect Picks().at(:seealm).is_empty()
}

test "an item replaces the other in its slot, at that place alone" {
  var picks = Picks.everywhere([:stew])
  picks.set(:eissee, :goulash, true)
  picks.set(:eissee, :room, true)
  expect picks.at(:eissee) == [:room, :goulash, :visitor_tax]
  expect picks.at(:gamsblick) == [:bunk, :stew, :visitor_tax]
}

test "turning down one dish leaves the one that was chosen" {
  var picks = Picks.everywhere([:stew])
  picks.set(:eissee, :goulash, false)
  expect picks.wants(:eissee, :stew)
  picks.set(:eissee, :stew, false)
  expect not picks.wants(:eissee, :stew)
}

test "what a place doesn't sell can't be picked there" {
  picks = Picks.everywhere([:room, :shower, :spaetzle, :stew])
  expect picks.at(:steinkar) == [:bunk, :stew, :visitor_tax]
  expect picks.at(:adlerhorst) == [:room, :spaetzle, :shower, :visitor_tax]
}

test "repeating a night leaves alone what one of the two places doesn't sell" {
  var picks = Picks.everywhere([:soup, :goulash, :shower])
  picks.set(:steinkar, :stew, true)
  picks.set(:steinkar, :soup, false)
  picks.repeat_nightly(:steinkar, whole_trail)
  expect picks.at(:eissee) == [:bunk, :stew, :shower, :visitor_tax]
  expect picks.at(:adlerhorst) == [:bunk, :goulash, :shower, :visitor_tax]
}

test "after a night is repeated, each night matches it in all that both places offer" (
  everywhere: List<Item>,
  here_and_there: List<(Place, Item)>,
  section: Section,
) {
  var before = Picks.everywhere(everywhere)
  for (place, item) in here_and_there { before.set(place, item, true) }
  nights = section.places().filter(place => place.has_beds())
  for model in nights {
    var after = copy before
    after.repeat_nightly(model, section)
    for night in nights {
      for item in Item.all.filter(it => sells(model, it) and sells(night, it)) {
        picked = before.at(model).first_where(it => it.slot == item.slot) else item
        if not sells(night, picked) or (item == :bunk and not sells(model, :room)) { continue }
        expect after.wants(night, item) == before.wants(model, item)
      }
    }
  }
}
