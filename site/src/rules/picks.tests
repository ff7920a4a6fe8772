import ./section { whole_trail }

test "a night always has a bed and the tax" {
  expect Picks().at(arrival(:eissee)) == [:bunk, :visitor_tax]
  expect Picks().at(arrival(:seealm)).is_empty()
}

test "an item replaces the other in its slot, at that place alone" {
  var picks = Picks.everywhere([:stew])
  picks.set(arrival(:eissee), :goulash, true)
  picks.set(arrival(:eissee), :room, true)
  expect picks.at(arrival(:eissee)) == [:room, :goulash, :visitor_tax]
  expect picks.at(arrival(:gamsblick)) == [:bunk, :stew, :visitor_tax]
}

test "turning down one dish leaves the one that was chosen" {
  var picks = Picks.everywhere([:stew])
  picks.set(arrival(:eissee), :goulash, false)
  expect picks.wants(arrival(:eissee), :stew)
  picks.set(arrival(:eissee), :stew, false)
  expect not picks.wants(arrival(:eissee), :stew)
}

test "what a place doesn't sell can't be picked there" {
  picks = Picks.everywhere([:room, :shower, :spaetzle, :stew])
  expect picks.at(arrival(:steinkar)) == [:bunk, :stew, :visitor_tax]
  expect picks.at(arrival(:adlerhorst)) == [:room, :spaetzle, :shower, :visitor_tax]
}

test "repeating a night leaves alone what one of the two places doesn't sell" {
  var picks = Picks.everywhere([:soup, :goulash, :shower])
  picks.set(arrival(:steinkar), :stew, true)
  picks.set(arrival(:steinkar), :soup, false)
  picks.repeat_nightly(arrival(:steinkar), whole_trail)
  expect picks.at(arrival(:eissee)) == [:bunk, :stew, :shower, :visitor_tax]
  expect picks.at(arrival(:adlerhorst)) == [:bunk, :goulash, :shower, :visitor_tax]
}

test "each night at a place has its own picks" {
  var picks = Picks.everywhere([:stew])
  (second, third) = (Halt { place: :eissee, days_in: 1 }, Halt { place: :eissee, days_in: 2 })
  picks.set(second, :goulash, true)
  picks.set(third, :room, true)
  expect picks.at(arrival(:eissee)) == [:bunk, :stew, :visitor_tax]
  expect picks.at(second) == [:bunk, :goulash, :visitor_tax]
  expect picks.at(third) == [:room, :visitor_tax]
}

test "a repeated night is matched in all that both places offer, but for a pick that it lacks" (
  everywhere: List<Item>,
  here_and_there: List<(Halt, Item)>,
  section: Section,
) {
  var before = Picks.everywhere(everywhere)
  for (halt, item) in here_and_there { before.set(halt, item, true) }
  nights = section.nights()
  for model in nights {
    var after = copy before
    after.repeat_nightly(model, section)
    for night in nights {
      for item in Item.all.filter(it => sells(model.place, it) and sells(night.place, it)) {
        picked = before.at(model).first_where(it => it.slot == item.slot) else item
        if not sells(night.place, picked) or (item == :bunk and not sells(model.place, :room)) {
          continue
        }

        is_kept = before.at(night).any(it => it.slot == item.slot and not sells(model.place, it))
        expect after.wants(night, item) == before.wants(if is_kept { night } else { model }, item)
      }
    }
  }
}
