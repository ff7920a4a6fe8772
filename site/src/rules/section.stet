// The family's route: the section of the trail that they walk, and their nights and days along it.
import json { Json }
import ./trail { Place }

pub const max_nights = 3

// The days since a place was reached, up to the morning after the longest stay.
pub type DaysIn = Int where 0 <= it <= max_nights

// One day at one place. Picks, expenses and bills each belong to a halt.
pub data Halt { place: Place, days_in: DaysIn }

pub Halt is Json

pub fn arrival(place: Place) -> Halt { Halt { place, days_in: 0 } }

pub fn Halt.is_before(self, other: Halt) -> Bool {
  @place.km < other.place.km or (@place == other.place and @days_in < other.days_in)
}

pub type Nights = Int where 0 <= it <= max_nights

// The part of the trail that's walked, from one village to a later one, and how long each stay is.
// `chosen_nights` also remembers the places that a shorter walk leaves out.
pub data Section { start: Place, finish: Place, chosen_nights: Map<Place, Nights> = Map() }
  where start.is_village() and finish.is_village() and Int(start) < Int(finish)

pub Section is Json

pub const whole_trail = Section { start: :sankt_orth, finish: :bad_auen }

// Every place on the walk, from the first village to the last.
pub fn Section.places(self) -> List<Place> {
  claim every place: Place { result.has(place) == (@start.km <= place.km <= @finish.km) }
  claim every later in 0..result.size {
    every earlier in 0..later { result[earlier].km < result[later].km }
  }

  [@start] + @places_after_start()
}

// The walk sets out in the morning, so nothing on the price list is bought in the first village.
pub fn Section.places_after_start(self) -> List<Place> {
  claim every place: Place { result.has(place) == (@start.km < place.km <= @finish.km) }
  claim every place: Place { result.count(other => other == place) <= 1 }
  claim every later in 0..result.size {
    every earlier in 0..later { result[earlier].km < result[later].km }
  }

  Place.all.filter(place => Int(@start) < Int(place) <= Int(@finish))
}

// It's one night until the family chooses otherwise, and can be none only where the walk ends.
pub fn Section.nights_at(self, place: Place) -> Nights {
  if not place.has_beds() or not (Int(@start) < Int(place) <= Int(@finish)) { return 0 }
  chosen = @chosen_nights.get(place) else 1
  if chosen == 0 and place != @finish { 1 } else { chosen }
}

pub fn Section.rest_days_at(self, place: Place) -> DaysIn { max(0, @nights_at(place) - 1) }

pub fn Section.is_night(self, halt: Halt) -> Bool { halt.days_in < @nights_at(halt.place) }

// The morning that the family walks on from an inn. They owe nothing more, but can use its machine.
pub fn Section.is_morning_after(self, halt: Halt) -> Bool {
  halt.place.is_village() and halt.place != @finish and 0 < halt.days_in == @nights_at(halt.place)
}

// Whether the walkers pay for their picks, from the price list. They do on each night, and at each
// dairy and cable car on the way. A hut or an inn sells only to those who stay the night.
pub fn Section.counts_picks_at(self, halt: Halt) -> Bool {
  if halt.place.has_beds() {
    @is_night(halt)
  } else {
    halt.place != @start and @counts_extras_at(halt)
  }
}

// Whether the family's own expenses are paid. They are on the day that a place is reached and on a
// rest day there, so wherever picks count, and also in the first village and at the finish.
pub fn Section.counts_extras_at(self, halt: Halt) -> Bool {
  Int(@start) <= Int(halt.place) <= Int(@finish) and halt.days_in <= @rest_days_at(halt.place)
}

// Whether the family is at that place on that day at all, even if they pay nothing there.
pub fn Section.includes(self, halt: Halt) -> Bool {
  @counts_extras_at(halt) or @is_morning_after(halt)
}

spec fn are_in_order(halts: [Halt]) -> Bool {
  every later in 0..halts.size {
    every earlier in 0..later { halts[earlier].is_before(halts[later]) }
  }
}

// Each day at each place, in the order that they come.
pub fn Section.halts(self) -> List<Halt> {
  claim every halt: Halt { result.has(halt) == @includes(halt) }
  claim are_in_order(result)

  places = @places()
  var halts = List<Halt>()
  for at, place in places {
    for days_in in 0..=max_nights {
      invariant are_in_order(halts)
      invariant every halt: Halt {
        is_done = places[..at].has(halt.place) or (halt.place == place and halt.days_in < days_in)
        halts.has(halt) == (@includes(halt) and is_done)
      }

      next = Halt { place, days_in }
      if @includes(next) { halts.push(next) }
    }
  }

  halts
}

pub fn Section.halts_with_picks(self) -> List<Halt> {
  @halts().filter(halt => @counts_picks_at(halt))
}

pub fn Section.nights(self) -> List<Halt> {
  claim every halt: Halt { result.has(halt) == @is_night(halt) }

  @halts().filter(halt => @is_night(halt))
}

spec fn nights_before(section: Section, halt: Halt) -> Int {
  on_the_way =
    Place.all.sum(place => if place.km < halt.place.km { section.nights_at(place) } else { 0 })
  on_the_way + halt.days_in
}

// Each rest day moves the later days on. The village at the start belongs to the first day.
pub fn Section.day_of(self, halt: Halt) -> Int {
  claim never panics

  // A new day begins after each night, and at no other time.
  claim if @includes(halt) { result == 1 + nights_before(self, halt) }

  rested =
    Place.all.sum(place => if Int(place) < Int(halt.place) { @rest_days_at(place) } else { 0 })
  max(1, halt.place.day - @start.day + rested + halt.days_in)
}

pub fn Section.day_count(self) -> Int {
  @day_of(Halt { place: @finish, days_in: @rest_days_at(@finish) })
}

pub fn Section.halts_on(self, day: Int) -> List<Halt> {
  @halts().filter(halt => @day_of(halt) == day)
}

// Where a day ends. Day 0 ends where the first day begins.
pub fn Section.end_of(self, day: Int) -> Halt { @halts_on(day).last() else arrival(@start) }

pub fn Section.is_rest_day(self, day: Int) -> Bool { @end_of(day).days_in > 0 }

pub proof fn day_is_on_the_walk(section: Section, halt: Halt) {
  require section.includes(halt)
  claim 1 <= section.day_of(halt) <= section.day_count()
}

// No two nights share a day, and nor do two turns at a cash machine.
pub proof fn days_keep_apart(section: Section, earlier: Halt, later: Halt) {
  require section.includes(earlier) and section.includes(later) and earlier.is_before(later)
  claim if section.is_night(earlier) or (earlier.place.is_village() and later.place.is_village()) {
    section.day_of(earlier) < section.day_of(later)
  }
}

// If the finish would no longer be ahead, the walk goes on to the end of the trail.
pub fn Section.starting_at(self, start: Place) -> Section {
  finish = if Int(start) < Int(@finish) { @finish } else { whole_trail.finish }
  Section { ..@ending_at(finish), start }
}

// Walking on past an inn where no night was chosen makes that one night again.
pub fn Section.ending_at(self, finish: Place) -> Section {
  claim result.start == @start and result.finish == finish
  claim every place: Place {
    chosen = @chosen_nights.get(place) else 1
    (result.chosen_nights.get(place) else 1)
      == (if place.km < finish.km { max(1, chosen) } else { chosen })
  }

  var section = Section { ..copy self, finish }
  section.chosen_nights.retain((place, nights) => nights > 0 or Int(place) >= Int(finish))
  section
}
