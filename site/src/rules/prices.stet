// The price list, with its age and membership rates.
import json { Json }
import ./money { Cents }
import ./trail { Place }

pub type Age = Int where 0 <= it <= 120, "Give an age from 0 to 120."

// `fee` is a year's membership of the club.
pub table Band | label: Str    | ages: Str | fee: Cents {
  infant       | "Small child" | "0–5"     | 1200
  child        | "Child"       | "6–14"    | 2400
  youth        | "Youth"       | "15–25"   | 5200
  adult        | "Adult"       | "26–64"   | 7500
  senior       | "Senior"      | "65+"     | 5800
}

pub table band_for(age: Age) -> Band {
  0..=5   => :infant
  6..=14  => :child
  15..=25 => :youth
  26..=64 => :adult
  else    => :senior
}

// At any one place, a walker has at most one item from each slot.
pub type Slot =
  | ride
  | lunch
  | bed
  | shower
  | soup
  | main
  | dessert
  | drink
  | breakfast
  | picnic
  | board
  | tax

// `base` is what an adult guest pays at valley prices, and `club_off` is a member's discount in
// percent.
pub table Item | title: Str       | slot: Slot | base: Cents | club_off: Int {
  cable_car    | "Cable car"      | :ride      | 2000        | 20
  cheese_board | "Brettljause"    | :lunch     | 1200        | 0
  pancakes     | "Kaiserschmarrn" | :lunch     | 1400        | 0
  bunk         | "Bunk"           | :bed       | 2800        | 50
  room         | "Bed in a room"  | :bed       | 4200        | 25
  half_board   | "Half board"     | :board     | 4400        | 0
  full_board   | "Full board"     | :board     | 5200        | 0
  soup         | "Dumpling soup"  | :soup      | 600         | 0
  stew         | "Climber's stew" | :main      | 1200        | 25
  spaetzle     | "Käsespätzle"    | :main      | 1500        | 0
  goulash      | "Goulash"        | :main      | 1900        | 0
  strudel      | "Apple strudel"  | :dessert   | 600         | 0
  breakfast    | "Breakfast"      | :breakfast | 1400        | 0
  packed_lunch | "Packed lunch"   | :picnic    | 900         | 0
  drink        | "Drink"          | :drink     | 400         | 0
  shower       | "Hot shower"     | :shower    | 400         | 0
  visitor_tax  | "Visitor's tax"  | :tax       | 250         | 0
}

pub Slot is Json
pub Item is Json

pub table sells(place: Place, item: Item) -> Bool {
  :steinkar              | :shower or :room           => false
  :eissee or :mariabrunn | :full_board                => false
  :adlerhorst            | :stew                      => false
  _                      | :cable_car                 => place.kind == :lift
  _                      | :cheese_board or :pancakes => place.kind == :dairy
  _                      | :drink                     => place.kind == :dairy or place.has_beds()
  _                      | _                          => place.has_beds()
}

// How much of the adult price an age band pays, in percent.
table age_percent(band: Band, slot: Slot) -> Int {
  _       | :shower or :drink     => 100
  :infant | :ride or :bed or :tax => 0
  :infant | _                     => 40
  :child  | :tax                  => 0
  :child  | :ride or :bed         => 50
  :child  | _                     => 70
  :youth  | :ride or :bed         => 75
  :senior | :ride                 => 80
  _       | _                     => 100
}

// Takes a percentage of a price, to the nearest ten cents.
fn percent_of(cents: Cents, percent: Int) -> Cents { (cents * percent + 500) / 1000 * 10 }

// Packages and the tax are the same all along the trail.
fn adult_price(place: Place, item: Item) -> Cents {
  if item.slot is :board | :tax { item.base } else { percent_of(item.base, place.level) }
}

pub fn guest_price(place: Place, item: Item, band: Band) -> Cents {
  percent_of(adult_price(place, item), age_percent(band, item.slot))
}

pub fn discount_percent(place: Place, item: Item) -> Int {
  if place.is_club { item.club_off } else { 0 }
}

// What the club promises its members. It's written out apart from the `club_off` column, so that a
// slip in that column is caught.
pub spec fn is_eligible(place: Place, item: Item) -> Bool {
  place.is_club and item is :bunk | :room | :stew | :cable_car
}

// All that a price may depend on about the person who pays it.
pub data Rate { band: Band, is_member: Bool }

pub fn price(place: Place, item: Item, rate: Rate) -> Cents {
  spec as_guest = guest_price(place, item, rate.band)
  claim result <= as_guest
  claim (result < as_guest) == (rate.is_member and is_eligible(place, item) and as_guest > 0)

  full = guest_price(place, item, rate.band)
  percent_off = if rate.is_member { discount_percent(place, item) } else { 0 }
  full - percent_of(full, percent_off)
}
