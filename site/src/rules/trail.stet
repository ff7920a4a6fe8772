// The Gamsgrat Trail, which is made up: its places, in the order that a walker reaches them.
import json { Json }

pub table Kind | label: Str {
  trailhead    | "Village"
  village      | "Village inn"
  hut          | "Hut"
  dairy        | "Alpine dairy"
  lift         | "Cable car"
}

// `day` counts from the start of the whole trail. `level` is a place's prices as a percentage of
// the valley's, since supplies cost more the higher they're flown.
pub table Place | title: Str | kind: Kind | day: Int | km: Int | meters: Int | level: Int
    | takes_cards: Bool | is_club: Bool {
  sankt_orth | "St. Orth"      | :trailhead | 0 | 0   | 820  | 100 | true  | false
  sonnbahn   | "Sonnbahn"      | :lift      | 1 | 3   | 1560 | 120 | true  | true
  zirbenalm  | "Zirbenalm"     | :dairy     | 1 | 7   | 1790 | 100 | false | false
  gamsblick  | "Gamsblick Hut" | :hut       | 1 | 12  | 2180 | 105 | false | true
  seealm     | "Seealm"        | :dairy     | 2 | 20  | 1960 | 110 | false | false
  eissee     | "Eissee Hut"    | :hut       | 2 | 25  | 2410 | 115 | true  | true
  moosalm    | "Moosalm"       | :dairy     | 3 | 33  | 1650 | 95  | false | false
  obertann   | "Obertann"      | :village   | 3 | 38  | 1040 | 100 | true  | false
  tannbahn   | "Tannbahn"      | :lift      | 4 | 41  | 1720 | 80  | false | false
  hochalm    | "Hochalm"       | :dairy     | 4 | 45  | 1930 | 105 | false | false
  adlerhorst | "Adlerhorst"    | :hut       | 4 | 50  | 2320 | 110 | false | false
  steinkar   | "Steinkar Hut"  | :hut       | 5 | 62  | 2560 | 125 | false | true
  birkenalm  | "Birkenalm"     | :dairy     | 6 | 70  | 1710 | 100 | false | false
  mariabrunn | "Mariabrunn"    | :village   | 6 | 75  | 1120 | 90  | false | false
  enzianalm  | "Enzianalm"     | :dairy     | 7 | 81  | 1740 | 100 | true  | false
  dreiseen   | "Dreiseen Hut"  | :hut       | 7 | 87  | 2240 | 110 | false | true
  kreuzbahn  | "Kreuzbahn"     | :lift      | 8 | 96  | 1850 | 110 | true  | false
  bad_auen   | "Bad Auen"      | :trailhead | 8 | 100 | 760  | 100 | true  | false
}

pub Place is Json

// Every village has a cash machine, and nowhere else does.
pub fn Place.is_village(self) -> Bool { @kind is :trailhead | :village }

pub fn Place.has_beds(self) -> Bool { @kind is :hut | :village }

pub const villages: List<Place> = Place.all.filter(place => place.is_village())
