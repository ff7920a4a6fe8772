// Everything that the family has decided. The page saves this, and works out all the rest.
import json { Json }
import time
import ./trail { Place, Section, whole_trail }
import ./walker { Walker }

// An amount that somebody typed, in cents. The limit keeps every total far from overflowing.
pub type Amount = Int where 0 <= it <= 100_000_00

// `limit` is the most that the family's cards can take from one machine.
pub data Wallet { in_pocket: Amount = 0, reserve: Amount = 150_00, limit: Amount = 1000_00 }

// An expense that isn't on the price list.
pub data Extra { key id: Int, place: Place, title: Text, amount: Amount }

pub data Trip {
  walkers: List<Walker> = [],
  section: Section = whole_trail,
  first_day: time.Date? = none,
  extras: List<Extra> = [],
  wallet: Wallet = Wallet {},
  broken_machines: Set<Place> = Set(),
  broken_readers: Set<Place> = Set(),
}

pub Trip is Json

pub fn Trip.is_cash_only(self, place: Place) -> Bool {
  not place.takes_cards or @broken_readers.has(place)
}

pub fn Trip.can_withdraw(self, place: Place) -> Bool {
  place.is_village() and not @broken_machines.has(place)
}

// The fees are paid to the club before the walk, so they never come out of the cash.
pub fn Trip.fees(self) -> Int { @walkers.sum(walker => walker.fee_due()) }
