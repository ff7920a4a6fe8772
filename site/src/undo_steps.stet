// The steps that Undo and Redo go through.
import extra/undo
import ./rules/trip { Trip }

// A step that's being typed stays open, since the typing may end where it began. It's then no step,
// and mustn't have cost the oldest one, or those that could be redone.
pub type Steps { closed: undo.History<Trip>, open_since: Trip? = none }

pub fn Steps.new() -> Steps { Steps { closed: undo.History<Trip>.new(max_steps: 100) } }

pub fn Steps.can_undo(self, now: Trip) -> Bool { @closed.can_undo() or @has_open_step(now) }

pub fn Steps.can_redo(self, now: Trip) -> Bool { @closed.can_redo() and not @has_open_step(now) }

fn Steps.has_open_step(self, now: Trip) -> Bool { @open_since is some(before) and before != now }

// Makes a change as part of the open step, or opens one for it.
pub fn Steps.add_to_open_step(edit self, edit trip: Trip, make_change: fn(edit Trip)) {
  if @open_since is none { @open_since = trip }
  make_change(edit trip)
}

pub fn Steps.close_step(edit self, now: Trip) {
  if @open_since.take() is some(before) and before != now { @closed.record(before) }
}

// This is the only way to the history, so nothing is added, undone or redone past an open step.
pub fn Steps.history(edit self, now: Trip) -> edit undo.History<Trip> {
  @close_step(now)
  @closed
}
