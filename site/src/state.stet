// The trip that's being planned, which is kept in the browser.
import storage
import extra/undo
import ./rules/budget { budget_for }
import ./rules/sample { sample_trip }
import ./rules/trip { Trip }

var history = undo.History<Trip>.new(max_steps: 100)

// Once another tab has changed the trip, an Undo here would erase its work.
live saved = storage.slot("trip", sample_trip(), on.outside_change: @history.clear())

pub live trip = @saved.value
pub live budget = budget_for(@trip)
pub live can_undo = @history.can_undo()
pub live can_redo = @history.can_redo()

// Every change to the trip comes through here, as one step that can be undone.
pub fn change(make_change: fn(edit Trip)) {
  var changed = copy @trip
  @history.change(edit changed, make_change)
  @saved.set(changed)
}

pub fn undo_change() {
  var changed = copy @trip
  if @history.undo(edit changed) { @saved.set(changed) }
}

pub fn redo_change() {
  var changed = copy @trip
  if @history.redo(edit changed) { @saved.set(changed) }
}
