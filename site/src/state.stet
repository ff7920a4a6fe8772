// The trip that's being planned, which is kept in the browser.
import storage
import extra/undo
import widgets/toasts
import ./rules/budget { budget_for }
import ./rules/sample { sample_trip }
import ./rules/trip { Trip }

var history = undo.History<Trip>.new(max_steps: 100)

// Once another tab has changed the trip, an Undo here would erase its work.
live saved = storage.slot("trip", sample_trip(), on.outside_change: @history.clear())

pub live trip = @saved.value
pub live is_unreadable = @saved.is_unreadable
pub live budget = budget_for(@trip)
pub live can_undo = @history.can_undo()
pub live can_redo = @history.can_redo()

// Every change to the trip comes through here, as one step that can be undone. Returns false if it
// wasn't made, so that a form can keep what was typed.
pub fn change(make_change: fn(edit Trip)) -> ignorable Bool {
  var changed = copy @trip
  @history.change(edit changed, make_change)
  save(changed)
}

pub fn undo_change() {
  var changed = copy @trip
  if @history.undo(edit changed) { save(changed) }
}

pub fn redo_change() {
  var changed = copy @trip
  if @history.redo(edit changed) { save(changed) }
}

// A tab that was frozen may be showing an old trip. A press there was meant for that one, and in
// the newer trip it could reach a different walker, so it's turned down and not merged.
fn save(changed: Trip) -> ignorable Bool {
  shown = copy @trip
  is_saved = @saved.change(newest => {
    if newest != shown { return false }
    newest = changed
    true
  })

  if not is_saved {
    @history.clear()
    toasts.show(
      "The plan was changed in another tab, and this is the latest. Please make your change again.",
      kind: :warning,
    )
  }

  is_saved
}
