// The trip that's being planned, which is kept in the browser.
import storage
import extra/undo
import widgets/toasts
import ./rules/budget { budget_for }
import ./rules/sample { sample_trip }
import ./rules/trip { Trip }

var history = undo.History<Trip>.new(max_steps: 100)

// The trip as it was before the latest typing, until that has become a step in the history.
var before_typing: Trip? = none

// Once another tab has changed the trip, an Undo here would erase its work.
live saved = storage.slot("trip", sample_trip(), on.outside_change: forget_steps())

pub live trip = @saved.value
pub live is_unreadable = @saved.is_unreadable
pub live budget = budget_for(@trip)
live has_typed = @before_typing is some(before) and before != @trip
pub live can_undo = @has_typed or @history.can_undo()
pub live can_redo = not @has_typed and @history.can_redo()

// Changes the trip, as one step that can be undone. Returns false if the change wasn't made, so
// that a form can keep what was typed.
pub fn change(make_change: fn(edit Trip)) -> ignorable Bool {
  end_typing()
  var changed = copy @trip
  @history.change(edit changed, make_change)
  save(changed)
}

// For a field that reports each key. Every change is saved at once, but they're all one step, until
// end_typing or any other change.
pub fn change_by_typing(make_change: fn(edit Trip)) {
  if @before_typing is none { @before_typing = @trip }
  var changed = copy @trip
  make_change(edit changed)
  save(changed)
}

pub fn end_typing() {
  if @has_typed and @before_typing is some(before) { @history.record(before) }
  @before_typing = none
}

fn forget_steps() {
  @history.clear()
  @before_typing = none
}

pub fn undo_change() {
  end_typing()
  var changed = copy @trip
  if @history.undo(edit changed) { save(changed) }
}

pub fn redo_change() {
  end_typing()
  var changed = copy @trip
  if @history.redo(edit changed) { save(changed) }
}

// A tab that was frozen may be showing an old trip. A press there was meant for that one, and in
// the newer trip it could reach a different walker, so it's turned down and not merged.
fn save(changed: Trip) -> ignorable Bool {
  shown = copy @trip
  is_saved = @saved.change(newest => {
    if newest != shown { return false }
    newest = changed
    true
  })

  if not is_saved {
    forget_steps()
    toasts.show(
      "The plan was changed in another tab, and this is the latest. Please make your change again.",
      kind: :warning,
    )
  }

  is_saved
}
