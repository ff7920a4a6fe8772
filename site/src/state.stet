// The trip that's being planned, which is kept in the browser.
import storage
import widgets/toasts
import ./rules/budget { budget_for }
import ./rules/sample { sample_trip }
import ./rules/trip { Trip }
import ./undo_steps { Steps }

var steps = Steps()

// Once another tab has changed the trip, an Undo here would erase its work.
live saved = storage.slot("trip", sample_trip(), on.outside_change: forget_steps())

pub live trip = @saved.value
pub live is_unreadable = @saved.is_unreadable
pub live budget = budget_for(@trip)
pub live can_undo = @steps.can_undo(@trip)
pub live can_redo = @steps.can_redo(@trip)

// Changes the trip, as one step that can be undone. Returns false if the change wasn't made, so
// that a form can keep what was typed.
pub fn change(make_change: fn(edit Trip)) -> ignorable Bool {
  update((steps, trip) => steps.history(trip).change(edit trip, make_change))
}

// For a field that reports each key. Every change is saved at once, but they're all one step, until
// begin_typing or any other change starts the next.
pub fn change_by_typing(make_change: fn(edit Trip)) {
  update((steps, trip) => steps.add_to_open_step(edit trip, make_change))
}

pub fn begin_typing() { @steps.close_step(@trip) }

pub fn undo_change() {
  if @can_undo { update((steps, trip) => steps.history(trip).undo(edit trip)) }
}

pub fn redo_change() {
  if @can_redo { update((steps, trip) => steps.history(trip).redo(edit trip)) }
}

// Every change to the trip comes through here.
fn update(make_change: fn(edit Steps, edit Trip)) -> ignorable Bool {
  var changed = copy @trip
  make_change(edit @steps, edit changed)
  save(changed)
}

fn forget_steps() { @steps = Steps() }

// A tab that was frozen may be showing an old trip. A press there was meant for that one, and in
// the newer trip it could reach a different walker, so it's turned down and not merged.
fn save(changed: Trip) -> Bool {
  shown = copy @trip
  is_saved = @saved.change(newest => {
    if newest != shown { return false }
    newest = changed
    true
  })

  if not is_saved {
    forget_steps()
    toasts.show(
      "The plan was changed in another tab, and this is the latest. Please make your change again.",
      kind: :warning,
    )
  }

  is_saved
}
