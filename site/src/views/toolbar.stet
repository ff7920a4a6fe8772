import icons { Icon }
import widgets/dialog
import ../rules/trip { Trip }
import ../state

action start_over() {
  skip if running

  detail = "This removes every walker, with their picks, and resets the route and the cash."
  if await dialog.confirm(
    "Start an empty plan?",
    detail: detail,
    accept: "Empty the plan",
    is_destructive: true,
  ) {
    state.change(trip => trip = Trip {})
  }
}

pub view Toolbar() {
  <div class="row screen-only">
    <button class="ghost" disabled={not state.can_undo} on.click={state.undo_change()}>
      <Icon name={icons.undo_2}/>"Undo"
    </button>
    <button class="ghost" disabled={not state.can_redo} on.click={state.redo_change()}>
      <Icon name={icons.redo_2}/>"Redo"
    </button>
    <button class="ghost" on.click={start_over()}><Icon name={icons.eraser}/>"Start over"</button>
  </div>
  <dialog.ConfirmDialog/>
}
