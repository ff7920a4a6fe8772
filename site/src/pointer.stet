// A press on one control takes the focus from a field, and so ends its entry. If that moved the
// page at once, the release would come on something else, and there would be no click.

var is_down = false

task watch {
  loop {
    // This comes just before the field's on.change, for a finger too. "pointerdown" doesn't.
    await Window.wait_for(["mousedown"])
    @is_down = true

    // There's no "mouseup" on a disabled button, or after a drag, a menu or a change of window.
    // A new key ends any press that these miss, so that an entry never waits for ever.
    await Window.wait_for(["mouseup", "pointerup", "dragend", "contextmenu", "keydown", "blur"])
    @is_down = false
  }
}

// Waits out any press. The click's target is then settled, and its handler runs next.
pub fn released() { await until not @is_down }
