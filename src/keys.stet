// Keys that take more than one test, such as those that terminals send in more than one way.
import extra/term_ui as ui

// In tmux, the keypad's Enter arrives as Ctrl-J.
pub fn is_enter_pressed(help: Str = "") -> Bool {
  ui.is_pressed(:enter, help: help) or ui.is_pressed(:char('j'), mods: :ctrl)
}

// Some terminals send Backspace as Ctrl-H.
pub fn is_backspace_pressed(help: Str = "") -> Bool {
  ui.is_pressed(:backspace, help: help) or ui.is_pressed(:char('h'), mods: :ctrl)
}

// Ctrl-C, Ctrl-Z and Ctrl-L count too, but are passed on to quit, suspend and redraw.
pub fn is_any_pressed() -> Bool {
  var is_pressed = false
  ui.on_event(event => {
    :key(key, mods) = event else return false
    is_pressed = true
    (key, mods) is not (:char('c' | 'z' | 'l'), :ctrl)
  })

  is_pressed
}
