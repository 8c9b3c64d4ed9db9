// The keys that terminals send in more than one way.
import extra/term_ui as ui

// In tmux, the keypad's Enter arrives as Ctrl-J.
pub fn is_enter_pressed(help: Str = "") -> Bool {
  ui.is_pressed(:enter, help: help) or ui.is_pressed(:char('j'), mods: :ctrl)
}

// Some terminals send Backspace as Ctrl-H.
pub fn is_backspace_pressed(help: Str = "") -> Bool {
  ui.is_pressed(:backspace, help: help) or ui.is_pressed(:char('h'), mods: :ctrl)
}
