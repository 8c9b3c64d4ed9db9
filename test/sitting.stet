// A run of the built program, PROGRAM, on a terminal of its own and in real time.
import exec
import settings
import tasks
import extra/tui

// `pane` is a terminal emulator, which the program's output is played on.
pub type Sitting { child: exec.Child, pane: tui.Pane }

// The game's home is the script's folder, which starts empty.
pub fn Sitting.new() -> Sitting {
  program = settings.program("PROGRAM") else panic("PROGRAM isn't set")
  options = exec.Start {
    input: :terminal,
    output: :terminal,
    rows: 24,
    columns: 80,
    settings: [exec.EnvVar { name: "HOME", value: "." }],
    input_permit: exec.any_input(),
  }

  :started(child) = exec.start(program, options) else panic("it didn't start")
  Sitting { child, pane: tui.Pane.new(80, 24, 0) }
}

pub fn Sitting.screen(self) -> Text { @pane.frame(0).text() }

// Types the keys, and waits until the screen shows `text`.
pub fn Sitting.press(edit self, keys: Str, text: Str) {
  terminal = Exec.stream(@child, :input) else panic("it has no terminal")
  terminal.add(keys.bytes)
  while not @screen().contains(text) {
    output = tasks.limit_waits(10s, () => terminal.next()) catch _ { none }
    _ = @pane.push(output else panic("it didn't show {text}, but {@screen()}"))
  }
}

// Presses q in a pause, and sees that the program ends cleanly.
pub fn Sitting.quit(take self) {
  terminal = Exec.stream(@child, :input) else panic("it has no terminal")
  terminal.add("q".bytes)

  // Read to the end, since it can't end while the terminal's buffer is full.
  while tasks.limit_waits(10s, () => terminal.next()) is not none {}
  if not exec.wait_for_end(@child) is :exited(0) { panic("it didn't end cleanly") }
}

pub fn Sitting.kill(take self) { _ = exec.stop(@child, :kill, 10s) }
