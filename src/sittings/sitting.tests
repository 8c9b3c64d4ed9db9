// What the tests in this folder share. They run the whole program on a simulated machine, and each
// file has those for one rule.
import io
import extra/tui
import server/scenarios {
  HostProcess, main_host, read_file_bytes, remove_file, set_disk_fault, start_command, wait,
  write_file,
}
import /src/samples

// A run of the program, and an emulator of its terminal.
pub type Sitting { pub process: HostProcess, pane: tui.Pane, shown: Size = 0 }

pub fn Sitting.new(arguments: Str) -> Sitting {
  process = start_command(arguments, has_terminal: true)
  var sitting = Sitting { process, pane: tui.Pane.new(80, 24, 0) }
  while process.exit_code() is none and not sitting.screen().contains("q quit") { wait(50ms) }
  sitting
}

pub fn Sitting.screen(edit self) -> Text {
  output = @process.terminal_output()
  _ = @pane.push(output.bytes[@shown..])
  @shown = output.size
  @pane.frame(0).text()
}

// Types the keys, and returns the screen a tenth of a second later.
pub fn Sitting.press(edit self, keys: Str) -> Text {
  @process.type_text(keys)
  wait(100ms)
  @screen()
}

pub fn Sitting.seconds_left(edit self) -> Int {
  clock = @screen().cut_text("Lunch bell in ").1 else panic("there's no clock")
  60 * (clock[..1].to_int() else panic("no minutes"))
    + (clock[2..4].to_int() else panic("no seconds"))
}

pub fn Sitting.exit_code(self) -> Int? { @process.wait_for_exit(5s) }

pub fn Sitting.quit(edit self) -> Int? {
  if not @screen().contains("q quit") { _ = @press("\x1b") }
  _ = @press("q")
  @exit_code()
}

pub fn Sitting.kill(self) {
  @process.signal(:kill)
  _ = @exit_code()
}

// Pauses, quits, stays away for a while, and comes back to the same file.
pub fn Sitting.come_back(edit self) {
  expect @quit() == 0
  wait(5s)
  self = Sitting("--save a")
}

// A game in d/a whose first rush has just begun.
pub fn in_a_rush() -> Sitting {
  write_file("d/other", "")
  var sitting = Sitting("--seed 5 --save d/a")
  expect sitting.press(" A\rB\rC\rD\r ").contains("Lunch bell in 1:22")
  sitting
}

// The first screen of the game that's in this file.
pub fn opening(path: Str) -> Text {
  var sitting = Sitting("--save {path}")
  screen = sitting.screen()
  sitting.kill()
  screen
}

pub fn contents_of(path: Str) -> List<u8> { read_file_bytes(path) else panic("{path} is missing") }

pub fn copy_file(from: Str, to: Str) { write_file(to, contents_of(from)) }

pub fn move_file(from: Path, to: Path) {
  main_host().run_function(() => io.rename(from, to) catch e { panic("{e}") })
}

// What the pause says when something else is in the save's place.
pub const advice = "Moving that away lets this game be saved."

// The ways that saving can be made to fail.
pub type Mishap =
  | text_there
  | nothing_in_it
  | game_there
  | folder_there
  | no_folder
  | full
  | no_sync

// The save has to be in the folder d.
pub fn Mishap.befall(self, name: Str) {
  match self {
    :text_there => write_file(name, "hello")
    :nothing_in_it => write_file(name, "")
    :game_there => write_file(name, samples.save_from_before_repaints())
    :folder_there => {
      remove_file(name)
      write_file("{name}/b", "")
    }
    :no_folder => move_file("d", "e")
    :full => set_disk_fault(:full)
    :no_sync => set_disk_fault(:error)
  }
}
