// lunchtin [--seed N] [--save FILE]
//
// Runs the game on the terminal until the player quits.
import cli
import file_changes
import io
import screen_io { ScreenIo }
import settings
import tasks
import terminal
import extra/term_ui as ui
import ./app { App }
import ./autosave { Drafts, Outbox }
import ./game { Game }
import ./save_file { SaveFile, Trouble }
import ./save_format

// Apart from its lock, a file is only ever written whole, and by the one function that checks whose
// it is. The lock is opened, but nothing is written to it.
claim never uses files except [
  files.read,
  io.open_to_write,
  io.File.lock,
  file_changes.Snapshot.replace_if_unchanged,
]

claim never uses io.open_to_write except [save_file.take_lock]
claim never uses save_file.take_lock except [save_file.open, save_file.SaveFile.write]
claim never uses file_changes.Snapshot.replace_if_unchanged except [save_file.SaveFile.write]

// Those only write at the path that was opened, and that's the one that the player chose.
claim before save_file.open(path, _) {
  not save_file.open called and any cli.read<Options>(_, _, _, _, _) returned options {
    if options.save is some(file) {
      path.bytes == file.path().bytes
    } else {
      any settings.path(name) returned found {
        name == "HOME/.lunchtin" and found is some(home) and path.bytes == home.bytes
      }
    }
  }
}

// Marks on the Lunch Tin: invent your own delivery codes, then sort the lunch rush by them.
data Options {
  seed: u64?,  // the same number gives the same city and customers; alone, it's a practice game
  save: cli.File?,  // where the game is kept, in place of .lunchtin in your home folder
}

Options is cli.Cli { seed as "--seed N", save as "--save FILE" }

// How long the program has to finish after a signal such as SIGTERM.
const time_to_stop = 5s

const ui_options = ui.Options { uses_mouse: false }

// Takes over the terminal, runs `play`, and then puts the terminal back. If it fails, `play`
// hasn't run.
fn run_on_screen<R: Plain>(play: fn(terminal.Screen) -> R) -> R {
  (outcome, received) = terminal.full_screen(time_to_stop, play)

  // If a signal stopped the program, it exits by that signal once main has returned.
  if received is some(signal) { Signals.exit_with_signal(signal) }
  outcome
}

table exit_code(ending: ui.Ending) -> u8 {
  :quit        => 0
  :interrupted => 130  // as a shell reports Ctrl-C
}

fn practise(seed: u64) -> u8 {
  claim never uses files

  var app = App.practice(seed)
  ending = run_on_screen(screen => with ScreenIo = screen.io() {
    ui.run(edit app, ui_options, (edit draft, edit provider) => with ui.View = edit provider {
      draft.show()
    })
  }) catch e {
    return refuse_terminal("{e}")
  }

  exit_code(ending)
}

// Only fails if the file is refused, before the game takes the screen.
fn play_saved(path: Path, seed: u64?) -> u8 {
  // Taking the screen would show this too, but only after the save and its lock had been made.
  if not has_terminal() {
    save_file.check(path, seed)
    return refuse_terminal("{terminal.NoTerminal {}}")
  }

  var (file, game) = save_file.open(path, seed)
  (ending, unsaved) = run_on_screen(screen => {
    (ending, left) = play_with_autosave(App.saved(game, seed), edit file, path.display(), screen)

    // The terminal is still ours, so a second Ctrl-C can't cut this short.
    (ending, save_on_leaving(edit file, left))
  }) catch e {
    return refuse_terminal("{e}")
  }

  trouble = unsaved else return exit_code(ending)
  io.report(max(exit_code(ending), 1), "lunchtin: Not saved to {path}: {trouble.message()}")
}

fn has_terminal() -> Bool {
  Terminal.is_terminal(:input) and Terminal.is_terminal(:output)
}

// Runs the screens in one task and the saving in another. Returns the game as it was left.
fn play_with_autosave(
  app: App,
  edit file: SaveFile,
  name: Str,
  screen: terminal.Screen,
) -> (ui.Ending, Game) {
  (_, played) = with Drafts = Outbox.new(app.game) {
    tasks.race(() => autosave.run(edit file), () => run_saved_view(app, name, screen))
  }

  played
}

fn run_saved_view(take app: App, name: Str, screen: terminal.Screen) -> (ui.Ending, Game) {
  options = ui.Options { ..ui_options, redraw_on: autosave.news }
  ending = with ScreenIo = screen.io() {
    ui.run(edit app, options, (edit draft, edit provider) => with ui.View = edit provider {
      draft.set_trouble(name, autosave.keep(draft.game))
      draft.show()
    })
  }

  (ending, app.game)
}

// Returns why the game isn't saved, if it isn't.
fn save_on_leaving(edit file: SaveFile, game: Game) -> Trouble? {
  as_cleanup(() => file.write(save_format.encode(game))) catch e { return e }
  none
}

fn play_at_home() -> u8 {
  no_home: LogLine = "there's no home folder, so name a file with --save FILE"
  path = (settings.path("HOME/.lunchtin") catch _ { none })
    else return io.report(1, "lunchtin: can't use ~/.lunchtin: {no_home}")

  play_saved(path, none) catch e {
    refuse(path, if e is :disk(:missing | :not_folder) { no_home } else { e.message() })
  }
}

fn refuse(path: Path, reason: LogLine) -> u8 {
  io.report(1, "lunchtin: can't use {path}: {reason}")
}

fn refuse_terminal(reason: LogLine) -> u8 {
  io.report(1, "lunchtin: can't use the terminal: {reason}")
}

fn main() -> u8 {
  options = cli.read<Options>("lunchtin") catch e { return cli.report(e) }
  if options.save is some(file) {
    return play_saved(file.path(), options.seed) catch e { refuse(file.path(), e.message()) }
  }

  if options.seed is some(seed) { practise(seed) } else { play_at_home() }
}
