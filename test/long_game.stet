// Kills the built program, PROGRAM, in a rush of 400 tins, and comes back to it, in real time.
import exec
import settings
import tasks
import extra/tui
import /src/game { Game }
import /src/save_file
import /src/save_format
import ./autoplay { number_tin, sorted_game_on }

// The morning of the hundredth day, with one tin left to mark. Every tin so far went to one door.
fn long_game() -> Game {
  var game = sorted_game_on(100, 5, send_by_second_line)
  for _ in 0..3 { number_tin(edit game) }
  game
}

fn send_by_second_line(edit game: Game) {
  if game.phase is :sorting(rush) and rush.in_hand is not none {
    game.type_digit('2')
  } else {
    game.tick()
  }
}

// Puts the game where the program will find it, and lets go of the lock.
fn save(game: Game) {
  var (file, _) = save_file.open(".lunchtin", game.seed)
  file.write(save_format.encode(game))
}

type Sitting { child: exec.Child, screen: tui.Pane }

fn Sitting.new() -> Sitting {
  program = settings.program("PROGRAM") else panic("PROGRAM isn't set")
  options = exec.Start {
    input: :terminal,
    output: :terminal,
    rows: 24,
    columns: 80,
    settings: [exec.EnvVar { name: "HOME", value: "." }],
    input_permit: exec.any_input(),
  }

  :started(child) = exec.start(program, options) else panic("it didn't start")
  Sitting { child, screen: tui.Pane.new(80, 24, 0) }
}

// Types the keys, and waits until the screen shows `text`.
fn Sitting.press(edit self, keys: Str, text: Str) {
  terminal = Exec.stream(@child, :input) else panic("it has no terminal")
  terminal.add(keys.bytes)
  while not @screen.frame(0).text().contains(text) {
    output = tasks.limit_waits(10s, () => terminal.next()) catch _ { none }
    _ = @screen.push(output else panic("it didn't show {text}, but {@screen.frame(0).text()}"))
  }
}

fn Sitting.resumed(tins: Int) -> Sitting {
  var sitting = Sitting()
  sitting.press("", "Thursday, week 17, with {tins} tins marked")
  sitting
}

fn Sitting.kill(take self) { _ = exec.stop(@child, :kill, 10s) }

fn main() {
  save(long_game())

  var sitting = Sitting.resumed(399)
  sitting.press(" last\r", "400 tins are at the terminus")
  sitting.kill()

  sitting = Sitting.resumed(400)
  sitting.press(" \t#398\r!\r", "#398 is now !.")
  sitting.kill()

  sitting = Sitting.resumed(400)
  sitting.press(" \t", "Your marks  !  #0 ")
  sitting.press("\t ", "Lunch bell in 47:10")
  started = Clock.monotonic()
  for sent in 1..=100 { sitting.press("2", "Terminus {400 - sent}") }
  sitting.press("", "Lunch bell in 47:00")

  // This leaves room for a busy machine, but not for a save at each key or tick of a slow disk.
  taken = Clock.monotonic() - started
  if taken > 12s { panic("ten seconds of the rush took {taken}") }
  sitting.kill()

  sitting = Sitting.resumed(400)
  sitting.press(" ", "Stations 100")
  if not ["47:00", "47:01", "47:02"].any(clock => sitting.screen.frame(0).text().contains(clock)) {
    panic("more than two seconds were lost: {sitting.screen.frame(0).text()}")
  }

  sitting.kill()
}
