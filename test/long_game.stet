// Kills the built program, PROGRAM, in a rush of 400 tins, and comes back to it, in real time.
import exec
import settings
import tasks
import extra/tui
import /src/game { Game }
import /src/save_file
import /src/save_format

// The morning of the hundredth day, with one tin left to mark. Every tin so far went to one door.
fn long_game() -> Game {
  var game = Game.new(5)
  while game.roster.tins.size < 399 {
    match game.phase {
      :marking(_) => {
        for char in "#{game.roster.tins.size}".chars { game.paint(char) }
        game.finish_mark()
      }
      :ready => game.start_rush()
      :sorting(rush) => if rush.in_hand is none { game.tick() } else { game.type_digit('2') }
      :evening(_) => game.end_day()
      :payday => game.start_week()
    }
  }

  game
}

// Puts the game where the program will find it, and lets go of the lock.
fn save(game: Game) {
  var (file, _) = save_file.open(".lunchtin", game.seed)
  file.write(save_format.encode(game))
}

type Sitting { child: exec.Child, screen: tui.Pane }

fn Sitting.new() -> Sitting {
  program = settings.program("PROGRAM") else panic("PROGRAM isn't set")
  options = exec.Start {
    input: :terminal,
    output: :terminal,
    rows: 24,
    columns: 80,
    settings: [exec.EnvVar { name: "HOME", value: "." }],
    input_permit: exec.any_input(),
  }

  :started(child) = exec.start(program, options) else panic("it didn't start")
  Sitting { child, screen: tui.Pane.new(80, 24, 0) }
}

// Types the keys, and waits until the screen shows `text`.
fn Sitting.press(edit self, keys: Str, text: Str) {
  terminal = Exec.stream(@child, :input) else panic("it has no terminal")
  terminal.add(keys.bytes)
  while not @screen.frame(0).text().contains(text) {
    output = tasks.limit_waits(10s, () => terminal.next()) catch _ { none }
    _ = @screen.push(output else panic("it didn't show {text}, but {@screen.frame(0).text()}"))
  }
}

fn Sitting.resumed(tins: Int) -> Sitting {
  var sitting = Sitting()
  sitting.press("", "Thursday, week 17, with {tins} tins marked")
  sitting
}

fn Sitting.kill(take self) { _ = exec.stop(@child, :kill, 10s) }

fn main() {
  save(long_game())

  var sitting = Sitting.resumed(399)
  sitting.press(" last\r", "400 tins are at the terminus")
  sitting.kill()

  sitting = Sitting.resumed(400)
  sitting.press(" \t#398\r!\r", "#398 is now !.")
  sitting.kill()

  sitting = Sitting.resumed(400)
  sitting.press(" \t", "Your marks  !  #0 ")
  sitting.press("\t ", "Lunch bell in 47:10")
  started = Clock.monotonic()
  for sent in 1..=100 { sitting.press("2", "Terminus {400 - sent}") }
  sitting.press("", "Lunch bell in 47:00")

  // This leaves room for a busy machine, but not for a save at each key or tick of a slow disk.
  taken = Clock.monotonic() - started
  if taken > 12s { panic("ten seconds of the rush took {taken}") }
  sitting.kill()

  sitting = Sitting.resumed(400)
  sitting.press(" ", "Stations 100")
  if not ["47:00", "47:01", "47:02"].any(clock => sitting.screen.frame(0).text().contains(clock)) {
    panic("more than two seconds were lost: {sitting.screen.frame(0).text()}")
  }

  sitting.kill()
}
