// Kills the built program, PROGRAM, in a rush of 400 tins, and comes back to it, in real time.
import /src/game { Game }
import /src/save_file
import /src/save_format
import ./autoplay { number_tin, sorted_game_on }
import ./sitting { Sitting }

// The morning of the hundredth day, with one tin left to mark. Every tin so far went to one door.
fn long_game() -> Game {
  var game = sorted_game_on(100, 5, send_by_second_line)
  for _ in 0..3 { number_tin(edit game) }
  game
}

fn send_by_second_line(edit game: Game) {
  if game.phase is :sorting(rush) and rush.in_hand is not none {
    game.type_digit('2')
  } else {
    game.tick()
  }
}

// Puts the game where the program will find it, and lets go of the lock.
fn save(game: Game) {
  var (file, _) = save_file.open(".lunchtin", game.seed)
  file.write(save_format.encode(game))
}

fn resume(tins: Int) -> Sitting {
  var sitting = Sitting()
  sitting.press("", "Thursday, week 17, with {tins} tins marked")
  sitting
}

fn main() {
  save(long_game())

  var sitting = resume(399)
  sitting.press(" last\r", "400 tins are at the terminus")
  sitting.kill()

  sitting = resume(400)
  sitting.press(" \t#398\r!\r", "#398 is now !.")
  sitting.kill()

  sitting = resume(400)
  sitting.press(" \t", "Your marks  !  #0 ")
  sitting.press("\t ", "Lunch bell in 47:10")
  started = Clock.monotonic()
  for sent in 1..=100 { sitting.press("2", "Terminus {400 - sent}") }
  sitting.press("", "Lunch bell in 47:00")

  // This leaves room for a busy machine, but not for a save at each key or tick of a slow disk.
  taken = Clock.monotonic() - started
  if taken > 12s { panic("ten seconds of the rush took {taken}") }
  sitting.kill()

  sitting = resume(400)
  sitting.press(" ", "Stations 100")
  if not ["47:00", "47:01", "47:02"].any(clock => sitting.screen().contains(clock)) {
    panic("more than two seconds were lost: {sitting.screen()}")
  }

  sitting.kill()
}
