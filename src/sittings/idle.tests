// With no key pressed, a deleted save is back within two seconds, or else I'm told.
import io
import server/scenarios { main_host, remove_file, wait, write_file }
import ./sitting { Mishap, Sitting, advice, contents_of, copy_file, move_file, opening }
import /src/game { Game }
import /src/main
import /src/save_format
import /test/autoplay { game_on, number_tin, wait_for_bell }

type PartOfDay = morning | before_rush | evening

// Each screen, how to reach it from a game that has just been opened, and what it says.
table Screen | saved_in: PartOfDay | keys: Str | cue: Str {
  pause      | :morning            | ""        | "q quit"
  question   | :morning            | "n"       | "Give up this game"
  lid        | :morning            | " KS"     | "K S · ·"
  repaint    | :morning            | " \t"     | "Repaint a mark"
  too_small  | :morning            | ""        | "Make the terminal"
  boards     | :before_rush        | " "       | "Today's trains"
  rush       | :before_rush        | "  "      | "Which train?"
  report     | :evening            | " "       | "Evening report"
  payday     | :evening            | "  "      | "Payday"
}

fn saturday(part: PartOfDay) -> Game {
  var game = game_on(6, 5)
  if part is :morning { return game }

  while game.phase is :marking(_) { number_tin(edit game) }
  if part is :before_rush { return game }

  game.start_rush()
  wait_for_bell(edit game)
  game
}

// A game in d/a that's been left for a second on this screen.
fn left_on(screen: Screen) -> Sitting {
  write_file("d/a", save_format.encode(saturday(screen.saved_in)))
  var sitting = Sitting("--save d/a")
  if screen is :too_small { sitting.process.resize(79, 24) }
  expect sitting.press(screen.keys).contains(screen.cue)
  wait(1s)
  sitting
}

// Each save makes a new file, which has another Stat.
fn stat_of(path: Path) -> io.Stat? {
  main_host().run_function(() => io.stat(path) catch e { panic("{e}") })
}

test "an idle game leaves its save alone, and writes it again if it's deleted" with scenarios {
  scenarios.run(main.main, autostart: false, () => {
    var sitting = Sitting("--seed 5 --save a")
    _ = sitting.press(" TP1\r\x1b")
    written = stat_of("a")
    wait(5s)
    expect stat_of("a") == written

    copy_file("a", "bak")
    move_file("bak", "a")
    copied = stat_of("a")
    wait(5s)
    expect copied != written and stat_of("a") == copied

    remove_file("a")
    wait(2s)
    sitting.kill()
    expect not sitting.process.terminal_output().contains("Not saved")
    expect opening("a").contains("with 1 tin ")
  })
}

test "a pause tells me that the save's folder has gone, and that it's back" with scenarios {
  scenarios.run(main.main, autostart: false, () => {
    write_file("d/other", "")
    var sitting = Sitting("--seed 5 --save d/a")
    ordinary = sitting.press(" TP1\r\x1b")
    written = stat_of("d/a")
    move_file("d", "e")
    wait(2s)
    pause = sitting.screen()
    expect pause.contains("Not saved to d/a:") and pause.contains("no such file or folder")
    expect not pause.contains(advice)

    move_file("e", "d")
    wait(2s)
    expect sitting.screen() == ordinary and stat_of("d/a") == written
  })
}

test "on any screen, a deleted save is back within two seconds, as it was" with scenarios {
  scenarios.run(main.main, autostart: false, () => {
    screen = each(Screen.all)
    sitting = left_on(screen)
    deleted = contents_of("d/a")
    remove_file("d/a")
    wait(2s)
    expect not sitting.process.terminal_output().contains("Not saved")
    sitting.kill()
    if screen is not :rush { expect contents_of("d/a") == deleted }
    expect opening("d/a").contains("Saturday, week 1")
  })
}

test "on any screen, a save that can't be put back is told of within two seconds" with scenarios {
  scenarios.run(main.main, autostart: false, () => {
    screen = each(Screen.all)
    var sitting = left_on(screen)
    mishap = each(Mishap.all)
    mishap.befall("d/a")
    if mishap is :full | :no_sync { remove_file("d/a") }
    wait(2s)
    for _ in 0..10 { expect sitting.press("").contains("Not saved") }
    expect sitting.screen().contains(screen.cue)
  })
}
