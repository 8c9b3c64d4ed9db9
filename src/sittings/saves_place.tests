// The game never overwrites what I've put in its save's place.
import server/scenarios { remove_file, wait, write_file }
import ./sitting { Sitting, advice, contents_of, copy_file, move_file, opening }
import /src/main

test "a backup that I put back after giving up a game isn't overwritten" with scenarios {
  scenarios.run(main.main, autostart: false, () => {
    var sitting = Sitting("--seed 5 --save a")
    _ = sitting.press(" TP1\rKS1\rTS3\r")
    sitting.come_back()
    backup = contents_of("a")
    copy_file("a", "bak")
    _ = sitting.press("ny")
    move_file("bak", "a")
    expect sitting.quit() == 1 and sitting.process.stderr().contains("Not saved")
    expect contents_of("a") == backup and opening("a").contains("with 3 tins")
  })
}

test "the save before the latest is left alone, and saving works once it's gone" with scenarios {
  scenarios.run(main.main, autostart: false, () => {
    var sitting = Sitting("--seed 5 --save a")
    _ = sitting.press(" TP1\r")
    copy_file("a", "bak")
    _ = sitting.press("KS1\r")
    copy_file("bak", "a")
    expect sitting.press("TS3\r").contains("Not saved")
    wait(3s)
    expect contents_of("a") == contents_of("bak")

    move_file("a", "old")
    wait(2s)
    expect not sitting.screen().contains("Not saved")
    sitting.kill()
    expect opening("a").contains("with 3 tins") and opening("old").contains("with 1 tin ")
  })
}

test "the pause says why a save that was cut short isn't replaced, and what to do" with scenarios {
  scenarios.run(main.main, autostart: false, () => {
    (name, shown) = each(("a", "Not saved to a:"), ("x".repeat(199) + "y", "xxxxy:"))
    var sitting = Sitting("--seed 5 --save {name}")
    _ = sitting.press(" TP1\r")
    write_file(name, contents_of(name)[..50])
    _ = sitting.press("KS1\r")
    pause = sitting.press("\x1b")
    cues = [
      shown[..],
      "something else has been put there",
      advice,
      "Quitting loses what isn't saved.",
      "Monday, week 1, with 2 tins",
      "Saturday.",
      "q quit",
    ]
    expect cues.filter(cue => not pause.contains(cue)) == []

    remove_file(name)
    wait(2s)
    ordinary = sitting.screen()
    expect sitting.quit() == 0
    expect opening(name) == ordinary and ordinary.contains("with 2 tins")
  })
}
