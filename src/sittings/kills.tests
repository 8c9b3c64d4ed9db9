// A kill loses at most what's half-typed and the last two seconds of a rush.
import server/scenarios { power_loss, set_disk_fault, wait }
import ./sitting { Sitting }
import /src/main

// Kills the program at the first sight of this text.
fn Sitting.kill_at(edit self, cue: Str) {
  while not @screen().contains(cue) { wait(1ms) }
  @kill()
}

test "a kill loses no mark, report or day that I've seen, however slow the disk" with scenarios {
  scenarios.run(main.main, autostart: false, () => {
    var sitting = Sitting("--seed 5 --save a")
    set_disk_fault(:slow(each(1ms, 200ms)))
    sitting.process.type_text(" a\r")
    sitting.kill_at("Imran")

    sitting = Sitting("--save a")
    expect sitting.press(" ").contains("Imran Joshi")
    sitting.process.type_text("b\rc\rd\r ")
    for cue in ["Terminus 4", "Stations 4", "Lobbies 4"] {
      while not sitting.screen().contains(cue) { wait(100ms) }
      sitting.process.type_text("1111")
    }

    sitting.kill_at("Evening report")
    report = sitting.screen()

    sitting = Sitting("--save a")
    expect sitting.press(" ") == report
    sitting.process.type_text(" ")
    sitting.kill_at("Tuesday")

    sitting = Sitting("--save a")
    expect sitting.press(" ").contains("Tuesday") and sitting.screen().contains("New customer")
  })
}

test "a kill loses no repaint that I've been told of, however slow the disk" with scenarios {
  scenarios.run(main.main, autostart: false, () => {
    var sitting = Sitting("--seed 5 --save a")
    set_disk_fault(:slow(each(1ms, 200ms)))
    sitting.process.type_text(" TP2\r\tTP2\rTP1\r")
    sitting.kill_at("TP2 is now TP1.")

    sitting = Sitting("--save a")
    screen = sitting.press(" ")
    expect screen.contains("Imran Joshi") and screen.contains("Your marks  TP1     ")
    sitting.process.type_text("b\rc\rd\r\tTP1\rA\r\tA\rZ\r")
    sitting.kill_at("A is now Z.")

    sitting = Sitting("--save a")
    expect sitting.press(" ").contains("Today's trains")
    expect sitting.press("\t").contains("Your marks  B  C  D  Z     ")
  })
}

test "a kill or a power cut loses no more than a second of a rush" with scenarios {
  scenarios.run(main.main, autostart: false, () => {
    var sitting = Sitting("--seed 5 --save a")
    _ = sitting.press(" a\rb\rc\rd\r 1")
    wait(4s + 300ms * each(0..5))
    seen = sitting.seconds_left()
    if each(false, true) { power_loss() } else { sitting.kill() }

    sitting = Sitting("--save a")
    expect sitting.press(" ").contains("Stations 1") and seen <= sitting.seconds_left() <= seen + 1
  })
}
