// Stopping and coming back changes nothing, and saves from earlier versions still open.
import server/scenarios { wait, write_file }
import ./sitting { Sitting }
import /src/main
import /src/samples

type WayOut = q | ctrl_c | sigterm | closed_terminal

test "a half-typed mark is kept, however the game is left" with scenarios {
  scenarios.run(main.main, autostart: false, () => {
    var first = Sitting("--seed 5 --save a")
    expect first.press(" ").contains("Kiran Patil")
    left = first.press("TP1\rKS")
    match each(WayOut.all) {
      :q => expect first.quit() == 0
      :ctrl_c => {
        _ = first.press("\x03")
        expect first.exit_code() == 130
      }
      :sigterm => {
        first.process.signal(:term)
        expect first.exit_code() == 143
      }
      :closed_terminal => {
        first.process.signal(:hup)
        expect first.exit_code() == 129
      }
    }

    var second = Sitting("--save a")
    expect second.screen().contains("Monday, week 1, with 1 tin marked")
    expect second.screen().contains("Saturday.") and not second.screen().contains("…")
    expect second.press(" ") == left
    expect ["Imran Joshi", "K S · ·", "Your marks  TP1"].all(cue => left.contains(cue))
    expect second.press("\x7f\x7fTP1\r").contains("already on a tin that goes somewhere else")
  })
}

test "a rush stands still while I'm away" with scenarios {
  scenarios.run(main.main, autostart: false, () => {
    var sitting = Sitting("--seed 5 --save a")
    expect sitting.press(" a\rb\rc\rd\r ").contains("│    B  ")
    _ = sitting.press("1")
    wait(950ms)
    left = sitting.screen()
    sitting.come_back()
    wait(5s)
    sitting.process.type_text(" ")
    wait(50ms)
    expect sitting.screen() == left
    cues = ["Lunch bell in 1:21", "│    A  ", "Terminus 3", "Trains 1"]
    expect cues.all(cue => left.contains(cue))
    expect left.lines().any(line => line.contains("B▸") and line.contains("Kamalganj"))
    wait(1500ms)
    expect sitting.screen().contains("Trains 1")
    wait(500ms)
    expect sitting.screen().contains("Stations 1")
  })
}

test "a game that was saved before there were repaints can be repainted" with scenarios {
  scenarios.run(main.main, autostart: false, () => {
    write_file("a", samples.save_from_before_repaints())
    var sitting = Sitting("--seed 5 --save a")
    opened = sitting.press(" ")
    expect ["Imran Joshi", "K S · ·", "Your marks  TP2 "].all(cue => opened.contains(cue))
    expect sitting.press("\tTP2\rTP1\r").contains("TP2 is now TP1.")
    sitting.come_back()
    screen = sitting.press(" ")
    expect ["Imran Joshi", "K S · ·", "Your marks  TP1 "].all(cue => screen.contains(cue))
  })
}
