// These tests run the whole program on a simulated machine, stop it, and come back.
import sim
import extra/tui
import server/scenarios { HostProcess, main_host, read_file_bytes, start_command, wait, write_file }
import ./main

// A run of the program, and an emulator of its terminal.
type Sitting { process: HostProcess, pane: tui.Pane, shown: Size = 0 }

fn Sitting.new(arguments: Str) -> Sitting {
  process = start_command(arguments, has_terminal: true)
  wait(100ms)
  Sitting { process, pane: tui.Pane.new(80, 24, 0) }
}

fn Sitting.screen(edit self) -> Text {
  output = @process.terminal_output()
  _ = @pane.push(output.bytes[@shown..])
  @shown = output.size
  @pane.frame(0).text()
}

// Types the keys, and returns the screen a tenth of a second later.
fn Sitting.press(edit self, keys: Str) -> Text {
  @process.type_text(keys)
  wait(100ms)
  @screen()
}

fn Sitting.exit_code(self) -> Int? { @process.wait_for_exit(5s) }

fn Sitting.quit(edit self) -> Int? {
  if not @screen().contains("q quit") { _ = @press("\x1b") }
  _ = @press("q")
  @exit_code()
}

fn Sitting.kill(self) {
  @process.signal(:kill)
  _ = @exit_code()
}

// The program's one line of complaint, which has to come before it takes the screen.
fn refusal(arguments: Str) -> Text {
  sitting = Sitting(arguments)
  expect sitting.exit_code() == 1 and not sitting.process.terminal_output().has('\x1b')
  [line] = sitting.process.stderr().lines() else panic("there isn't just one line")
  line
}

test "a half-typed mark is kept, however the game is left" with scenarios {
  scenarios.run(main.main, autostart: false, () => {
    var first = Sitting("--seed 5 --save a")
    expect first.press(" ").contains("Kiran Patil")
    left = first.press("TP1\rKS")
    match each(0..4) {
      0 => expect first.quit() == 0
      1 => {
        _ = first.press("\x03")
        expect first.exit_code() == 130
      }
      2 => {
        first.process.signal(:term)
        expect first.exit_code() == 143
      }
      else => {
        first.process.signal(:hup)
        expect first.exit_code() == 129
      }
    }

    var second = Sitting("--save a")
    expect second.screen().contains("Monday, week 1, with 1 tin marked")
    expect second.screen().contains("Saturday.") and not second.screen().contains("…")
    expect second.press(" ") == left
    expect ["Imran Joshi", "K S · ·", "Your marks  TP1"].all(cue => left.contains(cue))
    expect second.press("\x7f\x7fTP1\r").contains("already on a tin that goes somewhere else")
  })
}

test "a file that's no good is refused by name, with the reason" with scenarios {
  scenarios.run(main.main, autostart: false, () => {
    var first = Sitting("--seed 5 --save d")
    expect first.quit() == 0
    good = read_file_bytes("d") else panic("nothing was saved")
    var changed = copy good
    changed[good.size / 2] ^= 1
    files: List<(List<u8>, Text)> = [
      ([], "it's empty"),
      ("hello".bytes, "it isn't a saved game"),
      (good[..good.size - 1], "it's damaged or cut short"),
      (changed, "it's damaged or cut short"),
    ]
    for (contents, reason) in files {
      write_file("a", contents)
      expect refusal("--save a") == "lunchtin: can't use a: " + reason
      expect read_file_bytes("a") == contents
    }

    write_file("folder/b", "")
    expect refusal("--save folder") == "lunchtin: can't use folder: it's a folder"
    expect refusal("--save nowhere/a") == "lunchtin: can't use nowhere/a: no such file or folder"
  })
}

test "with no home folder and neither option, it suggests --save" with scenarios {
  scenarios.run(
    main.main,
    autostart: false,
    settings: [each("A=b", "HOME=", "HOME=/nowhere")],
    () => {
      line = refusal("")
      expect line.contains(".lunchtin") and line.contains("--save")
    },
  )
}

test "a practice game keeps nothing, and a game at home lasts until it's given up" with scenarios {
  scenarios.run(main.main, autostart: false, settings: ["HOME=/tmp"], () => {
    var practice = Sitting("--seed 5")
    expect practice.screen().contains("practice game. Nothing is saved.")
    _ = practice.press(" a\r")
    expect practice.quit() == 0 and main_host().edit_disk(disk => disk.files.is_empty())

    var first = Sitting("")
    _ = first.press(" a\r")
    expect first.quit() == 0 and read_file_bytes("/tmp/.lunchtin") is not none

    var second = Sitting("")
    expect second.press("nq").contains("with 1 tin marked") and second.process.exit_code() is none
    _ = second.press("ny")
    expect second.quit() == 0

    var third = Sitting("")
    expect third.screen().contains("Monday, week 1, with 0 tins marked")
  })
}
