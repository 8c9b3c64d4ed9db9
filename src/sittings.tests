// These tests run the whole program on a simulated machine, stop it, and come back.
import io
import sim
import extra/tui
import server/scenarios {
  HostProcess, main_host, power_loss, read_file_bytes, remove_file, run_command, set_disk_fault,
  start_command, wait, write_file,
}
import ./game { Game }
import ./main
import ./samples
import ./save_format
import /test/autoplay { game_on, number_tin, wait_for_bell }

// A run of the program, and an emulator of its terminal.
type Sitting { process: HostProcess, pane: tui.Pane, shown: Size = 0 }

fn Sitting.new(arguments: Str) -> Sitting {
  process = start_command(arguments, has_terminal: true)
  var sitting = Sitting { process, pane: tui.Pane.new(80, 24, 0) }
  while process.exit_code() is none and not sitting.screen().contains("q quit") { wait(50ms) }
  sitting
}

fn Sitting.screen(edit self) -> Text {
  output = @process.terminal_output()
  _ = @pane.push(output.bytes[@shown..])
  @shown = output.size
  @pane.frame(0).text()
}

// Types the keys, and returns the screen a tenth of a second later.
fn Sitting.press(edit self, keys: Str) -> Text {
  @process.type_text(keys)
  wait(100ms)
  @screen()
}

fn Sitting.exit_code(self) -> Int? { @process.wait_for_exit(5s) }

fn Sitting.quit(edit self) -> Int? {
  if not @screen().contains("q quit") { _ = @press("\x1b") }
  _ = @press("q")
  @exit_code()
}

fn Sitting.kill(self) {
  @process.signal(:kill)
  _ = @exit_code()
}

// The program's one line of complaint, which has to come before it takes the screen.
fn refusal(arguments: Str) -> Text {
  sitting = Sitting(arguments)
  expect sitting.exit_code() == 1 and not sitting.process.terminal_output().has('\x1b')
  [line] = sitting.process.stderr().lines() else panic("there isn't just one line")
  line
}

type WayOut = q | ctrl_c | sigterm | closed_terminal

test "a half-typed mark is kept, however the game is left" with scenarios {
  scenarios.run(main.main, autostart: false, () => {
    var first = Sitting("--seed 5 --save a")
    expect first.press(" ").contains("Kiran Patil")
    left = first.press("TP1\rKS")
    match each(WayOut.all) {
      :q => expect first.quit() == 0
      :ctrl_c => {
        _ = first.press("\x03")
        expect first.exit_code() == 130
      }
      :sigterm => {
        first.process.signal(:term)
        expect first.exit_code() == 143
      }
      :closed_terminal => {
        first.process.signal(:hup)
        expect first.exit_code() == 129
      }
    }

    var second = Sitting("--save a")
    expect second.screen().contains("Monday, week 1, with 1 tin marked")
    expect second.screen().contains("Saturday.") and not second.screen().contains("…")
    expect second.press(" ") == left
    expect ["Imran Joshi", "K S · ·", "Your marks  TP1"].all(cue => left.contains(cue))
    expect second.press("\x7f\x7fTP1\r").contains("already on a tin that goes somewhere else")
  })
}

test "a file that's no good is refused by name, with the reason" with scenarios {
  scenarios.run(main.main, autostart: false, () => {
    var first = Sitting("--seed 5 --save d")
    expect first.quit() == 0
    good = read_file_bytes("d") else panic("nothing was saved")
    var changed = copy good
    changed[good.size / 2] ^= 1
    files: List<(List<u8>, Text)> = [
      ([], "it's empty"),
      ("hello".bytes, "it isn't a saved game"),
      (good[..good.size - 1], "it's damaged or cut short"),
      (changed, "it's damaged or cut short"),
    ]
    for (contents, reason) in files {
      write_file("a", contents)
      expect refusal("--save a") == "lunchtin: can't use a: " + reason
      expect read_file_bytes("a") == contents
    }

    write_file("folder/b", "")
    expect refusal("--save folder") == "lunchtin: can't use folder: it's a folder"
    expect refusal("--save nowhere/a") == "lunchtin: can't use nowhere/a: no such file or folder"
  })
}

test "a wrong option is refused, --help lists the right ones, and neither makes a file"
    with scenarios {
  scenarios.run(main.main, autostart: false, settings: ["HOME=/tmp"], () => {
    for (arguments, reason) in [
      ("--seed x", "--seed has to be an integer"),
      ("--bogus", "unknown option --bogus"),
    ] {
      refused = run_command(arguments)
      expect refused.exit_code == 2 and refused.stderr == "lunchtin: {reason} (see --help)\n"
    }

    help = run_command("--help")
    expect help.exit_code == 0
    expect help.stdout.contains("--seed N") and help.stdout.contains("--save FILE")
    expect main_host().edit_disk(disk => disk.files.is_empty())
  })
}

test "with no home folder and neither option, it suggests --save" with scenarios {
  scenarios.run(
    main.main,
    autostart: false,
    settings: [each("A=b", "HOME=", "HOME=/nowhere")],
    () => {
      line = refusal("")
      expect line.contains(".lunchtin") and line.contains("--save")
    },
  )
}

test "a practice game keeps nothing, and a game at home lasts until it's given up" with scenarios {
  scenarios.run(main.main, autostart: false, settings: ["HOME=/tmp"], () => {
    var practice = Sitting("--seed 5")
    expect practice.screen().contains("practice game. Nothing is saved.")
    _ = practice.press(" a\r")
    expect practice.quit() == 0 and main_host().edit_disk(disk => disk.files.is_empty())

    var first = Sitting("")
    _ = first.press(" a\r")
    expect first.quit() == 0 and read_file_bytes("/tmp/.lunchtin") is not none

    var second = Sitting("")
    expect second.press("nq").contains("with 1 tin marked") and second.process.exit_code() is none
    _ = second.press("ny")
    expect second.quit() == 0

    var third = Sitting("")
    expect third.screen().contains("Monday, week 1, with 0 tins marked")
  })
}

// Pauses, quits, stays away for a while, and comes back to the same file.
fn Sitting.come_back(edit self) {
  expect @quit() == 0
  wait(5s)
  self = Sitting("--save a")
}

test "a rush stands still while I'm away" with scenarios {
  scenarios.run(main.main, autostart: false, () => {
    var sitting = Sitting("--seed 5 --save a")
    expect sitting.press(" a\rb\rc\rd\r ").contains("│    B  ")
    _ = sitting.press("1")
    wait(950ms)
    left = sitting.screen()
    sitting.come_back()
    wait(5s)
    sitting.process.type_text(" ")
    wait(50ms)
    expect sitting.screen() == left
    cues = ["Lunch bell in 1:21", "│    A  ", "Terminus 3", "Trains 1"]
    expect cues.all(cue => left.contains(cue))
    expect left.lines().any(line => line.contains("B▸") and line.contains("Kamalganj"))
    wait(1500ms)
    expect sitting.screen().contains("Trains 1")
    wait(500ms)
    expect sitting.screen().contains("Stations 1")
  })
}

// Kills the program at the first sight of this text.
fn Sitting.kill_at(edit self, cue: Str) {
  while not @screen().contains(cue) { wait(1ms) }
  @kill()
}

test "a kill loses no mark, report or day that I've seen, however slow the disk" with scenarios {
  scenarios.run(main.main, autostart: false, () => {
    var sitting = Sitting("--seed 5 --save a")
    set_disk_fault(:slow(each(1ms, 200ms)))
    sitting.process.type_text(" a\r")
    sitting.kill_at("Imran")

    sitting = Sitting("--save a")
    expect sitting.press(" ").contains("Imran Joshi")
    sitting.process.type_text("b\rc\rd\r ")
    for cue in ["Terminus 4", "Stations 4", "Lobbies 4"] {
      while not sitting.screen().contains(cue) { wait(100ms) }
      sitting.process.type_text("1111")
    }

    sitting.kill_at("Evening report")
    report = sitting.screen()

    sitting = Sitting("--save a")
    expect sitting.press(" ") == report
    sitting.process.type_text(" ")
    sitting.kill_at("Tuesday")

    sitting = Sitting("--save a")
    expect sitting.press(" ").contains("Tuesday") and sitting.screen().contains("New customer")
  })
}

test "a kill loses no repaint that I've been told of, however slow the disk" with scenarios {
  scenarios.run(main.main, autostart: false, () => {
    var sitting = Sitting("--seed 5 --save a")
    set_disk_fault(:slow(each(1ms, 200ms)))
    sitting.process.type_text(" TP2\r\tTP2\rTP1\r")
    sitting.kill_at("TP2 is now TP1.")

    sitting = Sitting("--save a")
    screen = sitting.press(" ")
    expect screen.contains("Imran Joshi") and screen.contains("Your marks  TP1     ")
    sitting.process.type_text("b\rc\rd\r\tTP1\rA\r\tA\rZ\r")
    sitting.kill_at("A is now Z.")

    sitting = Sitting("--save a")
    expect sitting.press(" ").contains("Today's trains")
    expect sitting.press("\t").contains("Your marks  B  C  D  Z     ")
  })
}

test "a game that was saved before there were repaints can be repainted" with scenarios {
  scenarios.run(main.main, autostart: false, () => {
    write_file("a", samples.save_from_before_repaints())
    var sitting = Sitting("--seed 5 --save a")
    opened = sitting.press(" ")
    expect ["Imran Joshi", "K S · ·", "Your marks  TP2 "].all(cue => opened.contains(cue))
    expect sitting.press("\tTP2\rTP1\r").contains("TP2 is now TP1.")
    sitting.come_back()
    screen = sitting.press(" ")
    expect ["Imran Joshi", "K S · ·", "Your marks  TP1 "].all(cue => screen.contains(cue))
  })
}

fn Sitting.seconds_left(edit self) -> Int {
  clock = @screen().cut_text("Lunch bell in ").1 else panic("there's no clock")
  60 * (clock[..1].to_int() else panic("no minutes"))
    + (clock[2..4].to_int() else panic("no seconds"))
}

test "a kill or a power cut loses no more than a second of a rush" with scenarios {
  scenarios.run(main.main, autostart: false, () => {
    var sitting = Sitting("--seed 5 --save a")
    _ = sitting.press(" a\rb\rc\rd\r 1")
    wait(4s + 300ms * each(0..5))
    seen = sitting.seconds_left()
    if each(false, true) { power_loss() } else { sitting.kill() }

    sitting = Sitting("--save a")
    expect sitting.press(" ").contains("Stations 1") and seen <= sitting.seconds_left() <= seen + 1
  })
}

test "a second game is refused the file until the first is killed" with scenarios {
  scenarios.run(main.main, autostart: false, () => {
    var first = Sitting("--seed 5 --save a")
    _ = first.press(" a\r")
    expect refusal("--save a") == "lunchtin: can't use a: another running game is using it"
    expect first.press("b").contains("B · · ·")
    first.kill()
    expect refusal("--seed 6 --save a")
      .ends_with("a: it holds a game that was begun with another seed")
    var second = Sitting("--seed 5 --save a")
    expect second.screen().contains("with 1 tin marked")
  })
}

test "of three games that start at once, just one gets the file" with scenarios {
  scenarios.run(main.main, autostart: false, () => {
    // The simulation may pause each of them for seconds, before any of its calls on files.
    runs = simulate(only: [], () => {
      started =
        List.filled_by(3, seed => start_command("--seed {seed} --save a", has_terminal: true))
      while started.any(
        run => run.exit_code() is none and not run.terminal_output().contains("LUNCH TIN")
      ) {
        wait(500ms)
      }

      started
    })

    expect runs.count(run => run.exit_code() == 1) == 2
    winner = runs.find_where(run => run.exit_code() is none) else panic("none is running")
    runs[winner].type_text("q")
    expect runs[winner].wait_for_exit(5s) == 0
    var again = Sitting("--seed {winner} --save a")
    expect again.quit() == 0
  })
}

// Marks one tin, and then another that can't be saved.
fn with_a_failed_save() -> Sitting {
  var sitting = Sitting("--seed 5 --save a")
  expect not sitting.press(" a\r").contains("Not saved")
  set_disk_fault(:full)
  expect sitting.press("b\r").contains("Not saved")
  sitting
}

test "while saves fail, every screen says so, and so does leaving" with scenarios {
  scenarios.run(main.main, autostart: false, () => {
    var sitting = with_a_failed_save()
    for keys in ["c\r ", "\x7fd\r", " ", "\x1b", "n", "n"] {
      expect sitting.press(keys).contains("Not saved")
    }

    (key, exit_code) = each(("q", 1), ("\x03", 130))
    _ = sitting.press(key)
    expect sitting.exit_code() == exit_code
    expect sitting.process.stderr().contains("lunchtin: Not saved to a: ")

    set_disk_fault(:ok)
    sitting = Sitting("--save a")
    expect sitting.screen().contains("with 1 tin marked")
  })
}

test "when saving works again, the warning goes and nothing is lost" with scenarios {
  scenarios.run(main.main, autostart: false, () => {
    var sitting = with_a_failed_save()
    set_disk_fault(:ok)
    if each(false, true) {
      wait(1s)
      expect not sitting.screen().contains("Not saved")
    }

    expect not sitting.press("c\r").contains("Not saved")
    sitting.come_back()
    expect sitting.screen().contains("with 3 tins marked")
  })
}

test "a disk that has stopped answering doesn't hold up a rush's keys or its clock" with scenarios {
  scenarios.run(main.main, autostart: false, () => {
    var sitting = Sitting("--seed 5 --save a")
    _ = sitting.press(" a\rb\rc\rd\r ")
    set_disk_fault(:stalled("a"))
    wait(10s)
    expect sitting.press("1").contains("Trains 1") and sitting.seconds_left() == 72
    set_disk_fault(:ok)
    sitting.come_back()
    expect sitting.press(" ").contains("Trains 1")
  })
}

fn contents_of(path: Str) -> List<u8> { read_file_bytes(path) else panic("{path} is missing") }

fn copy_file(from: Str, to: Str) { write_file(to, contents_of(from)) }

fn move_file(from: Path, to: Path) {
  main_host().run_function(() => io.rename(from, to) catch e { panic("{e}") })
}

// The first screen of the game that's in this file.
fn opening(path: Str) -> Text {
  var sitting = Sitting("--save {path}")
  screen = sitting.screen()
  sitting.kill()
  screen
}

test "a backup that I put back after giving up a game isn't overwritten" with scenarios {
  scenarios.run(main.main, autostart: false, () => {
    var sitting = Sitting("--seed 5 --save a")
    _ = sitting.press(" TP1\rKS1\rTS3\r")
    sitting.come_back()
    backup = contents_of("a")
    copy_file("a", "bak")
    _ = sitting.press("ny")
    move_file("bak", "a")
    expect sitting.quit() == 1 and sitting.process.stderr().contains("Not saved")
    expect contents_of("a") == backup and opening("a").contains("with 3 tins")
  })
}

test "the save before the latest is left alone, and saving works once it's gone" with scenarios {
  scenarios.run(main.main, autostart: false, () => {
    var sitting = Sitting("--seed 5 --save a")
    _ = sitting.press(" TP1\r")
    copy_file("a", "bak")
    _ = sitting.press("KS1\r")
    copy_file("bak", "a")
    expect sitting.press("TS3\r").contains("Not saved")
    wait(3s)
    expect contents_of("a") == contents_of("bak")

    move_file("a", "old")
    wait(2s)
    expect not sitting.screen().contains("Not saved")
    sitting.kill()
    expect opening("a").contains("with 3 tins") and opening("old").contains("with 1 tin ")
  })
}

const advice = "Moving that away lets this game be saved."

test "the pause says why a save that was cut short isn't replaced, and what to do" with scenarios {
  scenarios.run(main.main, autostart: false, () => {
    (name, shown) = each(("a", "Not saved to a:"), ("x".repeat(199) + "y", "xxxxy:"))
    var sitting = Sitting("--seed 5 --save {name}")
    _ = sitting.press(" TP1\r")
    write_file(name, contents_of(name)[..50])
    _ = sitting.press("KS1\r")
    pause = sitting.press("\x1b")
    cues = [
      shown[..],
      "something else has been put there",
      advice,
      "Quitting loses what isn't saved.",
      "Monday, week 1, with 2 tins",
      "Saturday.",
      "q quit",
    ]
    expect cues.filter(cue => not pause.contains(cue)) == []

    remove_file(name)
    wait(2s)
    ordinary = sitting.screen()
    expect sitting.quit() == 0
    expect opening(name) == ordinary and ordinary.contains("with 2 tins")
  })
}

type Mishap = text_there | nothing_in_it | game_there | folder_there | no_folder | full | no_sync

// The save has to be in the folder d.
fn Mishap.befall(self, name: Str) {
  match self {
    :text_there => write_file(name, "hello")
    :nothing_in_it => write_file(name, "")
    :game_there => write_file(name, samples.save_from_before_repaints())
    :folder_there => {
      remove_file(name)
      write_file("{name}/b", "")
    }
    :no_folder => move_file("d", "e")
    :full => set_disk_fault(:full)
    :no_sync => set_disk_fault(:error)
  }
}

test "however saving fails, the pause gives q's reason, and advice if it would help"
    with scenarios {
  scenarios.run(main.main, autostart: false, () => {
    write_file("d/other", "")
    name = "d/" + each("", "x".repeat(200), "箱".repeat(60), "\t\n".repeat(40)) + ".save"
    var sitting = Sitting("--seed 5 --save '{name}'")
    mishap = each(Mishap.all)
    mishap.befall(name)
    _ = sitting.press(" TP1\r")
    pause = sitting.press("\x1b")
    expect sitting.quit() == 1
    reason = sitting.process.stderr().cut_last(':').1 else panic("q gave no reason")
    cues = ["Not saved to d/", ".save:", reason.trim(), "Quitting loses", "1 tin", "Saturday."]
    expect cues.filter(cue => not pause.contains(cue)) == []
    expect pause.contains(advice) == (mishap is not :no_folder | :full | :no_sync)
  })
}

// Each save makes a new file, which has another Stat.
fn stat_of(path: Path) -> io.Stat? {
  main_host().run_function(() => io.stat(path) catch e { panic("{e}") })
}

test "an idle game leaves its save alone, and writes it again if it's deleted" with scenarios {
  scenarios.run(main.main, autostart: false, () => {
    var sitting = Sitting("--seed 5 --save a")
    _ = sitting.press(" TP1\r\x1b")
    written = stat_of("a")
    wait(5s)
    expect stat_of("a") == written

    copy_file("a", "bak")
    move_file("bak", "a")
    copied = stat_of("a")
    wait(5s)
    expect copied != written and stat_of("a") == copied

    remove_file("a")
    wait(2s)
    sitting.kill()
    expect not sitting.process.terminal_output().contains("Not saved")
    expect opening("a").contains("with 1 tin ")
  })
}

test "a pause tells me that the save's folder has gone, and that it's back" with scenarios {
  scenarios.run(main.main, autostart: false, () => {
    write_file("d/other", "")
    var sitting = Sitting("--seed 5 --save d/a")
    ordinary = sitting.press(" TP1\r\x1b")
    written = stat_of("d/a")
    move_file("d", "e")
    wait(2s)
    pause = sitting.screen()
    expect pause.contains("Not saved to d/a:") and pause.contains("no such file or folder")
    expect not pause.contains(advice)

    move_file("e", "d")
    wait(2s)
    expect sitting.screen() == ordinary and stat_of("d/a") == written
  })
}

type PartOfDay = morning | before_rush | evening

// Each screen, how to reach it from a game that has just been opened, and what it says.
table Screen | saved_in: PartOfDay | keys: Str | cue: Str {
  pause      | :morning            | ""        | "q quit"
  question   | :morning            | "n"       | "Give up this game"
  lid        | :morning            | " KS"     | "K S · ·"
  repaint    | :morning            | " \t"     | "Repaint a mark"
  too_small  | :morning            | ""        | "Make the terminal"
  boards     | :before_rush        | " "       | "Today's trains"
  rush       | :before_rush        | "  "      | "Which train?"
  report     | :evening            | " "       | "Evening report"
  payday     | :evening            | "  "      | "Payday"
}

fn saturday(part: PartOfDay) -> Game {
  var game = game_on(6, 5)
  if part is :morning { return game }

  while game.phase is :marking(_) { number_tin(edit game) }
  if part is :before_rush { return game }

  game.start_rush()
  wait_for_bell(edit game)
  game
}

// A game in d/a that's been left for a second on this screen.
fn left_on(screen: Screen) -> Sitting {
  write_file("d/a", save_format.encode(saturday(screen.saved_in)))
  var sitting = Sitting("--save d/a")
  if screen is :too_small { sitting.process.resize(79, 24) }
  expect sitting.press(screen.keys).contains(screen.cue)
  wait(1s)
  sitting
}

test "on any screen, a deleted save is back within two seconds, as it was" with scenarios {
  scenarios.run(main.main, autostart: false, () => {
    screen = each(Screen.all)
    sitting = left_on(screen)
    deleted = contents_of("d/a")
    remove_file("d/a")
    wait(2s)
    expect not sitting.process.terminal_output().contains("Not saved")
    sitting.kill()
    if screen is not :rush { expect contents_of("d/a") == deleted }
    expect opening("d/a").contains("Saturday, week 1")
  })
}

test "on any screen, a save that can't be put back is told of within two seconds" with scenarios {
  scenarios.run(main.main, autostart: false, () => {
    screen = each(Screen.all)
    var sitting = left_on(screen)
    mishap = each(Mishap.all)
    mishap.befall("d/a")
    if mishap is :full | :no_sync { remove_file("d/a") }
    wait(2s)
    for _ in 0..10 { expect sitting.press("").contains("Not saved") }
    expect sitting.screen().contains(screen.cue)
  })
}

fn in_a_rush() -> Sitting {
  write_file("d/other", "")
  var sitting = Sitting("--seed 5 --save d/a")
  expect sitting.press(" A\rB\rC\rD\r ").contains("Lunch bell in 1:22")
  sitting
}

test "a disk that stops answering in a rush is told of, until saving catches up" with scenarios {
  scenarios.run(main.main, autostart: false, () => {
    var sitting = in_a_rush()
    set_disk_fault(:stalled("d"))
    wait(2s)
    screen = sitting.press("1")
    expect screen.contains("Not saved") and screen.contains("Trains 1")
    wait(each(0s, 5s))
    paused_at = sitting.seconds_left()
    pause = sitting.press("\x1b")
    expect pause.contains("the disk isn't answering") and not pause.contains(advice)

    set_disk_fault(:ok)
    expect not sitting.press("").contains("Not saved")
    sitting.kill()
    sitting = Sitting("--save d/a")
    expect sitting.press(" ").contains("Terminus 3") and sitting.seconds_left() == paused_at
  })
}

type Event = nothing | escape | stall | answer | delete

// The clock in the save, as the screen would show it.
fn saved_seconds_left() -> Int? {
  game = save_format.decode(try read_file_bytes("d/a")) catch e { panic("{e}") }
  :sorting(rush) = game.phase else panic("it isn't in a rush")
  rush.ticks_left.ceil_div(10)
}

test "with no warning, the save is at most two seconds behind, whatever the disk does" (
  events: List<(Event, u8)>,
) with scenarios {
  scenarios.run(main.main, autostart: false, () => {
    var sitting = in_a_rush(), clocks = List.filled(20, 82)
    var is_stalled = false, since_stall = 20, since_delete = 20  // in tenths of a second
    for (event, tenths) in events.first_items(8) {
      match event {
        :nothing => {}
        :escape => sitting.process.type_text("\x1b")
        :stall | :answer => {
          is_stalled = event is :stall
          set_disk_fault(if is_stalled { :stalled("d") } else { :ok }, optional: true)
        }
        :delete => if read_file_bytes("d/a") is not none {
          remove_file("d/a")
          since_delete = 0
        }
      }

      for _ in 0..=tenths % 32 {
        screen = sitting.press("")
        is_paused = screen.contains("q quit")
        clocks.push(if is_paused { clocks[19] } else { sitting.seconds_left() })
        two_seconds_ago = clocks.remove(0)
        since_stall = if is_stalled { 0 } else { since_stall + 1 }
        since_delete += 1
        if screen.contains("Not saved") {
          expect since_stall == 0
        } else if saved_seconds_left() is some(saved) {
          expect saved <= two_seconds_ago
        } else {
          expect since_delete < 20
        }
      }
    }

    set_disk_fault(:ok)
  })
}

test "a slow disk, or a program that's been stopped for a while, brings no warning" with scenarios {
  scenarios.run(main.main, autostart: false, () => {
    var sitting = in_a_rush()
    set_disk_fault(:slow(100ms))  // A save has two syncs.
    wait(5s + 100ms * each(0..7))
    main_host().pause(5s)
    wait(10s)
    _ = sitting.press("\x1b")
    wait(5s)
    expect not sitting.process.terminal_output().contains("Not saved")
  })
}

test "wherever in a save the disk stops answering, the rush goes on and I'm told" with scenarios {
  scenarios.run(main.main, autostart: false, () => {
    var sitting = in_a_rush()
    remove_file("d/a.lock")  // So that the save has to take the lock again.
    operation = each(1..=50)
    (_, stalled) = sim.pause_at_file_operation(
      operation,
      1m,
      () => wait(700ms),
      _ => set_disk_fault(:stalled("d")),
    )

    if operation == 50 { expect stalled is none }  // So no operation was left out.
    if stalled is none { return }
    wait(2500ms)
    expect sitting.screen().contains("Not saved") and sitting.seconds_left() == 79
    set_disk_fault(:ok)
  })
}

test "a start with no terminal doesn't stand in the way of a seed that I choose" with scenarios {
  scenarios.run(main.main, autostart: false, () => {
    expect run_command("--save n").exit_code == 1
    var sitting = Sitting("--seed 5 --save n")
    expect sitting.process.exit_code() is none and sitting.press(" ").contains("Kiran Patil")
  })
}

test "with no terminal for its keys or its screen, a start changes no file" with scenarios {
  scenarios.run(main.main, autostart: false, settings: ["HOME=/tmp"], () => {
    write_file("good", samples.save_from_before_repaints())
    write_file("bad", "hello")
    before = main_host().edit_disk(disk => disk.files)
    arguments = each("", "--seed 5", "--save n", "--seed 5 --save n", "--save good", "--save bad")
    process = match each(0..3) {
      0 => start_command(arguments)
      1 => start_command(arguments, piped_input: "q".bytes, has_terminal: true)
      else => start_command(arguments, has_piped_output: true, has_terminal: true)
    }

    expect process.wait_for_exit(5s) == 1
    [line] = process.stderr().lines() else panic("there isn't just one line")
    expect line.contains(if arguments == "--save bad" { "use bad:" } else { "use the terminal:" })
    expect main_host().edit_disk(disk => disk.files) == before
  })
}
