// These tests run the real main on a fake terminal. Time is simulated, so waiting takes no time.
import sockets { FakeSignals }
import system { FakeDisk, FakeEnv, FakeLog, FakeStdin, FakeStdout }
import unix { FakeTerminal }

fn env_with_home() -> FakeEnv {
  var env = FakeEnv.new()
  env.vars["HOME"] = "/tmp"
  env
}

with Env = env_with_home(),
  Fs, Disk, FileInfo, FileControl = FakeDisk.new(),
  Log = FakeLog.new(),
  Signals = FakeSignals.new(),
  Stdin = FakeStdin { input: [], stays_open: true },
  Stdout, Console = FakeStdout.new(),
  Terminal = FakeTerminal.new()

test "q quits, and the terminal is put back" {
  // If the q were lost, the program would rightly keep running.
  run_as_written()
  Stdin.after(1s, " ")
  Stdin.after(2s, "\x1b")
  Stdin.after(2100ms, "q")
  expect main() == 0 and Terminal.mode is :normal
  expect Stdout.out.contains("Monday")
}

test "Ctrl-C isn't a success" {
  run_as_written()
  Stdin.after(1s, "\x03")
  expect main() == 130
}

test "Ctrl-C still quits while the game is asking whether to give up" {
  run_as_written()
  Stdin.after(1s, "n")
  Stdin.after(2s, "\x03")
  expect main() == 130 and Stdout.out.contains("Give up this game")
}

test "the terminal is put back after SIGTERM" {
  run_as_written()  // If the signal were lost, the program would rightly keep running.
  Signals.after(1s, :term)
  _ = main()
  expect Terminal.mode is :normal and Signals.exit_signal == :term
}

test "it says so if there's no terminal" {
  Terminal.attached = false
  expect main() == 1 and Log.lines.any(line => line.contains("can't use the terminal"))
}

test "--seed chooses the city" {
  run_as_written()
  (seed, station) = each(("1", "Moti"), ("5", "Kamalganj"))
  Env.arguments = ["--seed", seed]
  Stdin.after(1s, " ")
  Stdin.after(2s, "\x1b")
  Stdin.after(2100ms, "q")
  expect main() == 0 and Stdout.out.contains(station)
}

test "Alt-Q in a rush doesn't throw the game away" {
  run_as_written()
  Stdin.after(1s, " a\rb\rc\rd\r ")
  Stdin.after(2s, "\x1bq")
  Stdin.after(5s, "\x03")
  expect main() == 130 and Stdout.out.contains("Lunch bell in 1:19")
}

// A terminal sends Alt and a key as Esc and that key's byte.
test "a key that's pressed with Alt doesn't quit, pause, mark a lid or send a tin" {
  run_as_written()
  chord: [u8; 2] = [0x1b, each(List.filled_by(96, above => u8(' ' + above)) + ['\r', '\t'])]
  Stdin.after(1s, " x")
  Stdin.after(2s, chord)
  Stdin.after(3s, "yz")
  Stdin.after(4s, "\rb\rc\rd\r ")
  Stdin.after(5s, chord)
  Stdin.after(6500ms, "\x03")
  expect main() == 130 and Stdout.out.contains("X Y Z ·")
  expect Stdout.out.contains("Lunch bell in 1:20") and not Stdout.out.contains("Trains 1")
}
