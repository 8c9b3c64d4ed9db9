// The options choose the game. A start that's refused says why, and changes no file.
import server/scenarios { main_host, read_file_bytes, run_command, start_command, wait, write_file }
import ./sitting { Sitting }
import /src/main
import /src/samples

// The program's one line of complaint, which has to come before it takes the screen.
fn refusal(arguments: Str) -> Text {
  sitting = Sitting(arguments)
  expect sitting.exit_code() == 1 and not sitting.process.terminal_output().has('\x1b')
  [line] = sitting.process.stderr().lines() else panic("there isn't just one line")
  line
}

test "a wrong option is refused, --help lists the right ones, and neither makes a file"
    with scenarios {
  scenarios.run(main.main, autostart: false, settings: ["HOME=/tmp"], () => {
    for (arguments, reason) in [
      ("--seed x", "--seed has to be an integer"),
      ("--bogus", "unknown option --bogus"),
    ] {
      refused = run_command(arguments)
      expect refused.exit_code == 2 and refused.stderr == "lunchtin: {reason} (see --help)\n"
    }

    help = run_command("--help")
    expect help.exit_code == 0
    expect help.stdout.contains("--seed N") and help.stdout.contains("--save FILE")
    expect main_host().edit_disk(disk => disk.files.is_empty())
  })
}

test "a practice game keeps nothing, and a game at home lasts until it's given up" with scenarios {
  scenarios.run(main.main, autostart: false, settings: ["HOME=/tmp"], () => {
    var practice = Sitting("--seed 5")
    expect practice.screen().contains("practice game. Nothing is saved.")
    _ = practice.press(" a\r")
    expect practice.quit() == 0 and main_host().edit_disk(disk => disk.files.is_empty())

    var first = Sitting("")
    _ = first.press(" a\r")
    expect first.quit() == 0 and read_file_bytes("/tmp/.lunchtin") is not none

    var second = Sitting("")
    expect second.press("nq").contains("with 1 tin marked") and second.process.exit_code() is none
    _ = second.press("ny")
    expect second.quit() == 0

    var third = Sitting("")
    expect third.screen().contains("Monday, week 1, with 0 tins marked")
  })
}

test "with no home folder and neither option, it suggests --save" with scenarios {
  scenarios.run(
    main.main,
    autostart: false,
    settings: [each("A=b", "HOME=", "HOME=/nowhere")],
    () => {
      line = refusal("")
      expect line.contains(".lunchtin") and line.contains("--save")
    },
  )
}

test "a file that's no good is refused by name, with the reason" with scenarios {
  scenarios.run(main.main, autostart: false, () => {
    var first = Sitting("--seed 5 --save d")
    expect first.quit() == 0
    good = read_file_bytes("d") else panic("nothing was saved")
    var changed = copy good
    changed[good.size / 2] ^= 1
    files: List<(List<u8>, Text)> = [
      ([], "it's empty"),
      ("hello".bytes, "it isn't a saved game"),
      (good[..good.size - 1], "it's damaged or cut short"),
      (changed, "it's damaged or cut short"),
    ]
    for (contents, reason) in files {
      write_file("a", contents)
      expect refusal("--save a") == "lunchtin: can't use a: " + reason
      expect read_file_bytes("a") == contents
    }

    write_file("folder/b", "")
    expect refusal("--save folder") == "lunchtin: can't use folder: it's a folder"
    expect refusal("--save nowhere/a") == "lunchtin: can't use nowhere/a: no such file or folder"
  })
}

test "a second game is refused the file until the first is killed" with scenarios {
  scenarios.run(main.main, autostart: false, () => {
    var first = Sitting("--seed 5 --save a")
    _ = first.press(" a\r")
    expect refusal("--save a") == "lunchtin: can't use a: another running game is using it"
    expect first.press("b").contains("B · · ·")
    first.kill()
    expect refusal("--seed 6 --save a")
      .ends_with("a: it holds a game that was begun with another seed")
    var second = Sitting("--seed 5 --save a")
    expect second.screen().contains("with 1 tin marked")
  })
}

test "of three games that start at once, just one gets the file" with scenarios {
  scenarios.run(main.main, autostart: false, () => {
    // The simulation may pause each of them for seconds, before any of its calls on files.
    runs = simulate(only: [], () => {
      started =
        List.filled_by(3, seed => start_command("--seed {seed} --save a", has_terminal: true))
      while started.any(
        run => run.exit_code() is none and not run.terminal_output().contains("LUNCH TIN")
      ) {
        wait(500ms)
      }

      started
    })

    expect runs.count(run => run.exit_code() == 1) == 2
    winner = runs.find_where(run => run.exit_code() is none) else panic("none is running")
    runs[winner].type_text("q")
    expect runs[winner].wait_for_exit(5s) == 0
    var again = Sitting("--seed {winner} --save a")
    expect again.quit() == 0
  })
}

test "a start with no terminal doesn't stand in the way of a seed that I choose" with scenarios {
  scenarios.run(main.main, autostart: false, () => {
    expect run_command("--save n").exit_code == 1
    var sitting = Sitting("--seed 5 --save n")
    expect sitting.process.exit_code() is none and sitting.press(" ").contains("Kiran Patil")
  })
}

test "with no terminal for its keys or its screen, a start changes no file" with scenarios {
  scenarios.run(main.main, autostart: false, settings: ["HOME=/tmp"], () => {
    write_file("good", samples.save_from_before_repaints())
    write_file("bad", "hello")
    before = main_host().edit_disk(disk => disk.files)
    arguments = each("", "--seed 5", "--save n", "--seed 5 --save n", "--save good", "--save bad")
    process = match each(0..3) {
      0 => start_command(arguments)
      1 => start_command(arguments, piped_input: "q".bytes, has_terminal: true)
      else => start_command(arguments, has_piped_output: true, has_terminal: true)
    }

    expect process.wait_for_exit(5s) == 1
    [line] = process.stderr().lines() else panic("there isn't just one line")
    expect line.contains(if arguments == "--save bad" { "use bad:" } else { "use the terminal:" })
    expect main_host().edit_disk(disk => disk.files) == before
  })
}
