// While saving fails, every screen says "Not saved", and the pause says why.
import server/scenarios { set_disk_fault, wait, write_file }
import ./sitting { Mishap, Sitting, advice }
import /src/main

// Marks one tin, and then another that can't be saved.
fn with_a_failed_save() -> Sitting {
  var sitting = Sitting("--seed 5 --save a")
  expect not sitting.press(" a\r").contains("Not saved")
  set_disk_fault(:full)
  expect sitting.press("b\r").contains("Not saved")
  sitting
}

test "while saves fail, every screen says so, and so does leaving" with scenarios {
  scenarios.run(main.main, autostart: false, () => {
    var sitting = with_a_failed_save()
    for keys in ["c\r ", "\x7fd\r", " ", "\x1b", "n", "n"] {
      expect sitting.press(keys).contains("Not saved")
    }

    (key, exit_code) = each(("q", 1), ("\x03", 130))
    _ = sitting.press(key)
    expect sitting.exit_code() == exit_code
    expect sitting.process.stderr().contains("lunchtin: Not saved to a: ")

    set_disk_fault(:ok)
    sitting = Sitting("--save a")
    expect sitting.screen().contains("with 1 tin marked")
  })
}

test "when saving works again, the warning goes and nothing is lost" with scenarios {
  scenarios.run(main.main, autostart: false, () => {
    var sitting = with_a_failed_save()
    set_disk_fault(:ok)
    if each(false, true) {
      wait(1s)
      expect not sitting.screen().contains("Not saved")
    }

    expect not sitting.press("c\r").contains("Not saved")
    sitting.come_back()
    expect sitting.screen().contains("with 3 tins marked")
  })
}

test "however saving fails, the pause gives q's reason, and advice if it would help"
    with scenarios {
  scenarios.run(main.main, autostart: false, () => {
    write_file("d/other", "")
    name = "d/" + each("", "x".repeat(200), "箱".repeat(60), "\t\n".repeat(40)) + ".save"
    var sitting = Sitting("--seed 5 --save '{name}'")
    mishap = each(Mishap.all)
    mishap.befall(name)
    _ = sitting.press(" TP1\r")
    pause = sitting.press("\x1b")
    expect sitting.quit() == 1
    reason = sitting.process.stderr().cut_last(':').1 else panic("q gave no reason")
    cues = ["Not saved to d/", ".save:", reason.trim(), "Quitting loses", "1 tin", "Saturday."]
    expect cues.filter(cue => not pause.contains(cue)) == []
    expect pause.contains(advice) == (mishap is not :no_folder | :full | :no_sync)
  })
}
