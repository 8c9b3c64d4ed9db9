// A disk that stops answering doesn't hold up a rush, and I'm told before the save is two seconds
// behind.
import sim
import server/scenarios { main_host, read_file_bytes, remove_file, set_disk_fault, wait }
import ./sitting { Sitting, advice, in_a_rush }
import /src/main
import /src/save_format

type Event = nothing | escape | stall | answer | delete

// The clock in the save, as the screen would show it.
fn saved_seconds_left() -> Int? {
  game = save_format.decode(try read_file_bytes("d/a")) catch e { panic("{e}") }
  :sorting(rush) = game.phase else panic("it isn't in a rush")
  rush.ticks_left.ceil_div(10)
}

test "a disk that has stopped answering doesn't hold up a rush's keys or its clock" with scenarios {
  scenarios.run(main.main, autostart: false, () => {
    var sitting = Sitting("--seed 5 --save a")
    _ = sitting.press(" a\rb\rc\rd\r ")
    set_disk_fault(:stalled("a"))
    wait(10s)
    expect sitting.press("1").contains("Trains 1") and sitting.seconds_left() == 72
    set_disk_fault(:ok)
    sitting.come_back()
    expect sitting.press(" ").contains("Trains 1")
  })
}

test "a disk that stops answering in a rush is told of, until saving catches up" with scenarios {
  scenarios.run(main.main, autostart: false, () => {
    var sitting = in_a_rush()
    set_disk_fault(:stalled("d"))
    wait(2s)
    screen = sitting.press("1")
    expect screen.contains("Not saved") and screen.contains("Trains 1")
    wait(each(0s, 5s))
    paused_at = sitting.seconds_left()
    pause = sitting.press("\x1b")
    expect pause.contains("the disk isn't answering") and not pause.contains(advice)

    set_disk_fault(:ok)
    expect not sitting.press("").contains("Not saved")
    sitting.kill()
    sitting = Sitting("--save d/a")
    expect sitting.press(" ").contains("Terminus 3") and sitting.seconds_left() == paused_at
  })
}

test "wherever in a save the disk stops answering, the rush goes on and I'm told" with scenarios {
  scenarios.run(main.main, autostart: false, () => {
    var sitting = in_a_rush()
    remove_file("d/a.lock")  // So that the save has to take the lock again.
    operation = each(1..=50)
    (_, stalled) = sim.pause_at_file_operation(
      operation,
      1m,
      () => wait(700ms),
      _ => set_disk_fault(:stalled("d")),
    )

    if operation == 50 { expect stalled is none }  // So no operation was left out.
    if stalled is none { return }
    wait(2500ms)
    expect sitting.screen().contains("Not saved") and sitting.seconds_left() == 79
    set_disk_fault(:ok)
  })
}

test "with no warning, the save is at most two seconds behind, whatever the disk does" (
  events: List<(Event, u8)>,
) with scenarios {
  scenarios.run(main.main, autostart: false, () => {
    var sitting = in_a_rush(), clocks = List.filled(20, 82)
    var is_stalled = false, since_stall = 20, since_delete = 20  // in tenths of a second
    for (event, tenths) in events.first_items(8) {
      match event {
        :nothing => {}
        :escape => sitting.process.type_text("\x1b")
        :stall | :answer => {
          is_stalled = event is :stall
          set_disk_fault(if is_stalled { :stalled("d") } else { :ok }, optional: true)
        }
        :delete => if read_file_bytes("d/a") is not none {
          remove_file("d/a")
          since_delete = 0
        }
      }

      for _ in 0..=tenths % 32 {
        screen = sitting.press("")
        is_paused = screen.contains("q quit")
        clocks.push(if is_paused { clocks[19] } else { sitting.seconds_left() })
        two_seconds_ago = clocks.remove(0)
        since_stall = if is_stalled { 0 } else { since_stall + 1 }
        since_delete += 1
        if screen.contains("Not saved") {
          expect since_stall == 0
        } else if saved_seconds_left() is some(saved) {
          expect saved <= two_seconds_ago
        } else {
          expect since_delete < 20
        }
      }
    }

    set_disk_fault(:ok)
  })
}

test "a slow disk, or a program that's been stopped for a while, brings no warning" with scenarios {
  scenarios.run(main.main, autostart: false, () => {
    var sitting = in_a_rush()
    set_disk_fault(:slow(100ms))  // A save has two syncs.
    wait(5s + 100ms * each(0..7))
    main_host().pause(5s)
    wait(10s)
    _ = sitting.press("\x1b")
    wait(5s)
    expect not sitting.process.terminal_output().contains("Not saved")
  })
}
