// These tests are on the reckoning of lag. sittings/ has those on saving as a player sees it.

fn lag_after(history: [Progress]) -> Lag {
  var lag = Lag {}
  for progress in history { lag.record(progress) }
  lag
}

test "a save leaves the file as far behind as it took, unless the game stood still" {
  (is_current, behind) = each((false, 300ms), (true, 0s))
  lag = lag_after([:time_passed(500ms), :save_began, :time_passed(300ms), :save_ended(is_current)])
  expect lag.file == behind
}

test "a save that began before the warning doesn't end it, and the next one does" {
  var lag = lag_after([:time_passed(500ms), :save_began, :time_passed(1300ms)])
  expect not lag.is_late()
  lag.record(:time_passed(100ms))
  expect lag.is_late()
  lag.record(:save_ended(false))
  expect lag.is_late()
  lag.record(:save_began)
  lag.record(:save_ended(false))
  expect not lag.is_late()
}
