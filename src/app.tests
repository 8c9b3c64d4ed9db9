const start_rush = " a\rb\rc\rd\r "

// Types the keys, lets this many tenths of a second pass, and returns the text on the screen.
fn press(edit session: ui.Session, edit app: App, keys: Str, tenths: Int = 0) -> Text {
  session.send_keys(keys, uses_alt: false)
  frame = session.render((edit provider) => with ui.View = edit provider { app.show() })
  if tenths == 0 { return frame.text() }
  session.advance(100ms)
  press(edit session, edit app, "", tenths - 1)
}

test "it opens with the instructions, in full" {
  var app = App.new(1), session = ui.Session.new((80, 24))
  screen = press(edit session, edit app, "")
  expect screen.contains("Saturday.") and not screen.contains("…")
}

test "a pause hides the tins, and stops the clock and the keys" {
  var app = App.new(1), session = ui.Session.new((80, 24))
  before = press(edit session, edit app, start_rush + "1", tenths: 10)
  expect before.contains("Lunch bell in 1:21")
  expect not press(edit session, edit app, "\x1b12", tenths: 50).contains("Which train?")
  expect press(edit session, edit app, each(" ", "\x1b")) == before
}

test "a terminal that's too small pauses the game" {
  var app = App.new(1), session = ui.Session.new((80, 24))
  before = press(edit session, edit app, start_rush)
  session.resize(each((79, 24), (80, 23), (1, 1), (0, 0)))
  expect not press(edit session, edit app, "12", tenths: 50).contains("Which train?")
  session.resize((80, 24))
  expect press(edit session, edit app, "") == before
}

test "q is a mark on a lid, and only quits from a pause" {
  var app = App.new(1), session = ui.Session.new((80, 24))
  expect press(edit session, edit app, " q").contains("Q · · ·") and not session.has_quit()
  expect press(edit session, edit app, "\x1b").contains("q quit") and not session.has_quit()
  _ = press(edit session, edit app, "q")
  expect session.has_quit()
}

test "the same seed and keys give the same game, whatever the keys are" (
  seed: u64,
  steps: List<(u8, Char)>,
) {
  var screens = List<Text>()
  for _ in 0..2 {
    var app = App.new(seed), session = ui.Session.new((80, 24)), shown = ""
    for (choice, char) in steps.first_items(12) {
      keys: List<Text> = [start_rush, " ", "\r", "\x7f", "\x1b", "1", "2", "b", "{char}"]
      shown.add(press(edit session, edit app, keys[choice % keys.size], tenths: choice % 2))
    }

    screens.push(shown)
  }

  expect screens[0] == screens[1]
}
