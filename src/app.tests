import random
import extra/tui { Frame }
import ./game { is_same, with_other_customers }
import ./save_format
import /test/autoplay { game_on, wait_for_bell }

const start_rush = " a\rb\rc\rd\r "

// Types the keys, lets this many tenths of a second pass, and returns the text on the screen.
fn press(edit session: ui.Session, edit app: App, keys: Str, tenths: Int = 0) -> Text {
  session.send_keys(keys)
  frame = session.render((edit provider) => with ui.View = edit provider { app.show() })
  if tenths == 0 { return frame.text() }
  session.advance(100ms)
  press(edit session, edit app, "", tenths - 1)
}

test "it opens with the instructions, in full" {
  var app = App.practice(1), session = ui.Session.new((80, 24))
  screen = press(edit session, edit app, "")
  expect screen.contains("Saturday.") and not screen.contains("…")
  expect screen.contains("Tab repaints a mark.")
}

test "Tab does nothing in a pause, in the rush, in the evening or on payday" {
  var app = App { game: game_on(each(1, 6), 5) }, session = ui.Session.new((80, 24))
  for keys in ["", start_rush + "b", "\x1b", " ", "", " "] {
    if keys.is_empty() { wait_for_bell(edit app.game) }

    before = press(edit session, edit app, keys)
    if app.mode is :playing and app.game.phase is :marking(_) { return }
    kept = app.game
    expect press(edit session, edit app, "\t") == before and is_same(app.game, kept)
  }

  expect app.game.phase is :payday
}

test "Esc pauses a repaint, which then carries on" {
  var app = App.practice(5), session = ui.Session.new((80, 24))
  before = press(edit session, edit app, each(" a\rb\ta", " a\rb\ta\rc"))
  expect before.contains("Repaint a mark")
    and press(edit session, edit app, "\x1b").contains("q quit")
  expect press(edit session, edit app, "\t ") == before
}

test "a pause hides the tins, and stops the clock and the keys" {
  var app = App.practice(1), session = ui.Session.new((80, 24))
  before = press(edit session, edit app, start_rush + "1", tenths: 10)
  expect before.contains("Lunch bell in 1:21")
  _ = press(edit session, edit app, "\x1b")
  expect not press(edit session, edit app, "12", tenths: 50).contains("Which train?")
  expect press(edit session, edit app, each(" ", "\x1b")) == before
}

test "a terminal that's too small pauses the game" {
  var app = App.practice(1), session = ui.Session.new((80, 24))
  before = press(edit session, edit app, start_rush)
  session.resize(each((79, 24), (80, 23), (1, 1), (0, 0)))
  expect not press(edit session, edit app, "12", tenths: 50).contains("Which train?")
  session.resize((80, 24))
  expect press(edit session, edit app, "") == before
}

test "q is a mark on a lid, and only quits from a pause" {
  var app = App.practice(1), session = ui.Session.new((80, 24))
  expect press(edit session, edit app, " q").contains("Q · · ·") and not session.has_quit()
  expect press(edit session, edit app, "\x1b").contains("q quit") and not session.has_quit()
  _ = press(edit session, edit app, "q")
  expect session.has_quit()
}

test "a pause says how far the game has got, and still has the instructions in full" {
  (day, expected) = each((1, "Monday, week 1, with 0 tins"), (9, "Wednesday, week 2, with 32 tins"))
  var app = App { game: game_on(day, 1) }, session = ui.Session.new((80, 24))
  screen = press(edit session, edit app, "")
  expect screen.contains(expected) and screen.contains("Saturday.") and not screen.contains("…")
}

// Marks one tin, pauses and presses n.
fn ask_to_give_up(edit session: ui.Session, edit app: App) {
  _ = press(edit session, edit app, " a\r\x1b")
  expect press(edit session, edit app, each("n", "N")).contains("Give up this game")
}

test "any key but y keeps the game, and only returns to the pause" {
  var app = App.practice(1), session = ui.Session.new((80, 24))
  ask_to_give_up(edit session, edit app)
  kept = app.game
  key = each("q", "n", " ", "Y", "é", "\r", "\t", "\x7f", "\x1b", "\x1b[A", "\x1by", "\x19")
  screen = press(edit session, edit app, key)
  expect screen.contains("with 1 tin marked") and screen.contains("q quit")
  expect press(edit session, edit app, "y") == screen
  expect is_same(app.game, kept) and not session.has_quit()
}

test "y starts the chosen seed's game again, paused" {
  var app = App.practice(5), session = ui.Session.new((80, 24))
  ask_to_give_up(edit session, edit app)
  screen = press(edit session, edit app, "y")
  expect screen.contains("Monday, week 1, with 0 tins") and screen.contains("q quit")
  expect is_same(app.game, Game.new(5))
}

test "with no seed chosen, y starts a game in a new city" {
  var app = App { game: Game.new(5) }, session = ui.Session.new((80, 24))
  ask_to_give_up(edit session, edit app)
  Random.below.answer_next(77)
  _ = press(edit session, edit app, "y")
  expect is_same(app.game, Game.new(77))
}

test "n and y are marks on a lid" {
  var app = App.practice(1), session = ui.Session.new((80, 24))
  expect press(edit session, edit app, " ny").contains("N Y · ·")
}

test "the same seed and keys give the same game, whatever the keys are" (
  seed: u64,
  steps: List<(u8, Char)>,
) {
  var screens = List<Text>()
  for _ in 0..2 {
    var app = App.practice(seed), session = ui.Session.new((80, 24)), shown = ""
    for (choice, char) in steps.first_items(12) {
      keys: List<Text> = [start_rush, " ", "\r", "\x7f", "\x1b", "\t", "1", "2", "b", "{char}"]
      shown.add(press(edit session, edit app, keys[choice % keys.size], tenths: choice % 2))
    }

    screens.push(shown)
  }

  expect screens[0] == screens[1]
}

// Two games that differ only in who the marked tins are for, each on a terminal of its own.
type Twins { apps: [App; 2], sessions: [ui.Session; 2], seen: Text = "" }

fn Twins.new(game: Game, size: (Int, Int), edit rng: random.Rng) -> Twins {
  other = with_other_customers(game, edit rng)
  Twins {
    apps: [App { game, mode: :playing }, App { game: other, mode: :playing }],
    sessions: [ui.Session.new(size), ui.Session.new(size)],
  }
}

// Does the same to both, and expects the same character in the same style in every cell.
fn Twins.press(edit self, keys: Str, time: Duration = 0s) {
  var frames = List<Frame>()
  for index in 0..2 {
    edit app = @apps[index]
    edit session = @sessions[index]
    session.advance(time)
    session.send_keys(keys)
    frames.push(session.render((edit provider) => with ui.View = edit provider { app.show() }))
  }

  if @apps.all(app => app.game.phase is :evening(_)) { return }
  expect frames[0].runs() == frames[1].runs()
  @seen.add(frames[0].text())
}

// Lets time pass without drawing.
fn Twins.skip(edit self, ticks: Int) {
  for edit app in @apps {
    for _ in 0..ticks { app.game.tick() }
  }
}

// The keys that send the tin in hand the right way, if there's one in hand.
fn right_keys(game: Game) -> Text? {
  :sorting(current) = game.phase else return none
  part = (try current.stop()).part()
  door = current.journeys[try current.in_hand].tin.customer.address
  line = 1 + try game.city.board(part).find(door.detail(part))
  "{line}\r"
}

// Plays a day for twins, mostly as suits the first one, so that the other makes many mistakes. It
// ends with a wait for the bell. Returns the text of every screen before the evening.
fn play_twins(day: Int, seed: u64, size: (Int, Int)) -> Text {
  var rng = random.new(seed), twins = Twins.new(game_on(day, seed), size, edit rng)
  for mark in ["a", "b", "c", "d"] {
    twins.press(mark)
    twins.press("\r")

    // From now on, this customer's address is a secret too.
    twins.apps[1].game = with_other_customers(twins.apps[0].game, edit rng)
  }

  for keys in ["\t", "z\r", "\x7fa\r", "z", "\r"] { twins.press(keys) }
  twins.press(" ")
  slips: List<Text> = ["0", "1", "2", "9", "b", "\r", "\x7f", "\x1b"]
  while twins.apps[0].game.phase is :sorting(current)
      and current.journeys.count(each => each.place is :at(_) | :on(_, _)) > 2 {
    if twins.apps[0].mode is :paused { twins.press(" ") }
    if rng.below(3) > 0 and right_keys(twins.apps[0].game) is some(keys) {
      twins.press(keys, 100ms)
    } else {
      twins.press(slips[rng.below(slips.size)], 100ms)
      twins.skip(rng.below(10))
    }
  }

  if twins.apps[0].mode is :paused { twins.press(" ") }
  while twins.apps[0].game.phase is :sorting(_) {
    twins.skip(90)
    twins.press("")
  }

  twins.seen
}

test "no screen before the evening depends on the address of a tin that's been marked" (
  seed: u64,
  day: u8,
  larger: (u8, u8),
) {
  set_time_limit(120s)
  _ = play_twins(1 + day % 5, seed, (80 + larger.0 % 40, 24 + larger.1 % 16))
}

test "the twins are compared in the morning, in a pause, and in every state of the rush" {
  seen = play_twins(9, 1, (80, 24))
  cues = [
    "Your marks", "Today's trains", "Which train?", "Which cart?", "Which floor?", "Another digit",
    "isn't on the board", "can't go back", "Catch your breath", "◂", "▸", "Lifts 1", "Doors 1",
    "q quit", "Lunch bell in 0:0", "No lid has", "new mark for A", "A is now Z.",
  ]
  expect cues.filter(cue => not seen.contains(cue)) == []
}

test "a failed save is shown in every part of the day, and on a terminal that's too small" {
  var app = App.saved(game_on(6, 1), none), session = ui.Session.new((80, 24))
  app.set_trouble("a", :replaced)
  for (keys, cue) in [
    (" ", "New customer"),
    ("a\rb\rc\rd\r", "Today's trains"),
    (" ", "Which train?"),
    ("", "Evening report"),
    (" ", "Payday"),
  ] {
    if keys.is_empty() { wait_for_bell(edit app.game) }

    screen = press(edit session, edit app, keys)
    expect screen.contains(cue) and screen.contains("Not saved")
  }

  session.resize(each((79, 24), (20, 1)))
  expect press(edit session, edit app, "").contains("Not saved")
}

test "the pause has room for the longest reason and the advice, and keeps the instructions" {
  var app = App.saved(game_on(9, 1), none), session = ui.Session.new((80, 24))
  name = "x".repeat(37)
  app.set_trouble(name, :disk(:not_file))
  screen = press(edit session, edit app, "")
  expect screen.contains("Not saved to {name}:") and not screen.contains("…")
  cues = ["used here.", "Moving that away", "Quitting loses", "Saturday.", "q quit"]
  expect cues.filter(cue => not screen.contains(cue)) == []
}

// One game played straight through, and the same game played with stops.
type Rounds { apps: [App; 2], sessions: [ui.Session; 2], screen: Text = "" }

// Does the same to both, and expects the same screen.
fn Rounds.press(edit self, keys: Str, tenths: Int = 0) {
  @screen = press(edit @sessions[0], edit @apps[0], keys, tenths)
  expect press(edit @sessions[1], edit @apps[1], keys, tenths) == @screen
}

fn Rounds.stop_and_come_back(edit self) {
  @apps[1] = App.saved(save_format.decode(save_format.encode(@apps[1].game)), none)
  @sessions[1] = ui.Session.new((80, 24))
  expect press(edit @sessions[1], edit @apps[1], "", tenths: 3).contains("q quit")
  expect press(edit @sessions[1], edit @apps[1], " ") == @screen
}

// Sends the first tin by the wrong train and then back, and feeds everybody. Returns how many times
// it stopped with a digit waiting for another.
fn Rounds.sort_with_stops(edit self) -> Int {
  var stops_at_digits = 0
  @press(if right_keys(@apps[0].game) == some("1\r") { "2" } else { "1" })
  while @apps[0].game.phase is :sorting(current) {
    keys = right_keys(@apps[0].game) else {
      @stop_and_come_back()
      @press("", tenths: 5)
      continue
    }

    held = current.journeys[current.in_hand else panic("no tin is in hand")]
    if held.place is :at(:station(station)) and station != held.tin.customer.address.station {
      @press("b")
      continue
    }

    @press(keys[..1])
    if @screen.contains("Another digit") {
      @stop_and_come_back()
      stops_at_digits += 1
    }

    @press(keys[1..], tenths: 1)
  }

  stops_at_digits
}

test "a week and a day go the same way, wherever I stop and come back" {
  set_time_limit(120s)
  var rounds = Rounds {
    apps: [App.practice(5), App.saved(Game.new(5), 5)],
    sessions: [ui.Session.new((80, 24)), ui.Session.new((80, 24))],
  }

  rounds.press(" ")
  for day in 1..=7 {
    for number in 0..4 {
      rounds.press("{day}-")
      rounds.stop_and_come_back()
      rounds.press("{number}\r")
    }

    for keys in ["\t", "{day}", "-0\r", "R", "{day}\r"] {
      rounds.stop_and_come_back()
      rounds.press(keys)
    }

    expect rounds.screen.contains("{day}-0 is now R{day}.")
    rounds.stop_and_come_back()
    rounds.press(" ")
    expect (rounds.sort_with_stops() > 0) == (day >= 4)
    expect rounds.screen.contains("Fed {4 * day} ") and rounds.screen.contains("(put right)")
    rounds.stop_and_come_back()
    rounds.press(" ")
    if day == 6 {
      expect rounds.screen.contains("You fed 84 of 84, and earned Rs 4,200.")
      rounds.stop_and_come_back()
      rounds.press(" ")
    }
  }
}
