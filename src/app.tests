import random
import extra/tui { Frame }
import ./game { is_same, with_other_customers }
import ./save_format
import /test/autoplay { game_on, wait_for_bell }

const start_rush = " a\rb\rc\rd\r "

// An app, on a terminal of its own.
type Player { app: App, session: ui.Session }

fn Player.new(take app: App, size: (Int, Int) = (80, 24)) -> Player {
  Player { app, session: ui.Session.new(size) }
}

// Types the keys once this time has passed, and returns what's then drawn.
fn Player.frame(edit self, keys: Str, after: Duration = 0s) -> Frame {
  @session.advance(after)
  @session.send_keys(keys)
  edit app = @app
  @session.render((edit provider) => with ui.View = edit provider { app.show() })
}

// Types the keys, lets this many tenths of a second pass, and returns the text on the screen.
fn Player.press(edit self, keys: Str, tenths: Int = 0) -> Text {
  var frame = @frame(keys)
  for _ in 0..tenths { frame = @frame("", after: 100ms) }
  frame.text()
}

test "it opens with the instructions, in full" {
  var player = Player(App.practice(1))
  screen = player.press("")
  expect screen.contains("Saturday.") and not screen.contains("…")
  expect screen.contains("Tab repaints a mark.")
}

test "Tab does nothing in a pause, in the rush, in the evening or on payday" {
  var player = Player(App { game: game_on(each(1, 6), 5) })
  for keys in ["", start_rush + "b", "\x1b", " ", "", " "] {
    if keys.is_empty() { wait_for_bell(edit player.app.game) }

    before = player.press(keys)
    if player.app.mode is :playing and player.app.game.phase is :marking(_) { return }
    kept = player.app.game
    expect player.press("\t") == before and is_same(player.app.game, kept)
  }

  expect player.app.game.phase is :payday
}

test "Esc pauses a repaint, which then carries on" {
  var player = Player(App.practice(5))
  before = player.press(each(" a\rb\ta", " a\rb\ta\rc"))
  expect before.contains("Repaint a mark") and player.press("\x1b").contains("q quit")
  expect player.press("\t ") == before
}

test "a pause hides the tins, and stops the clock and the keys" {
  var player = Player(App.practice(1))
  before = player.press(start_rush + "1", tenths: 10)
  expect before.contains("Lunch bell in 1:21")
  _ = player.press("\x1b")
  expect not player.press("12", tenths: 50).contains("Which train?")
  expect player.press(each(" ", "\x1b")) == before
}

test "a terminal that's too small pauses the game" {
  var player = Player(App.practice(1))
  before = player.press(start_rush)
  player.session.resize(each((79, 24), (80, 23), (1, 1), (0, 0)))
  expect not player.press("12", tenths: 50).contains("Which train?")
  player.session.resize((80, 24))
  expect player.press("") == before
}

test "q is a mark on a lid, and only quits from a pause" {
  var player = Player(App.practice(1))
  expect player.press(" q").contains("Q · · ·") and not player.session.has_quit()
  expect player.press("\x1b").contains("q quit") and not player.session.has_quit()
  _ = player.press("q")
  expect player.session.has_quit()
}

test "a pause says how far the game has got, and still has the instructions in full" {
  (day, expected) = each((1, "Monday, week 1, with 0 tins"), (9, "Wednesday, week 2, with 32 tins"))
  var player = Player(App { game: game_on(day, 1) })
  screen = player.press("")
  expect screen.contains(expected) and screen.contains("Saturday.") and not screen.contains("…")
}

// Marks one tin, pauses and presses n.
fn Player.ask_to_give_up(edit self) {
  _ = @press(" a\r\x1b")
  expect @press(each("n", "N")).contains("Give up this game")
}

test "any key but y keeps the game, and only returns to the pause" {
  var player = Player(App.practice(1))
  player.ask_to_give_up()
  kept = player.app.game
  key = each("q", "n", " ", "Y", "é", "\r", "\t", "\x7f", "\x1b", "\x1b[A", "\x1by", "\x19")
  screen = player.press(key)
  expect screen.contains("with 1 tin marked") and screen.contains("q quit")
  expect player.press("y") == screen
  expect is_same(player.app.game, kept) and not player.session.has_quit()
}

test "y starts the chosen seed's game again, paused" {
  var player = Player(App.practice(5))
  player.ask_to_give_up()
  screen = player.press("y")
  expect screen.contains("Monday, week 1, with 0 tins") and screen.contains("q quit")
  expect is_same(player.app.game, Game.new(5))
}

test "with no seed chosen, y starts a game in a new city" {
  var player = Player(App { game: Game.new(5) })
  player.ask_to_give_up()
  Random.below.answer_next(77)
  _ = player.press("y")
  expect is_same(player.app.game, Game.new(77))
}

test "n and y are marks on a lid" {
  var player = Player(App.practice(1))
  expect player.press(" ny").contains("N Y · ·")
}

test "the same seed and keys give the same game, whatever the keys are" (
  seed: u64,
  steps: List<(u8, Char)>,
) {
  var screens = List<Text>()
  for _ in 0..2 {
    var player = Player(App.practice(seed)), shown = ""
    for (choice, char) in steps.first_items(12) {
      keys: List<Text> = [start_rush, " ", "\r", "\x7f", "\x1b", "\t", "1", "2", "b", "{char}"]
      shown.add(player.press(keys[choice % keys.size], tenths: choice % 2))
    }

    screens.push(shown)
  }

  expect screens[0] == screens[1]
}

// Two players who get the same keys, and have to see the same screens.
type Twins { first: Player, second: Player, seen: List<Text> = [] }

// Does the same to both, and expects the same character in the same style in every cell.
fn Twins.press(edit self, keys: Str, after: Duration = 0s) {
  (frame, other) = (@first.frame(keys, after), @second.frame(keys, after))
  if @have_different_reports() { return }
  expect frame.runs() == other.runs()
  @seen.push(frame.text())
}

// The evening may show that their tins were for different customers.
fn Twins.have_different_reports(self) -> Bool {
  (game, other) = (@first.app.game, @second.app.game)
  game.phase is :evening(_) and other.phase is :evening(_) and game.roster != other.roster
}

fn Twins.screen(self) -> Text { @seen.last() else panic("nothing has been drawn") }

fn Twins.wait(edit self, tenths: Int) {
  for _ in 0..tenths { @press("", after: 100ms) }
}

// Lets time pass without drawing.
fn Twins.skip(edit self, ticks: Int) {
  for _ in 0..ticks {
    @first.app.game.tick()
    @second.app.game.tick()
  }
}

// The keys that send the tin in hand the right way, if there's one in hand.
fn right_keys(game: Game) -> Text? {
  :sorting(current) = game.phase else return none
  part = (try current.stop()).part()
  door = current.journeys[try current.in_hand].tin.customer.address
  line = 1 + try game.city.board(part).find(door.detail(part))
  "{line}\r"
}

// Plays a day for twins whose games differ only in who the marked tins are for. It mostly suits the
// first, so that the second makes many mistakes, and ends with a wait for the bell. Returns the
// text of every screen before the evening.
fn play_for_other_customers(day: Int, seed: u64, size: (Int, Int)) -> Text {
  game = game_on(day, seed)
  var rng = random.new(seed)
  var twins = Twins {
    first: Player(App { game, mode: :playing }, size),
    second: Player(App { game: with_other_customers(game, edit rng), mode: :playing }, size),
  }

  for mark in ["a", "b", "c", "d"] {
    twins.press(mark)
    twins.press("\r")

    // From now on, this customer's address is a secret too.
    twins.second.app.game = with_other_customers(twins.first.app.game, edit rng)
  }

  for keys in ["\t", "z\r", "\x7fa\r", "z", "\r"] { twins.press(keys) }
  twins.press(" ")
  slips: List<Text> = ["0", "1", "2", "9", "b", "\r", "\x7f", "\x1b"]
  while twins.first.app.game.phase is :sorting(current)
      and current.journeys.count(each => each.place is :at(_) | :on(_, _)) > 2 {
    if twins.first.app.mode is :paused { twins.press(" ") }
    if rng.below(3) > 0 and right_keys(twins.first.app.game) is some(keys) {
      twins.press(keys, after: 100ms)
    } else {
      twins.press(slips[rng.below(slips.size)], after: 100ms)
      twins.skip(rng.below(10))
    }
  }

  if twins.first.app.mode is :paused { twins.press(" ") }
  while twins.first.app.game.phase is :sorting(_) {
    twins.skip(90)
    twins.press("")
  }

  twins.seen.join("")
}

test "no screen before the evening depends on the address of a tin that's been marked" (
  seed: u64,
  day: u8,
  larger: (u8, u8),
) {
  set_time_limit(120s)
  _ = play_for_other_customers(1 + day % 5, seed, (80 + larger.0 % 40, 24 + larger.1 % 16))
}

test "the twins are compared in the morning, in a pause, and in every state of the rush" {
  seen = play_for_other_customers(9, 1, (80, 24))
  cues = [
    "Your marks", "Today's trains", "Which train?", "Which cart?", "Which floor?", "Another digit",
    "isn't on the board", "can't go back", "Catch your breath", "◂", "▸", "Lifts 1", "Doors 1",
    "q quit", "Lunch bell in 0:0", "No lid has", "new mark for A", "A is now Z.",
  ]
  expect cues.filter(cue => not seen.contains(cue)) == []
}

test "a failed save is shown in every part of the day, and on a terminal that's too small" {
  var player = Player(App.saved(game_on(6, 1), none))
  player.app.set_trouble("a", :replaced)
  for (keys, cue) in [
    (" ", "New customer"),
    ("a\rb\rc\rd\r", "Today's trains"),
    (" ", "Which train?"),
    ("", "Evening report"),
    (" ", "Payday"),
  ] {
    if keys.is_empty() { wait_for_bell(edit player.app.game) }

    screen = player.press(keys)
    expect screen.contains(cue) and screen.contains("Not saved")
  }

  player.session.resize(each((79, 24), (20, 1)))
  expect player.press("").contains("Not saved")
}

test "the pause has room for the longest reason and the advice, and keeps the instructions" {
  var player = Player(App.saved(game_on(9, 1), none))
  name = "x".repeat(37)
  player.app.set_trouble(name, :disk(:not_file))
  screen = player.press("")
  expect screen.contains("Not saved to {name}:") and not screen.contains("…")
  cues = ["used here.", "Moving that away", "Quitting loses", "Saturday.", "q quit"]
  expect cues.filter(cue => not screen.contains(cue)) == []
}

// The second twin stops and comes back, and the first plays straight on.
fn Twins.stop_and_come_back(edit self) {
  @second = Player(App.saved(save_format.decode(save_format.encode(@second.app.game)), none))
  expect @second.press("", tenths: 3).contains("q quit")
  expect @second.press(" ") == @screen()
}

// Sends the first tin by the wrong train and then back, and feeds everybody. Returns how many times
// it stopped with a digit waiting for another.
fn Twins.sort_with_stops(edit self) -> Int {
  var stops_at_digits = 0
  @press(if right_keys(@first.app.game) == some("1\r") { "2" } else { "1" })
  while @first.app.game.phase is :sorting(current) {
    keys = right_keys(@first.app.game) else {
      @stop_and_come_back()
      @wait(5)
      continue
    }

    held = current.journeys[current.in_hand else panic("no tin is in hand")]
    if held.place is :at(:station(station)) and station != held.tin.customer.address.station {
      @press("b")
      continue
    }

    @press(keys[..1])
    if @screen().contains("Another digit") {
      @stop_and_come_back()
      stops_at_digits += 1
    }

    @press(keys[1..])
    @wait(1)
  }

  stops_at_digits
}

test "a week and a day go the same way, wherever I stop and come back" {
  set_time_limit(120s)
  var twins = Twins { first: Player(App.practice(5)), second: Player(App.saved(Game.new(5), 5)) }
  twins.press(" ")
  for day in 1..=7 {
    for number in 0..4 {
      twins.press("{day}-")
      twins.stop_and_come_back()
      twins.press("{number}\r")
    }

    for keys in ["\t", "{day}", "-0\r", "R", "{day}\r"] {
      twins.stop_and_come_back()
      twins.press(keys)
    }

    expect twins.screen().contains("{day}-0 is now R{day}.")
    twins.stop_and_come_back()
    twins.press(" ")
    expect (twins.sort_with_stops() > 0) == (day >= 4)
    expect twins.screen().contains("Fed {4 * day} ") and twins.screen().contains("(put right)")
    twins.stop_and_come_back()
    twins.press(" ")
    if day == 6 {
      expect twins.screen().contains("You fed 84 of 84, and earned Rs 4,200.")
      twins.stop_and_come_back()
      twins.press(" ")
    }
  }
}
