// These tests play the game by its keys, and read its screen.
import bytes
import random
import extra/tui { Frame, Run }
import ./address { Address, Building, Detail, Floor, Part, Station }
import ./game { blunder }
import ./reader
import ./roster { Mark, Roster }
import ./samples
import ./week { weekdays }
import /test/autoplay { game_on, wait_for_bell }

type Player { game: Game, session: ui.Session }

fn Player.new(seed: u64 = 1) -> Player {
  Player { game: Game.new(seed), session: ui.Session.new((80, 24)) }
}

// Types the keys, and returns the text on the screen.
fn Player.press(edit self, keys: Str) -> Text {
  @session.send_keys(keys)
  @frame().text()
}

fn Player.frame(edit self) -> Frame {
  edit game = @game
  @session.render((edit provider) => with ui.View = edit provider { show(edit game) })
}

fn Player.marks(self) -> Text { @game.roster.tins.map(tin => tin.mark).join(" ") }

fn Player.wait(edit self, time: Duration) -> Text {
  var screen = ""
  for _ in 0..time.ms() / 100 {
    @session.advance(100ms)
    screen = @press("")
  }

  screen
}

// Marks today's new tins with serial numbers.
fn Player.mark_tins(edit self) {
  while @game.phase is :marking(_) { _ = @press("#{@game.roster.tins.size}\r") }
}

fn Player.start_rush(edit self) -> Text {
  @mark_tins()
  @press(" ")
}

fn Player.rush(self) -> Rush {
  :sorting(current) = @game.phase else panic("there's no rush")
  current
}

// Types the number that the screen shows beside this place.
fn Player.send_to(edit self, place: Detail) {
  board = @press("").cut_text("?").1 else panic("there's no board")
  (before, some(_)) = board.cut_text(" {place.title()} ") else panic("it isn't on the board")
  number = before.words().last() else panic("it has no number")
  if @press(number).contains("Another digit") { _ = @press("\r") }
}

// Sorts until the last tin is in a lift. `choose` gets the tin's position in the roster.
fn Player.sort_all(edit self, choose: fn(Size, Part) -> Detail) {
  loop {
    current = @rush()
    if current.journeys.all(journey => journey.place is :delivered(_) | :on(:lift(_), _)) { return }
    if current.in_hand is some(index) and current.stop() is some(stop) {
      @send_to(choose(index, stop.part()))
    } else {
      @game.tick()
    }
  }
}

fn Player.addresses(self) -> List<Address> { @game.roster.tins.map(tin => tin.customer.address) }

// Returns the evening's screen.
fn Player.sort_correctly(edit self) -> Text {
  doors = @addresses()
  @sort_all((index, part) => doors[index].detail(part))
  @wait(1s)
}

// Lets the lunch bell ring on this many days, with nothing sorted.
fn Player.idle_days(edit self, days: Int) {
  for _ in 0..days {
    _ = @start_rush()
    wait_for_bell(edit @game)
    _ = @press(" ")
  }
}

// Types these marks, four each morning, and sorts nothing. Returns the whole of each evening's
// report, and stops on the last of them.
fn Player.reports_on(edit self, marks: Str) -> List<Text> {
  @session.resize((80, 60))
  var screens = List<Text>()
  for morning in marks.words().list().chunks(4) {
    if @game.phase is :evening(_) { _ = @press(" ") }
    _ = @press("{morning.join("\r")}\r ")
    wait_for_bell(edit @game)
    screens.push(@press(""))
  }

  screens
}

test "each tin is for the address that was on the screen when it was marked" (seed: u64) {
  var player = Player.new(seed)
  for index in 0..4 {
    screen = player.press("{index}")
    _ = player.press("\r")
    door = player.game.roster.tins[index].customer.address
    expect screen.contains("Station     {door.station.title} ")
    expect screen.contains("Building    {door.building.title} ")
    expect screen.contains("Floor       floor {door.floor} ")
  }

  expect player.game.phase is :ready
}

test "a lid takes four characters, in capitals, and Backspace rubs one out" {
  var player = Player.new()
  expect player.press("q#1").contains("Q # 1 ·")
  expect player.press("2x").contains("no more room")
  expect not player.press("\x7f3\r").contains("no more room")
  expect player.marks() == "Q#13"
}

test "a lid can't be left blank, or marked with what can't be painted" {
  var player = Player.new()
  expect player.press(each(" ", "é", "क")).contains("Marks are made of")
  expect player.press("\x7f\r").contains("needs a mark") and player.marks() == ""
}

test "a mark that's taken stays on the lid, to be changed" {
  var player = Player.new()
  expect player.press("KL\rkl\r").contains("already on a tin")
  _ = player.press("2\r")
  expect player.marks() == "KL KL2"
}

test "a mark that's taken can be changed on a terminal whose Backspace sends Ctrl-H" {
  var player = Player.new()
  expect player.press("KL12\rKL12\r").contains("already on a tin")
  _ = player.press("\x083\r")
  expect player.marks() == "KL12 KL13"
}

// What the morning's screen lists beside this name, on its first line.
fn listed(screen: Str, name: Str) -> Text {
  after = screen.cut_text(name).1 else panic("{name} isn't listed")
  after.cut_text("│").0.replace("\u{a0}", " ").words().list().join(" ")
}

fn marks_on(screen: Str) -> Text { listed(screen, "Your marks") }

test "the card counts down the new customers" {
  var player = Player.new(5)
  expect player.press("").contains("New customer, and 3 to come")
  expect player.press("TP1\r").contains("New customer, and 2 to come")
  expect player.press("KS1\r").contains("New customer, and 1 to come")
  expect player.press("TS3\r").contains("Today's last new customer")
}

test "my round lists its places in order, and from the second day says which are new" {
  var player = Player.new(5)
  for keys in ["", "TP1\r", "KS1\r", "TS3\r"] {
    monday = player.press(keys)
    expect listed(monday, "Stations") == "Kamalganj, Tarapada"
    expect listed(monday, "Buildings") == "Pearl Press, Sitar House"
    expect listed(monday, "Floors") == "1 to 3" and not monday.contains("(new)")
  }

  _ = player.press("KP2\r")
  player.idle_days(1)
  tuesday = player.press("")
  expect listed(tuesday, "Stations") == "Kamalganj, Mograwadi (new), Tarapada"
  expect listed(tuesday, "Buildings") == "Laxmi Mills (new), Pearl Press, Sitar House"
  expect listed(tuesday, "Floors") == "1 to 6"
}

test "README.md's first Monday goes as shown" {
  tins = [
    ("Kiran Patil", "TP1", "221"),
    ("Imran Joshi", "KS1", "111"),
    ("Cyrus Shaikh", "TS3", "213"),
    ("Omkar Rao", "KP2", "122"),
  ]
  var player = Player.new(5)
  for (customer, mark, _) in tins {
    expect player.press("").contains("Lunch for {customer}")
    _ = player.press("{mark}\r")
  }

  expect lid_on(player.press(" ")) == "KS1"
  for step, question in ["Which train?", "Which cart?", "Which floor?"] {
    for _ in tins {
      screen = player.press("")
      (_, _, keys) = tins.first_where(tin => tin.1 == lid_on(screen)) else panic("no such mark")
      expect screen.contains(question)
      _ = player.press(keys[step..step + 1])
    }

    _ = player.wait(3s)
  }

  report = player.press("").replace("\u{a0}", " ")
  lines = [
    "Fed 4   Wrong door 0   Late 0",
    "None. No tin took a wrong turn.",
    "Station     T… = Tarapada  K… = Kamalganj",
    "Building    ·P… = Pearl Press  ·S… = Sitar House",
    "Floor       ··3 = floor 3  ··2 = floor 2  ··1 = floor 1",
  ]
  expect lines.filter(line => not report.contains(line)) == []
  expect reader.scores(report, 4) == [4, 4, 4]
}

test "a mark that's repainted before the rush gives the day that it would have from the start" {
  var player = Player.new(5), careful = Player.new(5)
  expect player.press("TP1\rKS1\rTS3\rKP9\r").contains("Tab repaints a mark")
  var screen = player.press("\t")
  expect screen.contains("What's the old mark?") and marks_on(screen) == "KP9 KS1 TP1 TS3"
  expect player.press("kp9\r").contains("What's the new mark for KP9?")
  screen = player.press("kp2\r")
  expect screen.contains("KP9 is now KP2.") and screen.contains("space start the rush")

  screen = player.press(" ")
  expect screen == careful.press("TP1\rKS1\rTS3\rKP2\r ") and screen.contains("Lunch bell in 1:22")
  expect player.rush().lids().map(lid => lid.mark).join(" ") == "TP1 KS1 TS3 KP2"
  screen = player.sort_correctly()
  expect screen == careful.sort_correctly() and screen.contains(look.unbroken("··2 = floor 2"))
}

test "after a repaint I'm back with the same customer, and what I'd typed on their lid" {
  var player = Player.new(5)
  expect player.press("TP2\rKS").contains("Tab repaints")
  screen = player.press("\tTP2\rTP1\r")
  expect ["Imran Joshi", "K S · ·", "TP2 is now TP1."].all(cue => screen.contains(cue))
  expect marks_on(screen) == "TP1"
  expect not player.press("1").contains("is now")
  expect player.press("\r").contains("Cyrus Shaikh") and player.marks() == "TP1 KS1"
}

test "a repaint refuses a blank, a mark that's on no lid and a fifth character" {
  var player = Player.new(5)
  before = player.press("TP1\r")
  expect player.press("\t\r").contains("The lid needs a mark.")
  expect player.press("TP\r").contains("No lid has that mark.")
  expect player.press("1\r").contains("What's the new mark for TP1?")
  expect player.press("\r").contains("The lid needs a mark.")
  screen = player.press("ABCDE")
  expect screen.contains("A B C D") and screen.contains("no more room")
  expect player.press("\t") == before and before.contains("Imran") and before.contains("· · · ·")
  expect marks_on(player.press("\tTP1\rTP1\r")) == "TP1" and player.game.repaint is none
}

test "a repaint refuses a mark that's on a tin that goes somewhere else, and I can correct it" {
  var player = Player.new(5)
  var screen = player.press("A\rB\r\tA\rB\r")
  expect screen.contains("already on a tin that goes somewhere else") and screen.contains("B · · ·")
  expect player.marks() == "A B"
  screen = player.press(each("\x7fC\r", "\x08C\n"))
  expect screen.contains("A is now C.") and not screen.contains("already")
  expect player.marks() == "C B"
}

test "Tab gives up a repaint at either question, wherever it was started" {
  var player = Player.new(5)
  before = player.press(each("", "K", "A\rKS", "A\rB\rC\rD\r"))
  expect player.press(each("\t", "\tX\r", "\tA\rZ")).contains("Repaint a mark")
  expect player.press("\t") == before
}

test "a repaint before any tin is marked has no mark to take" {
  var player = Player.new(5)
  expect player.press("\t").contains("No tin has a mark yet.")
  expect player.press("A\r").contains("No lid has that mark.")
  screen = player.press("\t")
  expect screen.contains("Kiran Patil") and screen.contains("· · · ·")
}

test "while the rush waits, the news of a repaint stays through other keys, until Tab" {
  var player = Player.new(5)
  for keys in ["A\rB\rC\rD\r\tA\rZ\r", "x", "\x7f", "\r"] {
    expect player.press(keys).contains("A is now Z.")
  }

  screen = player.press("\t\t")
  expect not screen.contains("is now") and screen.contains("space start the rush")
}

test "Space doesn't start the rush in the middle of a repaint" {
  var player = Player.new(5)
  expect player.press(each("A\rB\rC\rD\r\t ", "A\rB\rC\rD\r\tA\r ")).contains("Marks are made of")
  expect player.game.phase is :ready
}

test "a tin from an earlier day is fed at its own door under its new mark" {
  var player = Player.new(5)
  _ = player.press("A\rB\rC\rD\r")
  player.idle_days(1)
  expect player.press("\tB\rKS1\r").contains("Yusuf Iyer")
  _ = player.start_rush()
  expect player.rush().lids().map(lid => lid.mark).join(" ") == "A KS1 C D #4 #5 #6 #7"
  expect player.addresses()[1] == Address { station: :kamalganj, building: :sitar_house, floor: 1 }
  expect player.sort_correctly().contains("Fed 8 ")
}

test "a mark that two tins share is repainted on both" {
  var player = Player.new(11)
  _ = player.press("A\rB\rC\rD\r")
  player.idle_days(1)
  _ = player.press("E\rF\rG\rA\r\tA\rKL1\r ")
  expect player.rush().lids().map(lid => lid.mark).join(" ") == "KL1 B C D E F G KL1"
}

test "on the fullest mornings, the mention of Tab and the news of a repaint fit" {
  var player = Player { ..Player.new(), game: game_on(9, 1) }
  if each(false, true) { player.mark_tins() }
  screen = player.press("\t#10\rWWWW\r")
  expect screen.contains("Tab repaints") and screen.contains("#10 is now WWWW.")
  expect not screen.contains("…") and not screen.contains("for good")
}

test "tins go where the keys send them, right or wrong" (seed: u64, picks: [(u8, u8, u8); 4]) {
  var player = Player.new(seed)
  _ = player.start_rush()
  city = player.game.city
  wanted = picks.map(((train, cart, floor)) => {
    [
      city.board(:station)[train % 2],
      city.board(:building)[cart % 2],
      city.board(:floor)[floor % 3],
    ]
  })

  player.sort_all((index, part) => wanted[index][Int(part)])
  for index, journey in player.rush().journeys {
    expect journey.place is :delivered(door) | :on(:lift(door), _)
      and Part.all.map(part => door.detail(part)) == wanted[index]
  }
}

// The mark on the lid that's on the desk.
fn lid_on(screen: Str) -> Text {
  below = screen.cut_text("╭───┴───────┴───╮").1 else panic("there's no tin")
  below.lines()[1].split_text("│").list()[2].replace(" ", "")
}

test "the desk shows the tin that the next key sends, and the stop that it's at" (seed: u64) {
  var player = Player.new(seed)
  _ = player.start_rush()
  for _ in 0..12 {
    while player.rush().in_hand is none { player.game.tick() }
    screen = player.press("")
    journeys = player.rush().journeys
    shown = journeys.find_where(each => each.tin.mark == lid_on(screen)) else panic("no such mark")
    expect screen.contains(match journeys[shown].place {
      :at(:station(station)) => "╭ {station.title} station ─"
      :at(:lobby(station, building)) => "╭ {building.title}, {station.title} ─"
      else => "╭ The terminus ─"
    })

    _ = player.press("{1 + shown % 2}")
    expect player.rush().journeys[shown].orders.size == journeys[shown].orders.size + 1
  }
}

test "when the boards are full, each place has a number on the screen that leads there" {
  var player = Player { ..Player.new(), game: game_on(9, each(1, 2)) }
  _ = player.start_rush()
  doors = List.filled_by(36, index => Address {
    station: Station.all[index % 9],
    building: Building.all[index / 4],
    floor: Floor(1 + index % 18),
  })

  player.sort_all((index, part) => doors[index].detail(part))
  for index, journey in player.rush().journeys {
    expect journey.place is :delivered(door) | :on(:lift(door), _) and door == doors[index]
  }
}

test "the boards shown before the rush have the numbers that work in it" {
  var player = Player { ..Player.new(), game: game_on(each(1, 9), 1) }
  player.mark_tins()
  screen = player.press("")
  for part in [Part.station, Part.building] {
    for index, place in player.game.city.board(part) {
      expect screen.contains(" {index + 1} {place.title()} ")
    }
  }
}

test "a key that names no vehicle sends nothing" {
  var player = Player.new()
  _ = player.start_rush()
  expect player.press(each("0", "3", "9")).contains("isn't on the board")
  expect player.press("b").contains("can't go back")
  _ = player.press("\r\x7fx ")
  expect player.rush().journeys.all(journey => journey.place == :at(:terminus))
}

test "b sends a tin back the way it came" {
  var player = Player.new()
  _ = player.start_rush()
  expect player.press("1111").contains("Catch your breath")
  _ = player.press("1b\r")  // With no tin in hand, these are dropped.
  expect player.wait(3s).contains("Which cart?")
  _ = player.press(each("bbbb", "BBBB"))
  expect player.wait(3s).contains("Which train?")
  expect player.rush().journeys.all(journey => journey.orders.size == 2)
}

test "the clock runs down to the bell" {
  var player = Player.new()
  expect player.start_rush().contains("Lunch bell in 1:22")
  expect player.wait(81s).contains("Lunch bell in 0:01")
  expect player.wait(1s).contains("Still out at the bell: #0  #1  #2  #3")
}

test "the clock and its bar turn red for the last twenty seconds" {
  var player = Player.new(5)
  _ = player.press("A\rB\rC\rD\r ")
  for (time, clock, is_red) in [
    (61900ms, "0:21", false),
    (100ms, "0:20", true),
    (15s, "0:05", true),
  ] {
    _ = player.wait(time)
    line = player.frame().runs()[1]
    for text in ["Lunch bell in {clock}", "█"] {
      expect line.first_where(run => run.text.contains(text)) is some(found)
        and (found.style.color == :red) == is_red
    }
  }
}

test "each day's rush lasts as long as the rules and the screen say" {
  // 30 seconds, plus 13 a tin on the first day and one less each day, down to 7.
  allowed = [
    (82, "1:22"),
    (126, "2:06"),
    (162, "2:42"),
    (190, "3:10"),
    (210, "3:30"),
    (222, "3:42"),
    (226, "3:46"),
    (254, "4:14"),
    (282, "4:42"),
  ]
  var player = Player.new()
  for (seconds, clock) in allowed {
    player.mark_tins()
    expect player.press("").contains("You have {clock} until the lunch bell.")
    expect player.press(" ").contains("Lunch bell in {clock}")
    for _ in 1..seconds * 10 { player.game.tick() }
    expect player.press("").contains("Lunch bell in 0:01")
    expect player.wait(100ms).contains("Evening report")
    if player.press(" ").contains("Payday") { _ = player.press(" ") }
  }
}

test "the map shows a tin on the line of the train that it was put on" {
  var player = Player.new()
  _ = player.start_rush()
  mark = player.rush().held()?.mark else panic("no tin is in hand")
  station = player.game.city.board(:station)[each(0, 1)]
  player.send_to(station)
  expect player.wait(1500ms).contains("══════════{mark}▸════════ {station.title()}")
  expect player.wait(1500ms).contains("═ {station.title().pad_end(11)} ▪ ")
}

test "the map shows the tins at a station and on the way back, and the desk says where b leads" {
  var player = Player.new(5)
  _ = player.press("TP1\rKS1\rTS3\rKP2\r 111")
  expect player.wait(3s).contains("═ Kamalganj   ▪▪▪┄")
  _ = player.press("1")
  screen = player.wait(3s)
  expect screen.contains("═ Kamalganj   ×4 ") and screen.contains("b back to the terminus")
  expect player.press("b").lines().any(line => line.contains("◂KS1") and line.contains("Kamalganj"))
  _ = player.press("111")
  expect player.wait(2s).contains("b back to the station")
}

test "the map counts a tin under each heading in turn, on its way out and back" {
  var player = Player.new()
  _ = player.start_rush()
  legs = [
    ("1", "Trains", "Stations"),
    ("1", "Carts", "Lobbies"),
    ("b", "Carts", "Stations"),
    ("b", "Trains", "Terminus"),
    ("2", "Trains", "Stations"),
    ("2", "Carts", "Lobbies"),
  ]
  for (key, vehicles, stops) in legs {
    expect player.press(key.repeat(4)).contains("{vehicles} 4")
    expect player.wait(3s).contains("{stops} 4")
  }

  expect player.press("111").contains("Lifts 3")
  screen = player.wait(1s)
  expect screen.contains("Lobbies 1") and screen.contains("Doors 3")
}

test "whatever keys are pressed, the map accounts for every tin" (choices: List<u8>) {
  var player = Player.new()
  _ = player.start_rush()
  for choice in choices.first_items(60) {
    for _ in 0..choice / 16 { player.game.tick() }
    if player.game.phase is not :sorting(_) { return }
    screen = player.press(["1", "2", "3", "0", "b", "\r", "\x7f"][choice % 7])
    totals = screen.lines().first_where(line => line.contains("Lobbies")) else panic("no map")
    expect totals.words().filter_map(word => word.to_int()).sum() == 4
  }
}

test "the rush looks the same whatever the tins' addresses are" (
  doors: [Address; 4],
  choices: List<u8>,
) {
  city = Game.new(1).city
  var rushes = [rush_to(doors), rush_to([doors[3]; 4])]
  for choice in choices.first_items(30) {
    for edit current in rushes {
      if current.stop() is some(stop) { current.send(:toward(city.board(stop.part())[choice % 2])) }
      for _ in 0..choice % 16 { current.tick() }
    }

    expect picture(rushes[0], city) == picture(rushes[1], city)
  }
}

fn rush_to(doors: [Address]) -> Rush {
  var tins = Roster.new(), rng = random.new(1)
  for index, door in doors {
    tins.add(samples.tin(Mark("{index}"), door.station, door.building, door.floor))
  }

  Rush.new(tins, 1000, edit rng)
}

// The desk and the map, with their colours.
fn picture(current: Rush, city: City) -> List<List<Run>> {
  var session = ui.Session.new((80, 24))
  session
    .render((edit provider) => with ui.View = edit provider { show_rush(current, city, "") })
    .runs()
}

test "the evening report names the mark that was misread" {
  var player = Player.new()
  _ = player.start_rush()
  doors = player.addresses()
  wrong = doors.find_where(door => door.station != doors[0].station) else panic("one station")
  player.sort_all(
    (index, part) => doors[if index == 0 and part is :station { wrong } else { index }].detail(part)
  )
  screen = player.wait(1s)
  expect screen.contains("Fed 3   Wrong door 1   Late 0")
  expect screen.contains(
    "#0 with #{wrong}      sent to {doors[wrong].station.title}, not {doors[0].station.title}"
  )
}

test "the evening report shows which parts of an address the marks capture" {
  var player = Player.new()
  for tail in ["!", "@", "#", "$"] {
    :marking(newcomers) = player.game.phase else panic("nobody is at the door")
    _ = player.press("{newcomers[0].address.station.title[..1]}{tail}\r")
  }

  _ = player.start_rush()
  screen = player.sort_correctly()
  bars = screen.lines().filter(line => line.contains(" of 4 tins"))
  expect bars[0].contains("Station") and bars[0].contains("4 of 4")
  expect bars[1].contains("Building") and bars[1].contains("0 of 4")
  expect bars[2].contains("Floor") and bars[2].contains("0 of 4")
  expect screen.contains(look.unbroken("T… = Tarapada"))
    and screen.contains("No tin took a wrong turn")
}

const floor_first = "336 138 298 196 598 589 286 639 742 546 482 786 131 1251 1152 1236"

test "a floor number is read from among other digits" {
  (seed, marks) = each(
    (16, "4F1 1F3 4I2 1I1 4C1 4F3 6F4 6C3 9I9 4F7 1H2 9H7 4B5 8B12 8H11 9C12"),
    (20, "463 421 762 723 366 764 472 374 638 627 428 333 956 666 3512 9211"),
    (12, floor_first),
  )
  var player = Player.new(u64(seed))
  thursday = player.reports_on(marks)[3]
  expect reader.scores(thursday, 16) == [16, 16, 16] and not thursday.contains("Can't tell from")
  for tin in player.game.roster.tins {
    expect reader.place_for(thursday, :floor, tin.mark) == "floor {tin.customer.address.floor}"
  }
}

test "a clue that comes at the end of a line isn't cut in two" {
  var player = Player.new(12)
  _ = player.reports_on(floor_first)
  player.session.resize((each(80..=120), 60))
  screen = player.press("").replace("\u{a0}", " ")
  expect screen.contains(" …2 = Lotus Mansion ")
  :evening(report) = player.game.phase else panic("there's no report")
  for clue in report.codebooks.flat_map(book => book.clues) {
    expect screen.contains(" {clue.pattern.title()} = {clue.meaning.title()} ")
  }
}

test "floor numbers are still read as higher floors open" {
  var player = Player.new(102)
  reports = player.reports_on(
    "581 522 782 723 994 784 792 925 258 951 227 928 554 237 134 1511 5615 868 823 528 6317 545 6416 7216"
  )
  for day in 4..=6 {
    expect reader.scores(reports[day - 1], 4 * day)[2] == 4 * day
  }
}

test "serial numbers aren't taken for any part of an address" {
  var player = Player.new(107)
  for index, screen in player.reports_on("1 2 3 4 5 6 7 8 9 10 11 12 13 14 15 16") {
    expect reader.scores(screen, 4 * (index + 1)) == [0, 0, 0]
  }
}

test "a perfect week is paid in full, and the next one counts afresh with the same tins" {
  var player = Player.new()
  for day in 1..=6 {
    expect player.start_rush().contains("{weekdays[day - 1]}, week 1")
    expect player.sort_correctly().contains("Fed {4 * day}   Wrong door 0   Late 0")
    _ = player.press(" ")
  }

  expect player.press("").contains("You fed 84 of 84, and earned Rs 4,200.")
  tins = player.game.roster.tins
  expect player.press(" ").contains("Monday, week 2")
  player.idle_days(6)
  expect player.press("").contains("You fed 0 of 228") and player.game.roster.tins[..24] == tins
}

test "payday pays nothing for a wrong door or a late tin, and shows each day's score" {
  var player = Player.new()
  player.idle_days(1)
  for _ in 2..=6 {
    _ = player.start_rush()
    doors = player.addresses()
    player.sort_all((index, part) => {
      if index > 1 or part is not :floor { return doors[index].detail(part) }
      :floor(if doors[index].floor == 1 { 2 } else { 1 })
    })

    expect player.wait(1s).contains("Wrong door 2   Late 0")
    _ = player.press(" ")
  }

  screen = player.press("")
  expect screen.contains("You fed 70 of 84, and earned Rs 3,500.")
  expect screen.contains("Steady Hand")
  for index, score in ["0 of 4", "6 of 8", "10 of 12", "14 of 16", "18 of 20", "22 of 24"] {
    expect screen.lines().any(line => line.contains(weekdays[index]) and line.contains(" {score} "))
  }
}

test "once there's a tenth floor, a 1 waits for another digit or Enter" {
  var player = Player.new()
  player.idle_days(3)
  _ = player.start_rush()
  for _ in 0..2 {
    _ = player.press("1".repeat(16))
    _ = player.wait(3s)
  }

  held = player.rush().in_hand else panic("no tin is in hand")
  expect player.press("1").contains("Another digit") and player.rush().in_hand == some(held)
  (keys, floor) = each(("\r", 1), ("0", 10), ("2", 12), ("\x7f2", 2), ("35", 5))
  _ = player.press(keys)
  expect player.rush().journeys[held].place is :on(:lift(door), _) and door.floor == floor
  expect player.rush().journeys.count(journey => journey.place is :on(_, _)) == 1
}

test "1 and the keypad's Enter, which tmux sends as Ctrl-J, don't run into the next tin's floor" {
  var player = Player { ..Player.new(), game: game_on(4, 1) }
  _ = player.start_rush()
  for _ in 0..2 {
    _ = player.press("1".repeat(16))
    _ = player.wait(3s)
  }

  _ = player.press("1\n2\n")
  floors = player.rush().journeys.filter_map(journey => {
    :on(:lift(door), _) = journey.place else return none
    some(door.floor)
  })

  expect floors.sorted() == [1, 2]
}

test "a day goes the same way, whichever bytes the terminal sends for Enter and Backspace" (
  seed: u64,
) {
  set_time_limit(120s)

  // By the fourth day there's a tenth floor, so both keys matter in the rush too.
  var rng = random.new(seed), usual = Player { ..Player.new(), game: game_on(4, seed) }
  var other = Player { ..Player.new(), game: usual.game }
  keys: List<Text> = ["1", "1", "1", "2", "b", " ", "\r", "\x7f"]
  while usual.game.phase is not :evening(_) {
    key = keys[rng.below(keys.size)]
    expect usual.press(key) == other.press(key.replace("\r", "\n").replace("\x7f", "\x08"))
    for _ in 0..10 {
      usual.game.tick()
      other.game.tick()
    }
  }
}

test "keys meant for the rush don't dismiss the report when the bell rings" {
  var player = Player.new()
  _ = player.start_rush()
  wait_for_bell(edit player.game)
  expect player.press("12b\r\x7f").contains("Evening report")
}

test "marks that travel close together don't run into each other on the map" {
  var player = Player.new()
  _ = player.start_rush()
  _ = player.press("1")
  _ = player.wait(200ms)
  second = player.rush().held()?.mark else panic("no tin is in hand")
  expect player.press("1").contains("═{second}▸═▸═")
}

test "after a month, all the marks and the whole report can be scrolled to" {
  var player = Player.new()
  for _ in 0..4 {
    player.idle_days(6)
    _ = player.press(" ")
  }

  page_down = "\x1b[6~".repeat(20)
  expect not player.press("").contains("#95") and player.press(page_down).contains("#95")
  expect player.press("\t" + page_down).contains("#95")
    and player.press("\t").contains("New customer")

  _ = player.start_rush()
  city = player.game.city
  player.sort_all((_, part) => city.board(part)[0])
  expect not player.wait(1s).contains("The first match wins")
  expect player.press(page_down).contains("The first match wins")
}

// The file's checksum would stop these, but whoever edits a file can mend that.
test "a game with any one byte changed is refused, or can be drawn and played on" (
  seed: u64,
  steps: u8,
) {
  set_time_limit(120s)
  var game = game_on(1 + steps % 2 * 5, seed), rng = random.new(seed)
  for _ in 0..steps / 2 { blunder(edit game, edit rng) }
  for _ in 0..20 {
    var forged = bytes.encode(game)
    forged[rng.below(forged.size)] = u8(rng.below(32))
    found = bytes.try_decode<Game>(forged) else continue
    var player = Player { ..Player.new(), game: found }
    expect not player.press("").has('\x1b')
    while player.game.day == found.day { blunder(edit player.game, edit rng) }
  }
}
