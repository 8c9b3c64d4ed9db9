// Games for the other modules' tests, and tests of reading a game back.
import ./address { Address, Floor }
import /test/autoplay { game_on, mark_tin, type_in, wait_for_bell }

// The same game, except that each marked tin is for somebody else, anywhere in the city.
pub fn with_other_customers(game: Game, edit rng: random.Rng) -> Game {
  require game.phase is :marking(_) | :ready

  var roster = Roster.new()
  for tin in game.roster.tins {
    :station(station) = rng.choice(game.city.board(:station)) else panic("no stations")
    :building(building) = rng.choice(game.city.board(:building)) else panic("no buildings")
    address = Address { station, building, floor: Floor(1 + rng.below(game.city.top_floor)) }
    roster.add(Tin { customer: Customer { name: "Somebody Else", address }, mark: tin.mark })
  }

  Game { ..game, roster }
}

// Generators can't be compared with ==, so nor can games.
pub fn is_same(a: Game, b: Game) -> Bool {
  (a.seed, a.rng.stand_in()) == (b.seed, b.rng.stand_in())
    and (a.city, a.roster, a.day, a.phase) == (b.city, b.roster, b.day, b.phase)
    and (a.tallies, a.typed, a.refusal) == (b.tallies, b.typed, b.refusal)
    and (a.repaint, a.repainted) == (b.repaint, b.repainted)
}

// Does one of the things that a player could do now, whether or not it's allowed or wise.
pub fn blunder(edit game: Game, edit rng: random.Rng) {
  if game.repaint is not none { return blunder_in_repaint(edit game, edit rng) }
  if game.phase is :marking(_) | :ready and rng.below(8) == 0 { return game.start_repaint() }

  match (game.phase, rng.below(8)) {
    (:marking(_), 0..=2) => game.finish_mark()
    (:marking(_) | :sorting(_), 3) => game.erase()
    (:marking(_), _) => game.paint(Char("abcdef12 ".bytes[rng.below(9)]))
    (:ready, _) => game.start_rush()
    (:sorting(_), 0) => game.send_back()
    (:sorting(_), 1) => game.finish_number()
    (:sorting(_), 2) => for _ in 0..rng.below(200) { game.tick() }
    (:sorting(_), 4) => for _ in 0..rng.below(10) { game.tick() }
    (:sorting(_), _) => game.type_digit("11123".bytes[rng.below(5)])
    (:evening(_), _) => game.end_day()
    (:payday, _) => game.start_week()
  }
}

fn blunder_in_repaint(edit game: Game, edit rng: random.Rng) {
  match rng.below(8) {
    0 => game.give_up_repaint()
    1 => game.erase()
    2 => game.paint(Char("abcdef12 ".bytes[rng.below(9)]))
    3 | 4 => if rng.choice(game.roster.tins) is some(tin) {
      game.typed.clear()
      type_in(edit game, copy tin.mark)
    }
    else => if game.repaint?.old_mark is none {
      game.finish_old_mark()
    } else {
      game.finish_repaint()
    }
  }
}

fn reread(written: [u8]) -> Game? { bytes.try_decode<Game>(written) }

test "a game is read back as it was written, at every step of a day" (seed: u64, day: u8) {
  set_time_limit(120s)
  var game = game_on(1 + day % 7, seed), rng = random.new(seed)
  today = game.day
  while game.day == today {
    blunder(edit game, edit rng)
    expect reread(bytes.encode(game)) is some(found) and is_same(found, game)
  }
}

// A rush of seed 5's first four tins, which are marked TIN1 to TIN4.
fn first_rush() -> Game {
  var game = Game.new(5)
  for number in 1..=4 { mark_tin(edit game, "TIN{number}") }

  game.start_rush()
  game
}

test "a game isn't read if two tins for different doors have one mark, or a mark can't be painted" {
  written = bytes.encode(first_rush())
  expect reread(written.replace("TIN2", "TIN9")) is not none
  expect reread(written.replace("TIN2", each("TIN1", "tin2", "TI 2"))) is none
}

test "a game isn't read if its rush or its report has a tin that isn't on the round" {
  var game = first_rush()
  if each(false, true) { wait_for_bell(edit game) }

  var written = bytes.encode(game)
  at = written.find_bytes("TIN2") else panic("the mark isn't there")
  written[at + 3] = '9'
  expect reread(written) is none
}

test "a game that was repainted is the one that I'd have had by typing that mark at first" (
  seed: u64,
  day: u8,
) {
  set_time_limit(120s)
  var slipped = game_on(1 + day % 3, seed), careful = copy slipped
  repaint_after = each(0..4)
  for index, mark in ["A", "B", "C", "D"] {
    mark_tin(edit slipped, if index == 0 { "OOPS" } else { mark })
    mark_tin(edit careful, mark)
    if index == repaint_after {
      slipped.start_repaint()
      type_in(edit slipped, "oops")
      slipped.finish_old_mark()
      type_in(edit slipped, "a")
      slipped.finish_repaint()
    }
  }

  slipped.start_rush()
  careful.start_rush()
  expect is_same(slipped, careful)
}

test "a game isn't read if it's repainting in a rush, or repainting a mark that's on no lid" {
  var game = game_on(2, 5)
  game.start_repaint()
  type_in(edit game, "#2")
  game.finish_old_mark()
  var written = bytes.encode(game)
  expect reread(written) is not none
  at = written.find_bytes("#2") else panic("the mark isn't there")
  written[at + 1] = '9'
  expect reread(written) is none

  // A test isn't held to the type's claims.
  expect reread(bytes.encode(Game { ..first_rush(), repaint: Repaint { set_aside: "" } })) is none
}
