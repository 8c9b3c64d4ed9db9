// Games for the other modules' tests, and tests of reading a game back.
import ./address { Address, Floor }

// A game on the morning of this day, whose earlier tins have serial numbers and were never sorted.
pub fn game_on(day: Int, seed: u64) -> Game {
  var game = Game.new(seed)
  while game.day < day {
    match game.phase {
      :marking(_) => {
        for char in "#{game.roster.tins.size}".chars { game.paint(char) }
        game.finish_mark()
      }
      :ready => game.start_rush()
      :sorting(_) => game.tick()
      :evening(_) => game.end_day()
      :payday => game.start_week()
    }
  }

  game
}

// The same game, except that each marked tin is for somebody else, anywhere in the city.
pub fn with_other_customers(game: Game, edit rng: random.Rng) -> Game {
  require game.phase is :marking(_) | :ready

  var roster = Roster.new()
  for tin in game.roster.tins {
    :station(station) = rng.choice(game.city.board(:station)) else panic("no stations")
    :building(building) = rng.choice(game.city.board(:building)) else panic("no buildings")
    address = Address { station, building, floor: Floor(1 + rng.below(game.city.top_floor)) }
    roster.add(Tin { customer: Customer { name: "Somebody Else", address }, mark: tin.mark })
  }

  Game { ..game, roster }
}

// Generators can't be compared with ==, so nor can games.
pub fn is_same(a: Game, b: Game) -> Bool {
  (a.seed, a.rng.stand_in()) == (b.seed, b.rng.stand_in())
    and (a.city, a.roster, a.day, a.phase) == (b.city, b.roster, b.day, b.phase)
    and (a.tallies, a.typed, a.refusal) == (b.tallies, b.typed, b.refusal)
}

// Does one of the things that a player could do now, whether or not it's allowed or wise.
pub fn blunder(edit game: Game, edit rng: random.Rng) {
  match (game.phase, rng.below(8)) {
    (:marking(_), 0..=2) => game.finish_mark()
    (:marking(_) | :sorting(_), 3) => game.erase()
    (:marking(_), _) => game.paint(Char("abcdef12 ".bytes[rng.below(9)]))
    (:ready, _) => game.start_rush()
    (:sorting(_), 0) => game.send_back()
    (:sorting(_), 1) => game.finish_number()
    (:sorting(_), 2) => for _ in 0..rng.below(200) { game.tick() }
    (:sorting(_), 4) => for _ in 0..rng.below(10) { game.tick() }
    (:sorting(_), _) => game.type_digit("11123".bytes[rng.below(5)])
    (:evening(_), _) => game.end_day()
    (:payday, _) => game.start_week()
  }
}

fn reread(written: [u8]) -> Game? { bytes.try_decode<Game>(written) }

test "a game is read back as it was written, at every step of a day" (seed: u64, day: u8) {
  set_time_limit(120s)
  var game = game_on(1 + day % 7, seed), rng = random.new(seed)
  today = game.day
  while game.day == today {
    blunder(edit game, edit rng)
    expect reread(bytes.encode(game)) is some(found) and is_same(found, game)
  }
}

// A rush of seed 5's first four tins, which are marked TIN1 to TIN4.
fn first_rush() -> Game {
  var game = Game.new(5)
  for number in 1..=4 {
    for char in "TIN{number}".chars { game.paint(char) }
    game.finish_mark()
  }

  game.start_rush()
  game
}

test "a game isn't read if two tins for different doors have one mark, or a mark can't be painted" {
  written = bytes.encode(first_rush())
  expect reread(written.replace("TIN2", "TIN9")) is not none
  expect reread(written.replace("TIN2", each("TIN1", "tin2", "TI 2"))) is none
}

test "a game isn't read if its rush or its report has a tin that isn't on the round" {
  var game = first_rush()
  if each(false, true) {
    while game.phase is :sorting(_) { game.tick() }
  }

  var written = bytes.encode(game)
  at = written.find_bytes("TIN2") else panic("the mark isn't there")
  written[at + 3] = '9'
  expect reread(written) is none
}
