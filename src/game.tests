// Games for the other modules' tests.
import ./address { Address, Floor }

// A game on the morning of this day, whose earlier tins have serial numbers and were never sorted.
pub fn game_on(day: Int, seed: u64) -> Game {
  var game = Game.new(seed)
  while game.day < day {
    match game.phase {
      :marking(_) => {
        for char in "#{game.roster.tins.size}".chars { game.paint(char) }
        game.finish_mark()
      }
      :ready => game.start_rush()
      :sorting(_) => game.tick()
      :evening(_) => game.end_day()
      :payday => game.start_week()
    }
  }

  game
}

// The same game, except that each marked tin is for somebody else, anywhere in the city.
pub fn with_other_customers(game: Game, edit rng: random.Rng) -> Game {
  require game.phase is :marking(_) | :ready

  var roster = Roster.new()
  for tin in game.roster.tins {
    :station(station) = rng.choice(game.city.board(:station)) else panic("no stations")
    :building(building) = rng.choice(game.city.board(:building)) else panic("no buildings")
    address = Address { station, building, floor: Floor(1 + rng.below(game.city.top_floor)) }
    roster.add(Tin { customer: Customer { name: "Somebody Else", address }, mark: tin.mark })
  }

  Game { ..game, roster }
}

// Generators can't be compared with ==, so nor can games.
pub fn is_same(a: Game, b: Game) -> Bool {
  a.rng.stand_in() == b.rng.stand_in()
    and (a.city, a.roster, a.day, a.phase) == (b.city, b.roster, b.day, b.phase)
    and (a.tallies, a.typed, a.refusal) == (b.tallies, b.typed, b.refusal)
}
