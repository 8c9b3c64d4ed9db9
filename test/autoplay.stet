// Plays a game with no screen, to bring it to where a test or a script needs it.
import /src/game { Game }

pub fn type_in(edit game: Game, text: Str) {
  for char in text.chars { game.paint(char) }
}

pub fn mark_tin(edit game: Game, mark: Str) {
  type_in(edit game, mark)
  game.finish_mark()
}

// Marks the tin at the door with its serial number, such as #0.
pub fn number_tin(edit game: Game) { mark_tin(edit game, "#{game.roster.tins.size}") }

pub fn wait_for_bell(edit game: Game) {
  while game.phase is :sorting(_) { game.tick() }
}

// A game on the morning of this day, whose earlier tins have serial numbers and were never sorted.
pub fn game_on(day: Int, seed: u64) -> Game { sorted_game_on(day, seed, wait_for_bell) }

// The same, except that `sort` is called for as long as each rush lasts.
pub fn sorted_game_on(day: Int, seed: u64, sort: fn(edit Game)) -> Game {
  var game = Game.new(seed)
  while game.day < day {
    match game.phase {
      :marking(_) => number_tin(edit game)
      :ready => game.start_rush()
      :sorting(_) => sort(edit game)
      :evening(_) => game.end_day()
      :payday => game.start_week()
    }
  }

  game
}
