import random
import ./game { blunder, is_same }
import ./samples
import /test/autoplay { game_on, mark_tin, type_in }

fn played(seed: u64, steps: Int) -> Game {
  var game = Game.new(seed), rng = random.new(seed)
  for _ in 0..steps { blunder(edit game, edit rng) }
  game
}

fn is_refused(contents: [u8]) -> Bool {
  _ = decode(contents) catch _ { return true }
  false
}

test "a file holds the game that was saved" (seed: u64, steps: u8) {
  game = played(seed, steps)
  expect is_same(decode(encode(game)), game)
}

test "a game that was saved before there were repaints still opens" {
  var game = Game.new(5)
  mark_tin(edit game, "TP2")
  type_in(edit game, "KS")
  expect is_same(decode(samples.save_from_before_repaints()), game)
}

test "an empty file, and one of another kind, are refused as such" {
  expect decode([]) fails Flaw.empty
  expect decode(each("hello", "hello\n".repeat(100))) fails Flaw.not_a_game
}

test "a save that's cut short anywhere, or has anything added, is refused" {
  good = encode(played(5, 30))
  for size in 1..good.size { expect decode(good[..size]) fails Flaw.damaged }
  expect decode(concat([good, each("\n", "\0")])) fails Flaw.damaged
}

test "a save with any one byte changed to any other is refused" {
  set_time_limit(120s)
  var contents = encode(game_on(2, 5))
  for at in 0..contents.size {
    for _ in 1..256 {
      contents[at] = contents[at] +% 1
      expect is_refused(contents)
    }

    contents[at] = contents[at] +% 1
  }

  expect not is_refused(contents)
}
