// What's in a saved game's file: a heading, a checksum of the rest, and the game.
import bytes
import crc
import ./game { Game }

pub const heading = "Marks on the Lunch Tin\n"

const game_start = heading.size + 4

pub table Flaw | message: LogLine {
  empty        | "it's empty"
  not_a_game   | "it isn't a saved game"
  damaged      | "it's damaged or cut short"
}

pub fn encode(game: Game) -> List<u8> {
  body = bytes.encode(game)
  concat([heading, crc.crc32(0, body).le_bytes(), body])
}

// This takes just the start of a file, so that a large one of another kind needn't be read.
pub fn check_heading(start: [u8]) {
  if start.is_empty() { fail Flaw.empty }
  if not heading.bytes.starts_with(start.first_items(heading.size)) { fail Flaw.not_a_game }
}

pub fn decode(contents: [u8]) -> Game {
  check_heading(contents)
  checksum = contents.le32(heading.size) else fail Flaw.damaged
  body = contents[game_start..]
  if crc.crc32(0, body) != checksum { fail Flaw.damaged }
  bytes.try_decode<Game>(body) else fail Flaw.damaged
}
