// Works out the player's code from their marks, to say how much of an address it captures.
import ./address { Detail, Floor, Part, highest_floor }
import ./pattern { Pattern, Shape, Spot, patterns_in }
import ./roster { Mark, Tin, max_mark_size }

pub data Clue { pattern: Pattern, meaning: Detail }

// How to read one part of the address from a mark. The first clue that matches decides, so a code
// can have exceptions: KP is Kesarpur, and any other K is Kesarwadi.
pub type Codebook {
  pub readonly part: Part,
  pub readonly tins: List<Tin>,
  pub readonly clues: List<Clue> = [],
}
  // Following the clues never sends a tin the wrong way.
  claim every tin in @tins {
    if reading(@clues, tin.mark) is some(place) {
      place.part() == @part and tin.customer.address.has(place)
    }
  }
  // If every lid has its floor number in the same place, the clues give every tin its floor.
  claim if @part is :floor and spells_floors(@tins) {
    every tin in @tins {
      reading(@clues, tin.mark) == some(:floor(tin.customer.address.floor))
    }
  }

// Where somebody who follows the clues would send a tin with this mark.
pub spec fn reading(clues: [Clue], mark: [u8]) -> Detail? {
  clues[try clues.find_where(clue => clue.pattern.fits(mark))].meaning
}

fn decode(clues: [Clue], mark: Str) -> Detail? {
  claim result == reading(clues, mark)

  clues.first_where(clue => clue.pattern.matches(mark))?.meaning
}

fn misreads(clues: [Clue], tin: Tin, part: Part) -> Bool {
  decode(clues, tin.mark) is some(meaning) and meaning != tin.customer.address.detail(part)
}

// Whether cutting this many characters off the start and the end of each mark leaves its floor.
spec fn leaves_floors(tins: [Tin], before: Size, after: Size) -> Bool {
  every tin in tins {
    before + after <= tin.mark.size
      and tin.mark.bytes[before..tin.mark.size - after] == decimal(tin.customer.address.floor)
  }
}

spec fn has_two_floors(tins: [Tin]) -> Bool {
  any tin in tins { tin.customer.address.floor != tins[0].customer.address.floor }
}

spec fn spells_floors(tins: [Tin]) -> Bool {
  has_two_floors(tins) and any before: Size, after: Size { leaves_floors(tins, before, after) }
}

pub fn Codebook.new(tins: [Tin], part: Part) -> Codebook {
  claim result.tins == tins and result.part == part

  if part is :floor and floor_spot(tins) is some(spot) {
    return Codebook { part, tins, clues: floor_clues(tins, spot) }
  }

  var book = Codebook { part, tins }, guesses = ranked_guesses(tins, part)

  // A guess that was turned down may fit once its exception is known, so each round starts over.
  while guesses.first_where(guess => book.learn(guess)) is some(learned) {
    place = learned.meaning
    guesses.retain(guess => guess.meaning != place)
  }

  book
}

// Adds the clue, unless it would mislead.
fn Codebook.learn(edit self, clue: Clue) -> Bool {
  clues = @clues + [clue]
  if @tins.any(tin => misreads(clues, tin, @part)) { return false }
  @clues = clues
  true
}

// The number of tins whose marks give this part of their address.
pub fn Codebook.captured(self) -> Size {
  claim result == @tins.count(
    tin => reading(@clues, tin.mark) is some(place) and tin.customer.address.has(place)
  )
  claim if @part is :floor and spells_floors(@tins) { result == @tins.size }

  @tins.count(tin => decode(@clues, tin.mark) is not none)
}

// The marks that no clue explains.
pub fn Codebook.unread(self) -> List<Mark> {
  claim result == @tins.map(tin => tin.mark).filter(mark => reading(@clues, mark) is none)

  @tins.map(tin => tin.mark).filter(mark => decode(@clues, mark) is none)
}

// The place where every mark has its tin's floor number, if there is one. Tins that all go to one
// floor are no evidence of a code.
fn floor_spot(tins: [Tin]) -> Spot? {
  claim if result is some(spot) {
    spot is :between(before, after) and leaves_floors(tins, before, after)
  }

  claim if result is none and has_two_floors(tins) {
    every before: Size, after: Size { not leaves_floors(tins, before, after) }
  }

  if tins.all(tin => tin.customer.address.floor == tins[0].customer.address.floor) { return none }

  for before in 0..max_mark_size {
    for after in 0..max_mark_size - before {
      invariant every end in 0..after { not leaves_floors(tins, before, end) }

      spot = Spot.between(before, after)
      if tins.all(tin => floor_clue(tin.customer.address.floor, spot).pattern.matches(tin.mark)) {
        return spot
      }
    }
  }

  none
}

// The highest floor comes first, so that nobody takes ··1 for the start of ··12.
fn floor_clues(tins: [Tin], spot: Spot) -> List<Clue> {
  proved require spot is :between(before, after) and leaves_floors(tins, before, after)
  claim every tin in tins {
    reading(result, tin.mark) == some(:floor(tin.customer.address.floor))
  }

  var clues = List<Clue>()
  for floor in reverse 1..highest_floor + 1 {
    invariant every clue in clues {
      clue.meaning is :floor(number)
        and clue.pattern.spot == spot
        and clue.pattern.text.bytes == decimal(number)
    }

    invariant every tin in tins {
      tin.customer.address.floor < floor
        or any clue in clues { clue.meaning == :floor(tin.customer.address.floor) }
    }

    if tins.any(tin => tin.customer.address.floor == floor) { clues.push(floor_clue(floor, spot)) }
  }

  clues
}

fn floor_clue(floor: Floor, spot: Spot) -> Clue {
  Clue { pattern: Pattern { spot, text: "{floor}" }, meaning: :floor(floor) }
}

// A pattern that's on at least three quarters of the marks for one place.
type Guess {
  clue: Clue,
  marks: Size,         // how many different marks the place has
  hits: Size,          // how many of those have the pattern
  is_exclusive: Bool,  // whether no mark for another place has it
}

// The clues that are worth trying, best first.
fn ranked_guesses(tins: [Tin], part: Part) -> List<Clue> {
  var marks_by_place = Map<Detail, List<Mark>>()
  for tin in tins {
    marks_by_place.get_or_insert(tin.customer.address.detail(part), []).push_unique(tin.mark)
  }

  var guesses = List<Guess>()
  for place, marks in marks_by_place { guesses.append(guesses_for(place, marks, tins)) }

  habits = habitual_shapes(guesses, marks_by_place.count((_, marks) => marks.size > 1))
  leaning = guesses
    .filter(guess => guess.marks > 1)
    .sum(guess => guess.hits * guess.clue.pattern.direction())

  // Anything fits a place with a single mark. And counting from the end that the code isn't lined
  // up on only finds that some marks are longer. Such guesses need a habit to back them.
  guesses.retain(guess => {
    may_be_luck = guess.marks == 1 or guess.clue.pattern.direction() * leaning < 0
    not may_be_luck or habits.has(guess.clue.pattern.shape())
  })

  guesses.sort_by(guess => {
    (
      -100 * guess.hits / guess.marks,
      not guess.is_exclusive,
      not habits.has(guess.clue.pattern.shape()),
    )
  })

  guesses.map(guess => guess.clue)
}

fn guesses_for(place: Detail, marks: [Mark], tins: [Tin]) -> List<Guess> {
  var counts = Map<Pattern, Int>()
  for found in marks.flat_map(patterns_in) { counts.increment(found) }
  counts.retain((_, hits) => hits * 4 >= marks.size * 3)

  elsewhere = tins.filter(tin => tin.customer.address.detail(place.part()) != place)
  counts.map((found, hits) => Guess {
    clue: Clue { pattern: found, meaning: place },
    marks: marks.size,
    hits,
    is_exclusive: not elsewhere.any(tin => found.matches(tin.mark)),
  })
}

// The shapes of pattern that pick out most of the places that have several marks.
fn habitual_shapes(guesses: [Guess], places: Size) -> List<Shape> {
  var counts = Map<Shape, Int>()
  for guess in guesses {
    if guess.marks > 1 and guess.is_exclusive { counts.increment(guess.clue.pattern.shape()) }
  }

  counts.retain((shape, count) => shape.spot is not :anywhere and count * 2 > places)
  counts.keys()
}
