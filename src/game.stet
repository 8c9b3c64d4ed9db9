// The course of a day, and what the player can do in each part of it. This knows nothing about the
// screen.
import random
import ./city { City }
import ./roster { Customer, Mark, Roster, Tin, is_paintable, max_mark_size }

pub type Newcomers = List<Customer> where it.size > 0

pub type Phase =
  | marking(Newcomers)  // The first of them is at the door.
  | ready

// Why the last key did nothing.
pub table Refusal | message: Str {
  unpaintable     | "Marks are made of A to Z, digits and symbols, with no spaces."
  lid_full        | "There's no more room on the lid."
  lid_blank       | "The lid needs a mark."
  mark_taken      | "That mark is already on a tin that goes somewhere else."
}

pub type Game {
  rng: random.Rng,
  pub readonly city: City,
  pub readonly roster: Roster,
  pub readonly day: Size,
  pub readonly phase: Phase,
  // What has been typed and not yet acted on.
  pub readonly typed: Text = "",
  pub readonly refusal: Refusal? = none,
}

pub fn Game.new(seed: u64) -> Game {
  var rng = random.new(seed), city = City.new(edit rng)
  newcomers = Newcomers(city.next_morning(edit rng))
  Game { rng, city, roster: Roster.new(), day: 1, phase: :marking(newcomers) }
}

pub fn Game.paint(edit self, char: Char) {
  @refusal = none
  if u8.of(Int(char.upper_ascii())) is some(byte) and is_paintable(byte) {
    if @typed.size < max_mark_size { @typed.push(byte) } else { @refusal = :lid_full }
  } else {
    @refusal = :unpaintable
  }
}

pub fn Game.erase(edit self) {
  @refusal = none
  _ = @typed.pop()
}

// Puts what's been typed on the customer's lid for good, and goes on to the next customer.
pub fn Game.finish_mark(edit self) {
  :marking(newcomers) = @phase else panic("tins are only marked in the morning")
  mark = Mark.of(@typed) else {
    @refusal = :lid_blank
    return
  }

  @roster.add(Tin { customer: newcomers[0], mark }) catch _ {
    @refusal = :mark_taken
    return
  }

  @enter(if Newcomers.of(copy newcomers[1..]) is some(rest) { :marking(rest) } else { :ready })
}

fn Game.enter(edit self, take phase: Phase) {
  @phase = phase
  @typed.clear()
  @refusal = none
}
