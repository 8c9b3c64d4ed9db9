// The course of a day, and what the player can do in each part of it. This knows nothing about the
// screen.
import random
import ./city { City }
import ./journey { Order, Stop, ticks_per_second }
import ./report { Report }
import ./roster { Customer, Mark, Roster, Tin, is_paintable, max_mark_size }
import ./rush { Rush }
import ./week { Tally, weekdays }

pub type Newcomers = List<Customer> where it.size > 0

pub type Phase =
  | marking(Newcomers)  // The first of them is at the door.
  | ready
  | sorting(Rush)
  | evening(Report)
  | payday

// Why the last key did nothing.
pub table Refusal | message: Str {
  unpaintable     | "Marks are made of A to Z, digits and symbols, with no spaces."
  lid_full        | "There's no more room on the lid."
  lid_blank       | "The lid needs a mark."
  mark_taken      | "That mark is already on a tin that goes somewhere else."
  not_on_board    | "That number isn't on the board."
  at_terminus     | "A tin can't go back from the terminus."
}

pub type Game {
  rng: random.Rng,
  pub readonly city: City,
  pub readonly roster: Roster,
  pub readonly day: Size,
  pub readonly phase: Phase,
  // One for each of this week's days that's over.
  pub readonly tallies: List<Tally> = [],
  // What has been typed and not yet acted on.
  pub readonly typed: Text = "",
  pub readonly refusal: Refusal? = none,
}
  // All through a rush, every tin is in it once, under the mark that it was given.
  claim if @phase is :sorting(current) { current.carries(@roster) }
  // A tin that's been marked is never dropped, marked again or given another address.
  claim every method {
    (old @roster.tins).size <= @roster.tins.size
      and every i in 0..(old @roster.tins).size { @roster.tins[i] == (old @roster.tins)[i] }
  }

pub fn Game.new(seed: u64) -> Game {
  var rng = random.new(seed), city = City.new(edit rng)
  newcomers = Newcomers(city.next_morning(edit rng))
  Game { rng, city, roster: Roster.new(), day: 1, phase: :marking(newcomers) }
}

pub fn Game.paint(edit self, char: Char) {
  @refusal = none
  if u8.of(Int(char.upper_ascii())) is some(byte) and is_paintable(byte) {
    if @typed.size < max_mark_size { @typed.push(byte) } else { @refusal = :lid_full }
  } else {
    @refusal = :unpaintable
  }
}

pub fn Game.erase(edit self) {
  @refusal = none
  _ = @typed.pop()
}

// Puts what's been typed on the customer's lid for good, and goes on to the next customer.
pub fn Game.finish_mark(edit self) {
  :marking(newcomers) = @phase else panic("tins are only marked in the morning")
  mark = Mark.of(@typed) else {
    @refusal = :lid_blank
    return
  }

  @roster.add(Tin { customer: newcomers[0], mark }) catch _ {
    @refusal = :mark_taken
    return
  }

  @enter(if Newcomers.of(copy newcomers[1..]) is some(rest) { :marking(rest) } else { :ready })
}

// The time for each tin shrinks through the first week.
pub fn Game.ticks_allowed(self) -> Size {
  seconds_per_tin = max(14 - @day, 7)
  (30 + seconds_per_tin * @roster.tins.size) * ticks_per_second
}

pub fn Game.start_rush(edit self) {
  require @phase is :ready

  @enter(:sorting(Rush.new(@roster, @ticks_allowed(), edit @rng)))
}

pub fn Game.tick(edit self) {
  if edit @phase is :sorting(current) {
    current.tick()
    if current.is_over() { @enter(:evening(Report.new(current.journeys))) }
  }
}

// The tin leaves as soon as the digits can mean only one line of the board.
pub fn Game.type_digit(edit self, digit: u8) {
  require digit.is_digit()

  stop = @stop() else return
  @refusal = none
  @typed.push(digit)
  could_go_on = @typed.to_int() is some(number) and 0 < number * 10 <= @city.board(stop.part()).size
  if not could_go_on { @finish_number() }
}

pub fn Game.finish_number(edit self) {
  stop = @stop() else return
  number = @typed.to_int() else return
  @typed.clear()
  board = @city.board(stop.part())
  if board.get(number - 1) is some(detail) {
    @send(:toward(detail))
  } else {
    @refusal = :not_on_board
  }
}

pub fn Game.send_back(edit self) {
  stop = @stop() else return
  if stop is :terminus { @refusal = :at_terminus } else { @send(:back) }
}

pub fn Game.end_day(edit self) {
  :evening(summary) = @phase else panic("a day ends in the evening")
  @tallies.push(Tally { fed: summary.fed, tins: @roster.tins.size })
  if @tallies.size == weekdays.size { @enter(:payday) } else { @next_morning() }
}

pub fn Game.start_week(edit self) {
  require @phase is :payday

  @tallies.clear()
  @next_morning()
}

fn Game.next_morning(edit self) {
  @day += 1
  newcomers = Newcomers(@city.next_morning(edit @rng))
  @enter(:marking(newcomers))
}

// Where the player is sorting, or none if there's no tin in hand.
fn Game.stop(self) -> Stop? {
  if @phase is :sorting(current) { current.stop() } else { none }
}

fn Game.send(edit self, order: Order) {
  if edit @phase is :sorting(current) { current.send(order) }
  @typed.clear()
  @refusal = none
}

fn Game.enter(edit self, take phase: Phase) {
  proved require if phase is :sorting(current) { current.carries(@roster) }

  @phase = phase
  @typed.clear()
  @refusal = none
}
