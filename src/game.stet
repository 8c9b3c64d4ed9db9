// The course of a day, and what the player can do in each part of it. This knows nothing about the
// screen.
import bytes { Bytes }
import random
import ./address { Detail }
import ./city { City }
import ./journey { Order, Stop, ticks_per_second }
import ./report { Report }
import ./roster { Customer, Mark, Roster, Tin, is_paintable, is_repainted, max_mark_size }
import ./rush { Rush, has_sent, has_ticked }
import ./week { Tally, weekdays }

pub type Newcomers = List<Customer> where it.size > 0

pub type Phase =
  | marking(Newcomers)  // The first of them is at the door.
  | ready
  | sorting(Rush)
  | evening(Report)
  | payday

Phase is Bytes

// Why the last key did nothing.
pub table Refusal | message: Str {
  unpaintable     | "Marks are made of A to Z, digits and symbols, with no spaces."
  lid_full        | "There's no more room on the lid."
  lid_blank       | "The lid needs a mark."
  mark_taken      | "That mark is already on a tin that goes somewhere else."
  not_on_board    | "That number isn't on the board."
  at_terminus     | "A tin can't go back from the terminus."
  no_such_mark    | "No lid has that mark."
}

type Unfinished = Text where it.size <= max_mark_size and it.bytes.all(is_paintable)

// A repaint that's under way. It asks for the old mark, and once it has that, for the new one.
pub data Repaint {
  set_aside: Unfinished,  // what was on the customer's lid
  old_mark: Mark? = none,
}

pub data Repainted { old_mark: Mark, new_mark: Mark }

pub type Game {
  // What it was begun with.
  pub readonly seed: u64,
  rng: random.Rng,
  pub readonly city: City,
  pub readonly roster: Roster,
  pub readonly day: Size,
  pub readonly phase: Phase,
  // One for each of this week's days that's over.
  pub readonly tallies: List<Tally> = [],
  // What has been typed and not yet acted on.
  pub readonly typed: Text = "",
  pub readonly refusal: Refusal? = none,
  pub readonly repaint: Repaint? = none,
  // The repaint that the last key finished.
  pub readonly repainted: Repainted? = none,
}
  claim has_every_tin(@phase, @roster)
  // No customer has an address that their tin couldn't be sent to.
  // allow(slow-guard): the inner loops are over boards of at most nine lines.
  claim every tin in @roster.tins { @city.serves(tin.customer.address) }
  claim can_serve_newcomers(@phase, @city)
  // In a rush, all that's ever left waiting is the first digit of a number.
  claim if @phase is :sorting(_) {
    @typed.is_empty() or (@typed.size == 1 and @typed[0] is '1'..='9')
  }
  claim @typed.size <= max_mark_size and @typed.bytes.all(is_paintable)
  // Four customers have joined each day, and the week has a tally for each day of it that's over.
  claim @day >= 1 and @roster.tins.size + unmarked(@phase) == 4 * @day and unmarked(@phase) <= 4
  claim @tallies.size == (@day - 1) % 6 + (if @phase is :payday { 1 } else { 0 })
  claim if @phase is :payday { @tallies.size == 6 }
  claim every tally in @tallies {
    tally.fed <= tally.tins and 0 < tally.tins <= @roster.tins.size
  }
  // A rush is still going, and has no more time than it began with.
  claim if @phase is :sorting(current) {
    0 < current.ticks_left <= (30 + max(14 - @day, 7) * @roster.tins.size) * ticks_per_second
  }
  // No tin has been sent to a place that isn't on a board.
  claim stays_in_city(@phase, @city)
  // A repaint is only for the morning, and for a mark that's on a lid.
  claim @phase is :marking(_) | :ready or (@repaint is none and @repainted is none)
  claim if @repaint is some(asking) and asking.old_mark is some(mark) { @roster.has_mark(mark) }
  // A tin that's been marked is never dropped, moved in the order or given another address.
  claim every method { keeps_customers(old @roster.tins, @roster.tins) }
  // Only a repaint marks it again.
  claim every method except [finish_repaint] { (old @roster.tins).is_prefix_of(@roster.tins) }
  // No mark changes between the start of a rush and the next morning.
  claim every method {
    if old @phase is :sorting(_) | :evening(_) | :payday { @roster.tins == old @roster.tins }
  }
  // A customer stays at the door until their tin is marked, and no tin is added in any other way.
  claim every pub method except [finish_mark] {
    @roster.tins.size == (old @roster.tins).size
      and if old @phase is :marking(_) { @phase == old @phase } else { true }
  }
  // Only the sorting keys and the clock touch a rush, and each has a claim on exactly what it does.
  claim every pub method except [type_digit, finish_number, send_back, tick] {
    if old @phase is :sorting(_) { @phase == old @phase }
  }
  claim every pub method except [start_rush] {
    if @phase is :sorting(_) { old @phase is :sorting(_) }
  }
  // The boards are only renumbered overnight, and only then does the day or the week's tally
  // change.
  claim every pub method except [end_day, start_week] {
    @city == old @city and @day == old @day and @tallies == old @tallies
  }

// Reading a game tests all that's claimed of it above, and of each of its parts.
pub Game is Bytes { is_saved = true }

// The city, the tins and any part of the day are read back just as they were written. A whole game
// is only tested, since the random library doesn't prove that of a generator.
pub proof fn comes_back(city: City, roster: Roster, phase: Phase) {
  claim bytes.try_decode<City>(bytes.encode(city)) == city
  claim bytes.try_decode<Roster>(bytes.encode(roster)) == roster
  claim if bytes.try_decode<Phase>(bytes.encode(phase)) returns found { found == some(phase) }
}

// All through a rush, every tin is in it once, under the mark that it was given. The evening's
// report then accounts for them all, and reads the code from them all.
spec fn has_every_tin(phase: Phase, roster: Roster) -> Bool {
  match phase {
    :sorting(current) => current.carries(roster)
    :evening(summary) => {
      summary.fed + summary.wrong_door + summary.late.size == roster.tins.size
        and summary.reads(roster.tins)
    }
    :marking(_) | :ready | :payday => true
  }
}

pub spec fn keeps_customers(before: [Tin], after: [Tin]) -> Bool {
  before.size <= after.size
    and every i in 0..before.size { after[i].customer == before[i].customer }
}

spec fn can_serve_newcomers(phase: Phase, city: City) -> Bool {
  if phase is :marking(newcomers) {
    every customer in newcomers { city.serves(customer.address) }
  } else {
    true
  }
}

spec fn unmarked(phase: Phase) -> Int {
  if phase is :marking(newcomers) { newcomers.size } else { 0 }
}

spec fn stays_in_city(phase: Phase, city: City) -> Bool {
  match phase {
    :sorting(current) => every each in current.journeys { city.allows(each.orders) }
    :evening(summary) => every each in summary.journeys { city.allows(each.orders) }
    :marking(_) | :ready | :payday => true
  }
}

pub fn Game.new(seed: u64) -> Game {
  var rng = random.new(seed), city = City.new(edit rng)
  newcomers = Newcomers(city.next_morning(edit rng))
  Game { seed, rng, city, roster: Roster.new(), day: 1, phase: :marking(newcomers) }
}

// The game for the seed that the player asked for, or else for one that's drawn by lot.
pub fn new_game(seed: u64?) -> Game { Game.new(seed else u64(Random.below(Int.max_value()))) }

pub fn Game.paint(edit self, char: Char) {
  require @phase is :marking(_) or @repaint is not none
  claim has_only_typed(old self, self) and @repaint == old @repaint

  @clear_messages()
  if u8.of(Int(char.upper_ascii())) is some(byte) and is_paintable(byte) {
    if @typed.size < max_mark_size { @typed.push(byte) } else { @refusal = :lid_full }
  } else {
    @refusal = :unpaintable
  }
}

pub fn Game.erase(edit self) {
  claim has_only_typed(old self, self) and @repaint == old @repaint

  @clear_messages()
  _ = @typed.pop()
}

// Puts what's been typed on the customer's lid, and goes on to the next customer.
pub fn Game.finish_mark(edit self) {
  require @repaint is none

  // Any mark that isn't taken is accepted, for the customer at the door, who then leaves.
  claim if old @phase is :marking(newcomers) {
    if Mark.of(old @typed) is some(mark)
        and not (old @roster).is_taken(mark, newcomers[0].address) {
      @roster.tins == old @roster.tins + [Tin { customer: newcomers[0], mark }]
        and @typed.is_empty()
        and if @phase is :marking(rest) {
          rest == newcomers[1..]
        } else {
          @phase is :ready and newcomers.size == 1
        }
    } else {
      @roster.tins == old @roster.tins and @phase == old @phase and @refusal is not none
    }
  }

  :marking(newcomers) = @phase else panic("tins are only marked in the morning")
  mark = Mark.of(@typed) else return @refuse(:lid_blank)
  @roster.add(Tin { customer: newcomers[0], mark }) catch _ { return @refuse(:mark_taken) }

  @phase = if Newcomers.of(copy newcomers[1..]) is some(rest) { :marking(rest) } else { :ready }
  @clear_input()
}

spec fn has_only_typed(before: Game, after: Game) -> Bool {
  after.roster == before.roster and has_not_moved_on(before, after)
}

// The boards, the day, who's at the door and all that's still to be drawn by lot are as they were.
spec fn has_not_moved_on(before: Game, after: Game) -> Bool {
  identical(after.rng, before.rng)
    and (after.seed, after.city, after.day) == (before.seed, before.city, before.day)
    and (after.phase, after.tallies) == (before.phase, before.tallies)
}

pub fn Game.start_repaint(edit self) {
  require @phase is :marking(_) | :ready and @repaint is none
  claim has_only_typed(old self, self) and @typed.is_empty()
  claim @repaint is some(asking) and asking.set_aside == old @typed and asking.old_mark is none

  // allow(slow-guard): a lid has at most four characters.
  @repaint = Repaint { set_aside: Unfinished(@typed) }
  @clear_input()
}

// Takes what's been typed as the mark to be repainted.
pub fn Game.finish_old_mark(edit self) {
  require @repaint is some(asking) and asking.old_mark is none
  claim has_only_typed(old self, self)
  claim if Mark.of(old @typed) is some(mark) and @roster.has_mark(mark) {
    @typed.is_empty()
      and old @repaint is some(was)
      and @repaint is some(now)
      and now.old_mark == some(mark)
      and now.set_aside == was.set_aside
  } else {
    is_refused(old self, self, :no_such_mark)
  }

  mark = Mark.of(@typed) else return @refuse(:lid_blank)
  if not @roster.has_mark(mark) { return @refuse(:no_such_mark) }

  if edit @repaint is some(asking) { asking.old_mark = mark }
  @clear_input()
}

// Puts what's been typed on every lid that has the old mark.
pub fn Game.finish_repaint(edit self) {
  claim has_not_moved_on(old self, self)

  // Any mark that isn't taken is accepted, and I'm back where I was.
  claim if old @repaint is some(was) and was.old_mark is some(old_mark) {
    if Mark.of(old @typed) is some(new_mark) and not (old @roster).would_clash(old_mark, new_mark) {
      is_repainted(old @roster.tins, @roster.tins, old_mark, new_mark)
        and @repainted == some(Repainted { old_mark, new_mark })
        and @repaint is none
        and @typed == was.set_aside
    } else {
      is_refused(old self, self, :mark_taken)
    }
  }

  old_mark = @repaint?.old_mark else panic("the old mark is asked for first")
  new_mark = Mark.of(@typed) else return @refuse(:lid_blank)
  @roster.repaint(old_mark, new_mark) catch _ { return @refuse(:mark_taken) }

  @typed = end_repaint(edit @repaint)
  @refusal = none
  @repainted = Repainted { old_mark, new_mark }
}

// The question stands, and its answer is still there to be corrected.
spec fn is_refused(before: Game, after: Game, unless_blank: Refusal) -> Bool {
  (after.roster, after.repaint, after.typed) == (before.roster, before.repaint, before.typed)
    and after.refusal == some(if before.typed.is_empty() { :lid_blank } else { unless_blank })
}

pub fn Game.give_up_repaint(edit self) {
  claim has_only_typed(old self, self)
  claim old @repaint is some(was) and @repaint is none and @typed == was.set_aside

  @typed = end_repaint(edit @repaint)
  @clear_messages()
}

// Returns what the repaint had set aside.
fn end_repaint(edit repaint: Repaint?) -> Unfinished {
  repaint.take()?.set_aside else panic("no repaint is under way")
}

// The time for each tin shrinks through the first week.
pub fn Game.ticks_allowed(self) -> Size {
  // However long the game goes on, there's half a minute and 7 seconds a tin.
  claim result >= (30 + 7 * @roster.tins.size) * ticks_per_second

  seconds_per_tin = max(14 - @day, 7)
  (30 + seconds_per_tin * @roster.tins.size) * ticks_per_second
}

pub fn Game.start_rush(edit self) {
  require @phase is :ready and @repaint is none
  claim @phase is :sorting(current) and current.is_new(@ticks_allowed())

  @clear_input()
  @phase = :sorting(Rush.new(@roster, @ticks_allowed(), edit @rng))
}

spec fn has_ended(current: Rush) -> Bool {
  current.ticks_left == 0 or every each in current.journeys { each.place is :delivered(_) }
}

pub fn Game.tick(edit self) {
  // A rush goes on until the bell or the last delivery, and the report is on how it stood then.
  claim if old @phase is :sorting(was) {
    match @phase {
      :sorting(now) => has_ticked(was, now) and not has_ended(now) and @typed == old @typed
      :evening(summary) => any last: Rush {
        has_ticked(was, last) and has_ended(last) and summary.describes(last.journeys)
      }
      :marking(_) | :ready | :payday => false
    }
  } else {
    identical(self, old self)
  }

  if edit @phase is :sorting(current) {
    current.tick()
    if current.is_over() {
      @phase = :evening(Report.new(current.journeys))
      @clear_input()
    }
  }
}

// The lines of the board that the player is sorting by, or none if there's no tin in hand.
spec fn Game.lines(self) -> [Detail]? {
  :sorting(current) = @phase else return none
  :at(stop) = current.journeys[try current.in_hand].place else return none
  @city.board(match stop {
    :terminus => :station
    :station(_) => :building
    :lobby(_, _) => :floor
  })
}

// The tin in hand has been given this order, and the next number starts afresh.
spec fn has_ordered(before: Game, after: Game, order: Order) -> Bool {
  before.phase is :sorting(was)
    and after.phase is :sorting(now)
    and has_sent(was, now, order)
    and after.typed.is_empty()
    and after.refusal is none
}

// The tin in hand has left for the place on this line, counting from 1. If there's no such line,
// nothing has moved.
spec fn has_chosen(before: Game, after: Game, lines: [Detail], number: Int) -> Bool {
  if 1 <= number <= lines.size {
    return has_ordered(before, after, :toward(lines[number - 1]))
  }

  after.phase == before.phase and after.typed.is_empty() and after.refusal == some(:not_on_board)
}

// The tin leaves as soon as the digits can mean only one line of the board.
pub fn Game.type_digit(edit self, digit: u8) {
  require digit.is_digit()
  claim if (old self).lines() is some(lines) {
    digits = old @typed.bytes + [digit]
    number = value_of_digits(digits, 10)
    if 1 <= number * 10 <= lines.size {
      @phase == old @phase and @typed.bytes == digits
    } else {
      has_chosen(old self, self, lines, number)
    }
  } else {
    identical(self, old self)
  }

  stop = @stop() else return
  board = @city.board(stop.part())
  number = 10 * (@typed.to_int() else 0) + (digit - '0')
  if 0 < number * 10 <= board.size {
    @typed.push(digit)
    @refusal = none
  } else {
    @choose_line(board, number)
  }
}

pub fn Game.finish_number(edit self) {
  claim if (old self).lines() is some(lines) and not (old @typed).is_empty() {
    has_chosen(old self, self, lines, value_of_digits(old @typed, 10))
  } else {
    identical(self, old self)
  }

  stop = @stop() else return
  number = @typed.to_int() else return
  @choose_line(@city.board(stop.part()), number)
}

pub fn Game.send_back(edit self) {
  claim if old @phase is :sorting(was) and was.in_hand is some(held) {
    if was.journeys[held].place is :at(:terminus) {
      @phase == old @phase and @refusal == some(:at_terminus)
    } else {
      has_ordered(old self, self, :back)
    }
  } else {
    identical(self, old self)
  }

  stop = @stop() else return
  if stop is :terminus { @refusal = :at_terminus } else { @send(:back) }
}

pub fn Game.end_day(edit self) {
  // The day counts once towards the week, for just the lunches that its report says were fed.
  claim if old @phase is :evening(summary) {
    @tallies == old @tallies + [Tally { fed: summary.fed, tins: @roster.tins.size }]
  }

  claim if @tallies.size == 6 {
    @phase is :payday and @day == old @day
  } else {
    @phase is :marking(newcomers) and newcomers.size == 4 and @day == old @day + 1
  }

  :evening(summary) = @phase else panic("a day ends in the evening")
  @tallies.push(Tally { fed: summary.fed, tins: @roster.tins.size })
  @phase = if @tallies.size == weekdays.size {
    :payday
  } else {
    next_morning(edit @day, edit @city, edit @rng)
  }

  @clear_input()
}

pub fn Game.start_week(edit self) {
  require @phase is :payday
  claim @tallies.is_empty() and @day == old @day + 1
  claim @phase is :marking(newcomers) and newcomers.size == 4

  @tallies.clear()
  @phase = next_morning(edit @day, edit @city, edit @rng)
  @clear_input()
}

fn next_morning(edit day: Size, edit city: City, edit rng: random.Rng) -> Phase {
  day += 1
  :marking(Newcomers(city.next_morning(edit rng)))
}

// Where the player is sorting, or none if there's no tin in hand.
fn Game.stop(self) -> Stop? {
  if @phase is :sorting(current) { current.stop() } else { none }
}

fn Game.choose_line(edit self, board: [Detail], number: Int) {
  proved require every place in board { @city.has_open(place) }

  if board.get(number - 1) is some(detail) {
    @send(:toward(detail))
  } else {
    @typed.clear()
    @refusal = :not_on_board
  }
}

fn Game.send(edit self, order: Order) {
  proved require if order is :toward(place) { @city.has_open(place) }

  if edit @phase is :sorting(current) { current.send(order) }
  @clear_input()
}

fn Game.refuse(edit self, refusal: Refusal) {
  @refusal = refusal
  @repainted = none
}

fn Game.clear_input(edit self) {
  @typed.clear()
  @clear_messages()
}

fn Game.clear_messages(edit self) {
  @refusal = none
  @repainted = none
}
