// A day's rush: all the tins' journeys, the tin in the player's hand, and the time until lunch.
import bytes { Bytes }
import random
import ./journey { Journey, Order, Place, Stop, has_boarded, has_moved_on, route }
import ./roster { Mark, Roster }

pub type Rush {
  pub readonly journeys: List<Journey>,
  // Tins that wait at one stop are picked up by lowest ticket. Tickets are drawn afresh each day,
  // so that a tin's turn doesn't give away whose it is.
  tickets: List<u64>,
  pub readonly in_hand: Size?,
  pub readonly ticks_left: Size,
}
  claim @tickets.size == @journeys.size
  claim is_fair_pick(@journeys, @in_hand)

pub Rush is Bytes

// The player holds a tin that's waiting at a stop, and is empty-handed only if none is waiting.
spec fn is_fair_pick(journeys: [Journey], in_hand: Size?) -> Bool {
  if in_hand is some(held) {
    held < journeys.size and journeys[held].place is :at(_)
  } else {
    every i in 0..journeys.size { journeys[i].place is not :at(_) }
  }
}

// The rush has each of the roster's tins once, with its own mark, and no others.
pub spec fn Rush.carries(self, roster: Roster) -> Bool {
  @journeys.size == roster.tins.size
    and every i in 0..@journeys.size { @journeys[i].tin == roster.tins[i] }
}

// No tin has been given an order, and there's this long until the bell.
pub spec fn Rush.is_new(self, ticks: Int) -> Bool {
  @ticks_left == ticks
    and every each in @journeys { each.place == :at(:terminus) and each.orders.is_empty() }
}

pub fn Rush.new(roster: Roster, ticks: Size, edit rng: random.Rng) -> Rush {
  claim result.carries(roster) and result.is_new(ticks)

  journeys = roster.tins.map(tin => Journey.new(tin))
  tickets = List.filled_by(journeys.size, _ => rng.next())
  Rush { journeys, tickets, in_hand: pick_up(journeys, tickets, none), ticks_left: ticks }
}

// The player clears the stop that they're at, and then goes to one of those nearest the terminus.
spec fn is_next_stop(journeys: [Journey], in_hand: Size?, here: Stop?) -> Bool {
  held = in_hand else return true
  chosen = journeys.get(held)?.place else return false
  is_staying = chosen is :at(stop) and some(stop) == here
  is_staying or every each in journeys {
    if each.place is :at(stop) {
      some(stop) != here and route(chosen).size <= route(each.place).size
    }
  }
}

// Chooses the next tin to sort.
fn pick_up(journeys: [Journey], tickets: [u64], here: Stop?) -> Size? {
  require tickets.size == journeys.size
  claim is_fair_pick(journeys, result) and is_next_stop(journeys, result, here)

  var best: (Size, (Bool, Int, u64))? = none
  for index, each in journeys {
    invariant if best is some((held, turn)) {
      held < index
        and journeys[held].place is :at(stop)
        and turn.0 == (some(stop) != here)
        and turn.1 == Int(stop.part())
        and is_next_stop(journeys[..index], held, here)
    } else {
      every i in 0..index { journeys[i].place is not :at(_) }
    }

    :at(stop) = each.place else continue
    turn = (some(stop) != here, Int(stop.part()), tickets[index])
    if best is some((_, best_turn)) and best_turn <= turn { continue }
    best = (index, turn)
  }

  best.map(((index, _)) => index)
}

// All that the player can see of a tin once it's marked.
pub data Lid { mark: Mark, place: Place }

fn lid_of(each: Journey) -> Lid { Lid { mark: each.tin.mark, place: each.place } }

pub fn Rush.lids(self) -> List<Lid> { @journeys.map(lid_of) }

pub fn Rush.held(self) -> Lid? {
  // The lid that the player reads is that of the tin which the next order will send.
  claim match @in_hand {
    some(index) => result is some(lid)
      and lid.mark == @journeys[index].tin.mark
      and lid.place == @journeys[index].place
    none => result is none
  }

  lid_of(@journeys[try @in_hand])
}

// Where the player is sorting.
pub fn Rush.stop(self) -> Stop? { @journeys[try @in_hand].stop() }

pub fn Rush.is_over(self) -> Bool {
  @ticks_left == 0 or @journeys.all(each => each.place is :delivered(_))
}

// The tin that was in hand has done as it was told. No other tin is touched, and no time passes.
pub spec fn has_sent(before: Rush, after: Rush, order: Order) -> Bool {
  before.in_hand is not none
    and after.ticks_left == before.ticks_left
    and after.journeys.size == before.journeys.size
    and every i in 0..after.journeys.size {
      if some(i) == before.in_hand {
        has_boarded(before.journeys[i], after.journeys[i], order)
      } else {
        after.journeys[i] == before.journeys[i]
      }
    }
}

// Sends off the tin in hand, and picks up the next.
pub fn Rush.send(edit self, order: Order) {
  require @in_hand is some(held) and @journeys[held].can_obey(order)
  claim has_sent(old self, self, order)
  claim is_next_stop(@journeys, @in_hand, (old self).stop())

  index = @in_hand else panic("a tin is in hand")
  here = @journeys[index].stop()
  @journeys[index].send(order)
  @in_hand = pick_up(@journeys, @tickets, here)
}

// The bell is a tick closer, and only tins on vehicles have moved. A tin that arrives never takes
// the place of the one that the player is reading.
pub spec fn has_ticked(before: Rush, after: Rush) -> Bool {
  after.ticks_left == before.ticks_left - 1
    and (before.in_hand is none or after.in_hand == before.in_hand)
    and after.journeys.size == before.journeys.size
    and every i in 0..after.journeys.size { has_moved_on(before.journeys[i], after.journeys[i]) }
}

pub fn Rush.tick(edit self) {
  require @ticks_left > 0
  claim has_ticked(old self, self)
  claim if (old @in_hand) is none { is_next_stop(@journeys, @in_hand, none) }

  @ticks_left -= 1
  for edit each in @journeys { each.tick() }
  if @in_hand is none { @in_hand = pick_up(@journeys, @tickets, none) }
}
