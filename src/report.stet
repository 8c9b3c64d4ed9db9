// The evening's account of a rush: who was fed, which marks the player confused, and what their
// code captures.
import ./address { Address, Detail, Part }
import ./codebook { Codebook }
import ./journey { Journey, Order }
import ./roster { Mark, Tin }

pub type Outcome = fed | wrong_door | late

// A tin that was sent somewhere other than its address says.
pub data Confusion {
  mark: Mark,
  sent: Detail,
  wanted: Detail,
  // The most similar mark that does belong where this one was sent.
  lookalike: Mark?,
  outcome: Outcome,
}

pub type Report {
  pub readonly journeys: List<Journey>,  // as they stood when the rush ended
  pub readonly fed: Size,
  pub readonly wrong_door: Size,
  pub readonly late: List<Mark>,
  pub readonly confusions: List<Confusion>,
  pub readonly codebooks: List<Codebook>,
}
  claim @describes(@journeys)
  // So the same journeys always give the same report.
  claim @confusions == all_confusions(@journeys) and @codebooks == read_codes(@journeys)

// Only the journeys are saved, so no file can give a report that isn't true to them.
pub Report is StandIn {
  fn stand_in(self) -> List<Journey> { copy @journeys }
  fn from_stand_in(take journeys: List<Journey>) -> Report? { Report.new(journeys) }
}

// This is a true and complete account of these journeys.
pub spec fn Report.describes(self, journeys: [Journey]) -> Bool {
  @fed == journeys.count(each => each.place == :delivered(each.tin.customer.address))
    and @wrong_door == journeys.count(each => ending(each) is :wrong_door)
    and @late == journeys.filter(each => each.place is not :delivered(_)).map(each => each.tin.mark)
    and @confusions.map(blame) == journeys.flat_map(mistakes)
    and every slip in @confusions { has_fair_lookalike(slip, journeys) }
    and @reads(journeys.map(each => each.tin))
}

// There's a codebook for each part of an address, and each is read from all of these tins.
pub spec fn Report.reads(self, tins: [Tin]) -> Bool {
  @codebooks is [stations, buildings, floors]
    and stations.part is :station
    and buildings.part is :building
    and floors.part is :floor
    and every book in @codebooks { book.tins == tins }
}

pub fn Report.new(journeys: [Journey]) -> Report {
  claim result.describes(journeys) and result.journeys == journeys
  claim result.fed + result.wrong_door + result.late.size == journeys.size

  spec tins = journeys.map(each => each.tin)
  codebooks = read_codes(journeys)
  prove codebooks.size == 3
  prove codebooks[0].part is :station
    and codebooks[1].part is :building
    and codebooks[2].part is :floor
  prove every book in codebooks { book.tins == tins }
  Report {
    journeys,
    fed: journeys.count(each => outcome(each) is :fed),
    wrong_door: journeys.count(each => outcome(each) is :wrong_door),
    late: journeys.filter(each => outcome(each) is :late).map(each => each.tin.mark),
    confusions: all_confusions(journeys),
    codebooks,
  }
}

fn read_codes(journeys: [Journey]) -> List<Codebook> {
  tins = journeys.map(each => each.tin)
  Part.all.map(part => Codebook.new(tins, part))
}

spec fn ending(journey: Journey) -> Outcome {
  match journey.place {
    :delivered(door) if door == journey.tin.customer.address => :fed
    :delivered(_) => :wrong_door
    :at(_) | :on(_, _) => :late
  }
}

fn outcome(journey: Journey) -> Outcome {
  :delivered(door) = journey.place else return :late
  if door == journey.tin.customer.address { :fed } else { :wrong_door }
}

spec fn is_wrong(order: Order, door: Address) -> Bool {
  match order {
    :toward(:station(station)) => station != door.station
    :toward(:building(building)) => building != door.building
    :toward(:floor(floor)) => floor != door.floor
    :back => false
  }
}

// What a confusion says that the player did.
spec data Blame { mark: Mark, order: Order, wanted: Detail, outcome: Outcome }

spec fn blame(slip: Confusion) -> Blame {
  Blame { mark: slip.mark, order: :toward(slip.sent), wanted: slip.wanted, outcome: slip.outcome }
}

// The wrong orders that this tin was given, in turn.
spec fn mistakes(journey: Journey) -> List<Blame> {
  door = journey.tin.customer.address
  journey.orders.filter(order => is_wrong(order, door)).map(order => Blame {
    mark: journey.tin.mark,
    order,
    wanted: match order {
      :toward(:station(_)) => :station(door.station)
      :toward(:building(_)) => :building(door.building)
      else => :floor(door.floor)
    },
    outcome: ending(journey),
  })
}

// A mark that's named as a lookalike is on a tin that does belong where this one was sent.
spec fn has_fair_lookalike(slip: Confusion, journeys: [Journey]) -> Bool {
  other = slip.lookalike else return true
  any each in journeys {
    each.tin.mark == other and each.tin.customer.address.has(slip.sent)
  }
}

fn all_confusions(journeys: [Journey]) -> List<Confusion> {
  claim result.map(blame) == journeys.flat_map(mistakes)
  claim every slip in result { has_fair_lookalike(slip, journeys) }

  var slips = List<Confusion>()
  for each in journeys { slips.append(confusions(each, journeys)) }

  slips
}

fn confusions(journey: Journey, all: [Journey]) -> List<Confusion> {
  // The player is blamed once for each wrong order, and for nothing else.
  claim result.map(blame) == mistakes(journey)
  claim every slip in result { has_fair_lookalike(slip, all) }

  mark = journey.tin.mark
  journey.orders.filter_map(order => {
    :toward(sent) = order else return none
    wanted = journey.tin.customer.address.detail(sent.part())
    if sent == wanted { return none }
    some(Confusion {
      mark,
      sent,
      wanted,
      lookalike: lookalike(mark, sent, all),
      outcome: outcome(journey),
    })
  })
}

fn lookalike(mark: Mark, sent: Detail, journeys: [Journey]) -> Mark? {
  claim if result is some(other) {
    any each in journeys {
      each.tin.mark == other and each.tin.customer.address.has(sent)
    }
  }

  belonging = journeys.filter(each => each.tin.customer.address.detail(sent.part()) == sent)
  nearest = try belonging.max_by(each => likeness(mark, each.tin.mark))
  if likeness(mark, nearest.tin.mark) > 0 { nearest.tin.mark } else { none }
}

// A character that both marks have counts double if it's in the same position.
fn likeness(a: Mark, b: Mark) -> Int {
  var total = 0
  for index, byte in a.bytes {
    if b.has(byte) {
      total += if b.get(index) == some(byte) { 2 } else { 1 }
    }
  }

  total
}
