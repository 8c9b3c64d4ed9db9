// The evening's account of a rush: who was fed, which marks the player confused, and what their
// code captures.
import ./address { Address, Detail, Part }
import ./codebook { Codebook }
import ./journey { Journey, Order }
import ./roster { Mark }

pub type Outcome = fed | wrong_door | late

// A tin that was sent somewhere other than its address says.
pub data Confusion {
  mark: Mark,
  sent: Detail,
  wanted: Detail,
  // The most similar mark that does belong where this one was sent.
  lookalike: Mark?,
  outcome: Outcome,
}

pub data Report {
  fed: Size,
  wrong_door: Size,
  late: List<Mark>,
  confusions: List<Confusion>,
  codebooks: List<Codebook>,
}

pub fn Report.new(journeys: [Journey]) -> Report {
  claim result.fed == journeys.count(each => each.place == :delivered(each.tin.customer.address))
  claim result.fed + result.wrong_door + result.late.size == journeys.size

  tins = journeys.map(each => each.tin)
  Report {
    fed: journeys.count(each => outcome(each) is :fed),
    wrong_door: journeys.count(each => outcome(each) is :wrong_door),
    late: journeys.filter(each => outcome(each) is :late).map(each => each.tin.mark),
    confusions: journeys.flat_map(each => confusions(each, journeys)),
    codebooks: Part.all.map(part => Codebook.new(tins, part)),
  }
}

fn outcome(journey: Journey) -> Outcome {
  :delivered(door) = journey.place else return :late
  if door == journey.tin.customer.address { :fed } else { :wrong_door }
}

spec fn is_wrong(order: Order, door: Address) -> Bool {
  match order {
    :toward(:station(station)) => station != door.station
    :toward(:building(building)) => building != door.building
    :toward(:floor(floor)) => floor != door.floor
    :back => false
  }
}

fn confusions(journey: Journey, all: [Journey]) -> List<Confusion> {
  // The player is blamed once for each wrong order, and for nothing else.
  claim result.size == journey.orders.count(order => is_wrong(order, journey.tin.customer.address))

  mark = journey.tin.mark
  journey.orders.filter_map(order => {
    :toward(sent) = order else return none
    wanted = journey.tin.customer.address.detail(sent.part())
    if sent == wanted { return none }
    some(Confusion {
      mark,
      sent,
      wanted,
      lookalike: lookalike(mark, sent, all),
      outcome: outcome(journey),
    })
  })
}

fn lookalike(mark: Mark, sent: Detail, journeys: [Journey]) -> Mark? {
  belonging = journeys.filter(each => each.tin.customer.address.detail(sent.part()) == sent)
  nearest = try belonging.max_by(each => likeness(mark, each.tin.mark))
  if likeness(mark, nearest.tin.mark) > 0 { nearest.tin.mark } else { none }
}

// A character that both marks have counts double if it's in the same position.
fn likeness(a: Mark, b: Mark) -> Int {
  var total = 0
  for index, byte in a.bytes {
    if b.has(byte) {
      total += if b.get(index) == some(byte) { 2 } else { 1 }
    }
  }

  total
}
