import ./address { Address }
import ./roster { Mark }
import ./samples { tin }

fn rush_of(count: Size, ticks: Size = 10_000, seed: u64 = 1) -> Rush {
  var roster = Roster.new(), rng = random.new(seed)
  for number in 0..count {
    roster.add(tin(Mark("{number}"), :kesarwadi, :lotus_mills, 3))
  }

  Rush.new(roster, ticks, edit rng)
}

fn wait(edit rush: Rush, ticks: Int) {
  for _ in 0..ticks { rush.tick() }
}

test "each tin reaches the door that it's sent to, at any pace" (
  doors: [Address; 6],
  pace: u8,
  seed: u64,
) {
  var rush = rush_of(6, seed: seed)
  while not rush.is_over() {
    if rush.in_hand is some(index) and rush.stop() is some(stop) {
      rush.send(:toward(doors[index].detail(stop.part())))
    }

    wait(edit rush, 1 + pace % 40)
  }

  for index, door in doors { expect rush.journeys[index].place == :delivered(door) }
}

test "the player clears one station before going to another" (seed: u64) {
  var rush = rush_of(6, seed: seed), stops = List<Stop?>()
  for turn in 0..6 {
    rush.send(:toward(:station(if turn % 2 == 0 { :kesarpur } else { :tarapada })))
  }

  expect rush.in_hand is none
  wait(edit rush, 30)
  for _ in 0..6 {
    stops.push(rush.stop())
    rush.send(:toward(:building(:sagar_bank)))
  }

  stops.dedup()
  expect stops.size == 2
}

test "any tin may come up first" {
  firsts = List.filled_by(40, seed => rush_of(4, seed: u64(seed)).in_hand)
  expect firsts.has(some(each(0..4)))
}

test "the bell ends the rush with the tins where they are" {
  var rush = rush_of(1, ticks: 5)
  rush.send(:toward(:station(:kesarpur)))
  wait(edit rush, 4)
  expect not rush.is_over()
  rush.tick()
  expect rush.is_over() and rush.journeys[0].place == :on(:train(:kesarpur), 25)
}
