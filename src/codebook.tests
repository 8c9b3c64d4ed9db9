import random
import ./address { Address }
import ./city { City }
import ./samples { tin }

fn Codebook.summary(self) -> Text {
  @clues.map(clue => "{clue.pattern.title()}={clue.meaning.title()}").join(", ")
}

// The tins of a player who marks each one by `code`, which also gets its serial number.
fn marked(days: Int, seed: u64, code: fn(Address, Int) -> Text) -> List<Tin> {
  var rng = random.new(seed), city = City.new(edit rng), tins = List<Tin>()
  for _ in 0..days {
    for customer in city.next_morning(edit rng) {
      tins.push(Tin { customer, mark: Mark(code(customer.address, tins.size)) })
    }
  }

  tins
}

fn letter(number: Int) -> Char { Char(u8(65 + number)) }

test "a code with a symbol for every place captures everything, in any order" (
  seed: u64,
  days: u8,
  layout: u8,
) {
  tins = marked(1 + days % 8, seed, (door, _) => {
    (station, building) = (letter(Int(door.station)), letter(Int(door.building)))
    match layout % 3 {
      0 => "{station}{building}{door.floor}"
      1 => "{door.floor}{building}{station}"
      else => "{building}{letter(door.floor)}{station}"
    }
  })

  for part in Part.all { expect Codebook.new(tins, part).captured() == tins.size }
}

test "a part that a code leaves out gets little credit by luck" {
  var totals = [0; 3]
  for seed in 0..20 {
    tins = marked(6, u64(seed), (door, serial) => "{Int(door.station)}{letter(serial)}")
    for part in Part.all { totals[Int(part)] += Codebook.new(tins, part).captured() }
  }

  expect totals[0] == 480 and totals[1] < 48 and totals[2] < 48
}

test "random marks get little credit by luck" {
  var rng = random.new(7), total = 0
  for seed in 0..20 {
    tins =
      marked(6, u64(seed), (_, _) => List.filled_by(4, _ => "{letter(rng.below(26))}").join(""))
    total += Part.all.sum(part => Codebook.new(tins, part).captured())
  }

  expect total < 20 * 24 * 3 / 10
}

test "every clue is true of at least three quarters of its place's marks" (
  seed: u64,
  days: u8,
  sloppiness: u8,
) {
  // Each character follows a code, except when the player slips.
  var rng = random.new(seed)
  tins = marked(1 + days % 6, seed, (door, _) => {
    [Int(door.station), Int(door.building), door.floor]
      .map(
        number => "{letter(if rng.below(10) < sloppiness % 8 { rng.below(19) } else { number })}"
      )
      .join("")
  })

  for part in Part.all {
    for clue in Codebook.new(tins, part).clues {
      here = tins.filter(each => each.customer.address.detail(part) == clue.meaning)
      marks = Set.of(here.map(each => each.mark))
      expect marks.size > 0
      expect 4 * marks.count(mark => clue.pattern.matches(mark)) >= 3 * marks.size
    }
  }
}

test "a pattern that's on three marks of four is a clue, and on two of three isn't" {
  tins = [
    tin("XY", :kesarwadi, :lotus_mills, 1),
    tin("KA", :kesarwadi, :lotus_mills, 2),
    tin("KB", :kesarwadi, :lotus_mills, 3),
    tin("KC", :kesarwadi, :lotus_mills, 4),
  ]
  expect Codebook.new(tins, :station).summary() == "K…=Kesarwadi"
  expect Codebook.new(tins[..3], :station).clues.is_empty()
}

test "an initial that two stations share captures neither" {
  book = Codebook.new(
    [
      tin("KL1", :kesarwadi, :lotus_mills, 1),
      tin("KS2", :kesarwadi, :sagar_bank, 2),
      tin("KL3", :kesarpur, :lotus_mills, 3),
      tin("KS4", :kesarpur, :sagar_bank, 4),
      tin("TL1", :tarapada, :lotus_mills, 1),
      tin("TS2", :tarapada, :sagar_bank, 2),
    ],
    :station,
  )
  expect book.summary() == "T…=Tarapada" and book.captured() == 2
  expect book.unread().join(" ") == "KL1 KS2 KL3 KS4"
}

test "a code that has been patched with an exception is still understood" {
  tins = [
    tin("KL1", :kesarwadi, :lotus_mills, 1),
    tin("KL12", :kesarwadi, :lotus_mills, 12),
    tin("KS2", :kesarwadi, :sagar_bank, 2),
    tin("KPL2", :kesarpur, :lotus_mills, 2),
    tin("KPS1", :kesarpur, :sagar_bank, 1),
  ]
  expect Codebook.new(tins, :station).summary() == "KP…=Kesarpur, K…=Kesarwadi"
  expect Codebook.new(tins, :building).summary() == "…L…=Lotus Mills, …S…=Sagar Bank"
  expect Codebook.new(tins, :floor).summary() == "1=floor 1, 12=floor 12, 2=floor 2"
}

test "one mark is no evidence of a code, however many tins carry it" {
  tins = List.filled(each(0..3), tin("KL1", :kesarwadi, :lotus_mills, 1))
  expect Codebook.new(tins, each(Part.all)).captured() == 0
}

test "stations aren't told apart because one's customers happen to be on high floors" {
  tins = [
    tin("TS1", :tarapada, :sagar_bank, 1),
    tin("TP2", :tarapada, :pearl_press, 2),
    tin("TP12", :tara_bandar, :pearl_press, 12),
    tin("TS10", :tara_bandar, :sagar_bank, 10),
    tin("KS1", :kamalganj, :sagar_bank, 1),
    tin("KP18", :kamalganj, :pearl_press, 18),
  ]
  expect Codebook.new(tins, :station).summary() == "K…=Kamalganj"
}

test "a hundred days of marks can be read" {
  tins = marked(
    100,
    1,
    (door, _) => "{letter(Int(door.station))}{letter(Int(door.building))}{door.floor}",
  )
  expect Codebook.new(tins, each(Part.all)).captured() == 400
}
