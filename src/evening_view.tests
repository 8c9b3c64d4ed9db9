// These tests draw the report for tins with any marks, and read its screen.
import random
import ./address { Address, Part }
import ./city { City }
import ./journey { Order }
import ./reader
import ./roster { Mark, Roster, Tin, is_paintable, max_mark_size }
import ./samples

// A door, and the choices that its mark is made from.
data Lid { door: Address, choices: [u8; max_mark_size] }

fn Lid.symbols(self, alphabet: Str) -> Text {
  @choices.map(choice => alphabet[choice % alphabet.size]).utf8_lossy()
}

// Leaves out a tin whose mark is taken, as the game does.
fn add_tin(edit roster: Roster, mark: Str, door: Address) {
  roster.add(samples.tin(Mark(mark), door.station, door.building, door.floor)) catch _ {}
}

fn report_on(tins: [Tin]) -> Report { Report.new(tins.map(tin => samples.travel(tin, []))) }

fn draw(report: Report, edit session: ui.Session) -> Text {
  session.render((edit provider) => with ui.View = edit provider { show(report) }).text()
}

// The report, in a terminal that's tall enough for all of it.
fn screen_of(report: Report) -> Text {
  var session = ui.Session.new((80, 80))
  draw(report, edit session)
}

test "each confusion is on the screen, with how that tin's day ended" {
  detour: List<Order> = [:toward(:station(:kesarpur)), :back]
  screen = screen_of(Report.new([
    samples.travel(
      samples.tin("KL3", :kesarwadi, :lotus_mills, 3),
      detour + samples.orders_to(:kesarwadi, :lotus_mills, 3),
    ),
    samples.travel(
      samples.tin("KP2", :kesarpur, :pearl_press, 2),
      samples.orders_to(:kesarpur, :pearl_press, 12),
    ),
    samples.travel(
      samples.tin("TS1", :tarapada, :sagar_bank, 1),
      samples.orders_to(:tarapada, :sitar_house, 1)[..2],
    ),
    samples.travel(samples.tin("Z", :tulsiganj, :laxmi_mills, 7), []),
  ]))
  lines = screen.lines().map(line => line.trim_prefix("│").trim_suffix("│").trim())
  expect lines[1..3] == ["Fed 1   Wrong door 1   Late 2", "Still out at the bell: TS1  Z"]
  expect lines.filter(line => line.contains("sent to")) == [
    "KL3 with KP2    sent to Kesarpur, not Kesarwadi (put right)",
    "KP2             sent to floor 12, not floor 2 (wrong door)",
    "TS1             sent to Sitar House, not Sagar Bank (late)",
  ]
}

test "a floor number in the same place on every lid is read, whatever is around it" (
  lids: List<Lid>,
  layout: u8,
) {
  before = layout % max_mark_size
  after = layout / max_mark_size % (max_mark_size - before)
  var roster = Roster.new()
  for lid in lids.first_items(40) {
    around = lid.symbols("1120K-")
    mark = "{around[..before]}{lid.door.floor}{around[before..before + after]}"
    if mark.size <= max_mark_size { add_tin(edit roster, mark, lid.door) }
  }

  tins = roster.tins
  if Set.of(tins.map(tin => tin.customer.address.floor)).size < 2 { return }

  screen = screen_of(report_on(tins))
  expect reader.scores(screen, tins.size)[2] == tins.size
  expect not reader.lines_for(screen, :floor).any(line => line.contains("Can't tell from"))
  for tin in tins {
    expect reader.place_for(screen, :floor, tin.mark) == "floor {tin.customer.address.floor}"
  }
}

// A week's tins, under a code with any symbol for each place, in any order. Some marks have a
// stray symbol too, so that clues of every kind turn up.
fn coded_week(seed: u64) -> List<Tin> {
  var rng = random.new(seed), city = City.new(edit rng), roster = Roster.new()
  var symbols = List.filled_by(128, byte => u8(byte)).filter(is_paintable), parts = copy Part.all
  rng.shuffle(edit symbols)
  rng.shuffle(edit parts)
  for _ in 0..6 {
    for customer in city.next_morning(edit rng) {
      door = customer.address
      indexes = [Int(door.station), 9 + Int(door.building), 18 + door.floor]
      var mark = parts.map(part => symbols[indexes[Int(part)]])
      if rng.below(4) == 0 { mark.insert(rng.below(4), symbols[rng.below(symbols.size)]) }
      add_tin(edit roster, mark.utf8_lossy(), door)
    }
  }

  roster.tins
}

test "every clue is whole on one line, whatever the symbols and the width" (
  seed: u64,
  wider: u8,
  taller: u8,
) {
  report = report_on(coded_week(seed))
  for rows in [24, 22 + taller % 10, 80] {  // With a scroll bar, on the verge of one, and without.
    var session = ui.Session.new((80 + wider % 60, rows)), seen = ""
    for _ in 0..3 {
      seen += draw(report, edit session)
      session.send_keys("\x1b[6~")
    }

    for clue in report.codebooks.flat_map(book => book.clues) {
      expect seen.replace("\u{a0}", " ")
        .contains(" {clue.pattern.title()} = {clue.meaning.title()}")
    }
  }
}

test "a clue that's a bare number isn't passed over for a later one" {
  screen = screen_of(report_on([
    samples.tin("K1", :kesarwadi, :lotus_mills, 1),
    samples.tin("TL1", :tarapada, :lotus_mills, 1),
    samples.tin("KA", :kesarwadi, :sagar_bank, 2),
    samples.tin("KB", :kesarpur, :sagar_bank, 2),
  ]))
  expect reader.lines_for(screen, :floor) == ["1 = floor 1  …K· = floor 2"]
  expect reader.place_for(screen, :floor, "K1") == "floor 1"
}

test "the clues on the screen misdirect no tin, and direct as many as the score says" (
  seed: u64,
  lids: List<(Lid, u8)>,
) {
  var roster = Roster.new()
  for (lid, size) in lids.first_items(40) {
    add_tin(edit roster, lid.symbols("12K0L=.")[..1 + size % max_mark_size], lid.door)
  }

  for tins in [roster.tins, coded_week(seed)] {
    screen = screen_of(report_on(tins))
    for part in Part.all {
      var directed = 0
      for tin in tins {
        place = reader.place_for(screen, part, tin.mark) else continue
        expect place == tin.customer.address.detail(part).title()
        directed += 1
      }

      expect directed == reader.scores(screen, tins.size)[Int(part)]
    }
  }
}
