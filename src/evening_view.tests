// These tests draw the report for tins with any marks, and read its screen.
import ./address { Address }
import ./reader
import ./roster { Mark, Roster, Tin, max_mark_size }
import ./samples

// A door, and the choices that its mark is made from.
data Lid { door: Address, choices: [u8; max_mark_size] }

fn Lid.symbols(self, alphabet: Str) -> Text {
  @choices.map(choice => alphabet[choice % alphabet.size]).utf8_lossy()
}

// Leaves out a tin whose mark is taken, as the game does.
fn add_tin(edit roster: Roster, mark: Str, door: Address) {
  roster.add(samples.tin(Mark(mark), door.station, door.building, door.floor)) catch _ {}
}

fn report_on(tins: [Tin]) -> Report { Report.new(tins.map(tin => samples.travel(tin, []))) }

// The report, in a terminal that's tall enough for all of it.
fn screen_of(report: Report, columns: Int = 80) -> Text {
  var session = ui.Session.new((columns, 80))
  session.render((edit provider) => with ui.View = edit provider { show(report) }).text()
}

test "a floor number in the same place on every lid is read, whatever is around it" (
  lids: List<Lid>,
  layout: u8,
) {
  before = layout % max_mark_size
  after = layout / max_mark_size % (max_mark_size - before)
  var roster = Roster.new()
  for lid in lids.first_items(40) {
    around = lid.symbols("1120K-")
    mark = "{around[..before]}{lid.door.floor}{around[before..before + after]}"
    if mark.size <= max_mark_size { add_tin(edit roster, mark, lid.door) }
  }

  tins = roster.tins
  if Set.of(tins.map(tin => tin.customer.address.floor)).size < 2 { return }

  screen = screen_of(report_on(tins))
  expect reader.scores(screen, tins.size)[2] == tins.size
  expect not reader.lines_for(screen, :floor).any(line => line.contains("Can't tell from"))
  for tin in tins {
    expect reader.place_for(screen, :floor, tin.mark) == "floor {tin.customer.address.floor}"
  }
}
