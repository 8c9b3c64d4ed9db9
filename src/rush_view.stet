// The screens of the rush. They're drawn from lids, which have no addresses to give away.
import extra/term_ui as ui
import extra/tui { Run }
import ./address { Detail, Part }
import ./city { City }
import ./game { Game }
import ./journey { Stop, ticks_per_second }
import ./keys
import ./look
import ./rush { Lid }

const board_rows = 6
const hurry_ticks = 20 * ticks_per_second

// Shows the boards before the clock starts.
pub fn show_ready(city: City, tins: Size, ticks: Size) {
  ui.column(padding: (1, 1), () => {
    ui.label(
      "{tins} tins are at the terminus. You have {minutes(ticks)} until the lunch bell.",
      style: look.strong,
    )
    ui.text(
      "Read each lid, and type the number of its train, later its cart, and last its floor. Trains and carts get new numbers every day."
    )
    ui.label("Until the rush starts, Tab repaints a mark.")
  })

  ui.row(
    () => for part in [Part.station, Part.building] {
      ui.panel(
        "Today's {part.choice}s",
        width: :fill,
        padding: (1, 1),
        () => board(city.board(part)),
      )
    }
  )
}

pub fn show_clock(ticks_left: Size, ticks_allowed: Size) {
  style = if ticks_left <= hurry_ticks { look.bad } else { look.strong }
  ui.row(gap: 2, padding: (1, 0), () => {
    ui.label("Lunch bell in {minutes(ticks_left)}", style: style)
    ui.progress_bar(ticks_left, ticks_allowed, style: style)
  })
}

// Shows the tin in hand, and where it can be sent.
pub fn show_desk(held: Lid?, city: City, typed: Str) {
  ui.row(height: :fixed(9), () => {
    if held is some(Lid { mark, place: :at(stop) }) {
      style = look.part_style(stop.part())
      ui.panel(
        stop_title(stop),
        width: :fixed(35),
        padding: (8, 0),
        border_style: style,
        () => look.tin(mark),
      )
      ui.panel(
        "Which {stop.part().choice}?",
        width: :fill,
        padding: (1, 0),
        border_style: style,
        () => {
          board(city.board(stop.part()))
          ui.spacer()
          hint(stop, typed)
        },
      )
    } else {
      ui.panel("", width: :fill, padding: (0, 3), () => {
        ui.label("Catch your breath. The tins are on their way.", align: :center)
      })
    }
  })
}

pub fn handle_keys(edit game: Game) {
  for digit in "0123456789".bytes {
    if ui.is_pressed(:char(Char(digit))) { game.type_digit(digit) }
  }

  if keys.is_enter_pressed() { game.finish_number() }
  if keys.is_backspace_pressed() { game.erase() }
  if ui.is_pressed(:char('b'), help: "send back") or ui.is_pressed(:char('B')) { game.send_back() }
  if ui.every("tick", 1s / ticks_per_second) { game.tick() }
}

fn stop_title(stop: Stop) -> Text {
  match stop {
    :terminus => "The terminus"
    :station(station) => "{station.title} station"
    :lobby(station, building) => "{building.title}, {station.title}"
  }
}

fn board(details: [Detail]) {
  ui.row(
    gap: 2,
    () => for first in 0..details.size by board_rows {
      ui.column(
        () => for offset, detail in details[first..].first_items(board_rows) {
          number = Run {
            text: "{first + offset + 1}".pad_start(2),
            style: look.part_style(detail.part()),
          }

          ui.styled_text([number, Run { text: " {detail.title()}" }], wraps: false)
        }
      )
    },
  )
}

fn hint(stop: Stop, typed: Str) {
  if not typed.is_empty() {
    return ui.label("{typed}_  Another digit, or Enter for just {typed}", style: look.paint)
  }

  match stop {
    :terminus => {}
    :station(_) => ui.label(" b back to the terminus", style: look.faint)
    :lobby(_, _) => ui.label(" b back to the station", style: look.faint)
  }
}

fn minutes(ticks: Size) -> Text {
  seconds = ticks.ceil_div(ticks_per_second)
  "{seconds / 60}:{(seconds % 60).zero_pad(2)}"
}
