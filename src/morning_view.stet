// The morning's screen: a new customer's address, and the lid to mark.
import extra/term_ui as ui
import extra/tui { Run }
import ./address { Part }
import ./game { Game, Newcomers }
import ./keys
import ./look
import ./roster { Customer, max_mark_size }

pub fn show(game: Game, newcomers: Newcomers) {
  ui.row(height: :fixed(9), () => {
    address_card(newcomers[0], newcomers.size - 1)
    ui.panel("The lid", width: :fill, padding: (1, 0), () => ui.row(gap: 2, () => {
      look.tin(game.typed + "·".repeat(max_mark_size - game.typed.size))
      ui.text(
        "\nType up to {max_mark_size} characters. They stay on this lid for good.",
        width: :fill,
      )
    }))
  })

  ui.panel("Your round", height: :fill, padding: (1, 0), () => ui.scroll("round", () => {
    places(game, :station)
    places(game, :building)
    look.entry("Floors", [Run { text: "1 to {game.city.top_floor}" }])
    if not game.roster.tins.is_empty() {
      ui.label("")
      marks = game.roster.tins.map(tin => tin.mark).sorted()
      look.entry("Your marks", [Run { text: marks.join("  "), style: look.strong }])
    }
  }))
}

pub fn handle_keys(edit game: Game) {
  ui.on_event(event => {
    :key(:char(char), :plain) = event else return false
    game.paint(char)
    true
  })

  if keys.is_backspace_pressed(help: "rub out") { game.erase() }
  if keys.is_enter_pressed(help: "take the tin") { game.finish_mark() }
}

fn address_card(customer: Customer, others: Int) {
  title = if others == 0 {
    "Today's last new customer"
  } else {
    "New customer, and {others} to come"
  }

  ui.panel(title, width: :fixed(36), padding: (1, 0), () => {
    ui.label("Lunch for {customer.name}", style: look.strong)
    ui.label("")
    for part in Part.all {
      look.entry(part.title, [
        Run { text: customer.address.detail(part).title(), style: look.part_style(part) },
      ])
    }

    ui.label("")
    ui.label("You won't see this again.", style: look.faint)
  })
}

// These are in alphabetical order, which puts names that are alike side by side.
fn places(game: Game, part: Part) {
  var runs = List<Run>()
  for place in game.city.board(part).sorted_by(detail => detail.title()) {
    if not runs.is_empty() { runs.push(Run { text: ", " }) }
    if game.day > 1 and game.city.opened.has(place) {
      runs.push(Run { text: look.unbroken("{place.title()} (new)"), style: look.part_style(part) })
    } else {
      runs.push(Run { text: look.unbroken(place.title()) })
    }
  }

  look.entry("{part.title}s", runs)
}
