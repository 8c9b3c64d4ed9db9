// The morning's screens: a new customer's address and the lid to mark, or a mark to repaint.
import extra/term_ui as ui
import extra/tui { Run }
import ./address { Part }
import ./game { Game, Newcomers, Repaint }
import ./keys
import ./look
import ./roster { Customer, max_mark_size }

pub fn show(game: Game, newcomers: Newcomers) {
  ui.row(height: :fixed(9), () => {
    address_card(newcomers[0], newcomers.size - 1)
    lid("The lid", game.typed, "Tab repaints an earlier mark.")
  })

  ui.panel("Your round", height: :fill, padding: (1, 0), () => ui.scroll("round", () => {
    places(game, :station)
    places(game, :building)
    look.entry("Floors", [Run { text: "1 to {game.city.top_floor}" }])
    if not game.roster.tins.is_empty() {
      ui.label("")
      marks(game)
    }
  }))
}

pub fn show_repaint(game: Game, repaint: Repaint) {
  (title, question) = if repaint.old_mark is some(mark) {
    ("The new mark", "What's the new mark for {mark}?")
  } else {
    ("The old mark", "What's the old mark?")
  }

  ui.row(height: :fixed(9), () => {
    ui.panel("Repaint a mark", width: :fixed(36), gap: 1, padding: (1, 0), () => {
      ui.label(question, style: look.strong)
      ui.text("Every lid that has the old mark gets the new one.")
    })

    lid(title, game.typed, "Tab gives up this repaint.")
  })

  ui.panel("Your round", height: :fill, padding: (1, 0), () => ui.scroll("marks", () => {
    if game.roster.tins.is_empty() { ui.label("No tin has a mark yet.") } else { marks(game) }
  }))
}

pub fn handle_keys(edit game: Game) {
  handle_typing(edit game)
  if keys.is_enter_pressed(help: "take the tin") {
    game.finish_mark()
  } else if ui.is_pressed(:tab) {
    game.start_repaint()
  }
}

pub fn handle_repaint_keys(edit game: Game) {
  handle_typing(edit game)
  if keys.is_enter_pressed(help: "done") {
    if game.repaint?.old_mark is none { game.finish_old_mark() } else { game.finish_repaint() }
  } else if ui.is_pressed(:tab) {
    game.give_up_repaint()
  }
}

fn handle_typing(edit game: Game) {
  ui.on_event(event => {
    :key(:char(char), :plain) = event else return false
    game.paint(char)
    true
  })

  if keys.is_backspace_pressed(help: "rub out") { game.erase() }
}

fn lid(title: Str, typed: Str, hint: Str) {
  ui.panel(title, width: :fill, padding: (1, 0), () => ui.row(gap: 2, () => {
    look.tin(typed + "·".repeat(max_mark_size - typed.size))
    ui.text("\nType up to {max_mark_size} characters.\n\n{hint}", width: :fill)
  }))
}

// These are in alphabetical order, so a mark's place in the list doesn't say whose it is.
fn marks(game: Game) {
  sorted = game.roster.tins.map(tin => tin.mark).sorted()
  look.entry("Your marks", [Run { text: sorted.join("  "), style: look.strong }])
}

fn address_card(customer: Customer, others: Int) {
  title = if others == 0 {
    "Today's last new customer"
  } else {
    "New customer, and {others} to come"
  }

  ui.panel(title, width: :fixed(36), padding: (1, 0), () => {
    ui.label("Lunch for {customer.name}", style: look.strong)
    ui.label("")
    for part in Part.all {
      look.entry(part.title, [
        Run { text: customer.address.detail(part).title(), style: look.part_style(part) },
      ])
    }

    ui.label("")
    ui.label("You won't see this again.", style: look.faint)
  })
}

// These are in alphabetical order, which puts names that are alike side by side.
fn places(game: Game, part: Part) {
  var runs = List<Run>()
  for place in game.city.board(part).sorted_by(detail => detail.title()) {
    if not runs.is_empty() { runs.push(Run { text: ", " }) }
    if game.day > 1 and game.city.opened.has(place) {
      runs.push(Run { text: look.unbroken("{place.title()} (new)"), style: look.part_style(part) })
    } else {
      runs.push(Run { text: look.unbroken(place.title()) })
    }
  }

  look.entry("{part.title}s", runs)
}
