// The frame around every screen, and which screen gets the keys.
import extra/term_ui as ui
import ./city { City }
import ./evening_view
import ./game { Game }
import ./look
import ./map_view
import ./morning_view
import ./rush { Rush }
import ./rush_view
import ./week

pub fn show(edit game: Game) {
  header(game)
  ui.column(height: :fill, () => {
    if game.repaint is some(repaint) {
      morning_view.show_repaint(game, repaint)
    } else {
      show_phase(game)
    }
  })

  handle_keys(edit game)
  if game.repainted is some(done) {
    ui.label("{done.old_mark} is now {done.new_mark}.", style: look.strong)
  }

  if game.refusal is some(refusal) {
    ui.label(refusal.message, style: look.bad)
  } else {
    ui.key_help()
  }
}

fn show_phase(game: Game) {
  match game.phase {
    :marking(newcomers) => morning_view.show(game, newcomers)
    :ready => rush_view.show_ready(game.city, game.roster.tins.size, game.ticks_allowed())
    :sorting(rush) => {
      rush_view.show_clock(rush.ticks_left, game.ticks_allowed())
      show_rush(rush, game.city, game.typed)
    }
    :evening(report) => evening_view.show(report)
    :payday => evening_view.show_payday(game.tallies)
  }
}

fn show_rush(rush: Rush, city: City, typed: Str) {
  rush_view.show_desk(rush.held(), city, typed)
  map_view.show(rush.lids(), city.board(:station))
}

fn handle_keys(edit game: Game) {
  if game.repaint is not none { return morning_view.handle_repaint_keys(edit game) }

  match game.phase {
    :marking(_) => morning_view.handle_keys(edit game)
    :ready => if ui.is_pressed(:char(' '), help: "start the rush") {
      game.start_rush()
    } else if ui.is_pressed(:tab) {
      game.start_repaint()
    }
    :sorting(_) => rush_view.handle_keys(edit game)
    :evening(_) => if ui.is_pressed(:char(' '), help: "end the day") { game.end_day() }
    :payday => if ui.is_pressed(:char(' '), help: "work another week") { game.start_week() }
  }
}

fn header(game: Game) {
  ui.row(padding: (1, 0), style: look.paint, () => {
    ui.label("MARKS ON THE LUNCH TIN")
    ui.label(week.date(game.day), align: :right, width: :fill)
  })
}
