// The frame around every screen, and which screen gets the keys.
import extra/term_ui as ui
import ./city { City }
import ./evening_view
import ./game { Game, keeps_customers }
import ./look
import ./map_view
import ./morning_view
import ./rush { Rush }
import ./rush_view
import ./week

spec fn has_just_seen_enter() -> Bool {
  last ui.is_pressed(key, mods) returned true
    and (key, mods) is (:enter, :plain) | (:char('j'), :ctrl)
}

pub fn show(edit game: Game) {
  // No tin is given an order without its key, and the clock only runs on its timer.
  claim before Game.type_digit(_, digit) {
    last ui.is_pressed(key, mods) returned true and key == :char(Char(digit)) and mods is :plain
  }

  claim before Game.finish_number(_) { has_just_seen_enter() }
  claim before Game.send_back(_) {
    last ui.is_pressed(key, mods) returned true and key is :char('b' | 'B') and mods is :plain
  }

  claim before Game.tick(_) { last ui.every(_, period) returned true and period == 100ms }

  // Nor does one key or one beat of the timer count twice.
  claim before Game.type_digit(_, digit) { not Game.type_digit(_, digit) called }
  claim Game.finish_number.calls.size <= 1
  claim Game.send_back.calls.size <= 1
  claim Game.tick.calls.size <= 1

  // The screens have no other way to change a rush, and none to lose a tin or its mark.
  claim if old game.phase is :sorting(_) {
    game.phase == old game.phase
      or Game.type_digit called
      or Game.finish_number called
      or Game.send_back called
      or Game.tick called
  }

  claim keeps_customers(old game.roster.tins, game.roster.tins)

  // A mark only changes at the Enter that ends a repaint, which is never after the rush has
  // started.
  claim (old game.roster.tins).is_prefix_of(game.roster.tins) or Game.finish_repaint called
  claim before Game.finish_repaint(_) {
    old game.phase is :marking(_) | :ready and has_just_seen_enter()
  }

  header(game)
  ui.column(height: :fill, () => {
    if game.repaint is some(repaint) {
      morning_view.show_repaint(game, repaint)
    } else {
      show_phase(game)
    }
  })

  handle_keys(edit game)
  if game.repainted is some(done) {
    ui.label("{done.old_mark} is now {done.new_mark}.", style: look.strong)
  }

  if game.refusal is some(refusal) {
    ui.label(refusal.message, style: look.bad)
  } else {
    ui.key_help()
  }
}

fn show_phase(game: Game) {
  match game.phase {
    :marking(newcomers) => morning_view.show(game, newcomers)
    :ready => rush_view.show_ready(game.city, game.roster.tins.size, game.ticks_allowed())
    :sorting(rush) => {
      rush_view.show_clock(rush.ticks_left, game.ticks_allowed())
      show_rush(rush, game.city, game.typed)
    }
    :evening(report) => evening_view.show(report)
    :payday => evening_view.show_payday(game.tallies)
  }
}

fn show_rush(rush: Rush, city: City, typed: Str) {
  rush_view.show_desk(rush.held(), city, typed)
  map_view.show(rush.lids(), city.board(:station))
}

fn handle_keys(edit game: Game) {
  if game.repaint is not none { return morning_view.handle_repaint_keys(edit game) }

  match game.phase {
    :marking(_) => morning_view.handle_keys(edit game)
    :ready => if ui.is_pressed(:char(' '), help: "start the rush") {
      game.start_rush()
    } else if ui.is_pressed(:tab) {
      game.start_repaint()
    }
    :sorting(_) => rush_view.handle_keys(edit game)
    :evening(_) => if ui.is_pressed(:char(' '), help: "end the day") { game.end_day() }
    :payday => if ui.is_pressed(:char(' '), help: "work another week") { game.start_week() }
  }
}

fn header(game: Game) {
  ui.row(padding: (1, 0), style: look.paint, () => {
    ui.label("MARKS ON THE LUNCH TIN")
    ui.label(week.date(game.day), align: :right, width: :fill)
  })
}
