// The whole interface: the game, or a pause, which is also how it starts. The game's clock and keys
// only work while the game is on the screen.
import extra/term_ui as ui
import ./game { Game, new_game }
import ./keys
import ./look
import ./pause_view { Keeping }
import ./save_file { Trouble }
import ./view

const min_columns = 80
const min_rows = 24

type Mode =
  | playing
  | paused
  | asking  // whether to give up the game, which is still paused

pub type App {
  pub readonly game: Game,
  keeping: Keeping = :practice,
  // The seed that was asked for, if any, which a new game has too.
  seed: u64? = none,
  mode: Mode = :paused,
}

pub fn App.practice(seed: u64) -> App { App { game: Game.new(seed), seed } }

pub fn App.saved(game: Game, seed: u64?) -> App { App { game, keeping: :saved, seed } }

pub fn App.set_trouble(edit self, file: Str, trouble: Trouble?) {
  @keeping = if trouble is some(reason) { :not_saved(file, reason) } else { :saved }
}

pub fn App.show(edit self) {
  // The game is only shown in play, ended from a pause and given up in answer to the question.
  claim if old @mode is not :playing { view.show never called }
  claim if old @mode is not :paused { ui.quit never called }
  claim if old @mode is not :asking { new_game never called }
  claim never uses ui.quit except [App.show_pause]
  claim never uses new_game except [App.show_question]

  // The question is only asked at an n in a pause.
  claim if @mode is :asking and old @mode is not :asking {
    old @mode is :paused
      and any ui.is_pressed(key, mods) returned true { key is :char('n' | 'N') and mods is :plain }
  }

  // Unless it's given up, the game is as it was, or as one call of view.show left it. So all that's
  // claimed there holds here too.
  claim identical(@game, old @game) or view.show called or new_game called
  claim view.show.calls.size <= 1
  claim before view.show(game) { identical(game, old @game) }
  claim every view.show(game) returned _ { identical(@game, game) }
  claim every new_game(_) returned fresh { identical(@game, fresh) }

  ui.with_size((columns, rows) => {
    has_room = columns >= min_columns and rows >= min_rows
    if @keeping is :not_saved(_, _) { warn_not_saved(has_room) }
    if not has_room { return ask_for_room() }

    match @mode {
      :playing => @show_game()
      :paused => @show_pause(columns)
      :asking => @show_question()
    }
  })
}

fn App.show_game(edit self) {
  view.show(edit @game)
  if ui.is_pressed(:escape, help: "pause, help or quit") { @mode = :paused }
}

fn App.show_pause(edit self, columns: Int) {
  // It takes a q to quit.
  claim before ui.quit() {
    last ui.is_pressed(key, mods) returned true and key is :char('q' | 'Q') and mods is :plain
  }

  pause_view.show(@game, @keeping, columns)
  if ui.is_pressed(:char(' '), help: "play") or ui.is_pressed(:escape) { @mode = :playing }
  if ui.is_pressed(:char('n'), help: "new game") or ui.is_pressed(:char('N')) { @mode = :asking }
  if ui.is_pressed(:char('q'), help: "quit") or ui.is_pressed(:char('Q')) { ui.quit() }
  ui.key_help()
}

fn App.show_question(edit self) {
  // It takes a small y to give up a game.
  claim before new_game(_) {
    last ui.is_pressed(key, mods) returned true and key is :char('y') and mods is :plain
  }

  pause_view.show_question(@game)
  if ui.is_pressed(:char('y')) {
    @game = new_game(@seed)
    @mode = :paused
  }

  if keys.is_any_pressed() { @mode = :paused }
}

fn ask_for_room() {
  ui.text("Paused. Make the terminal at least {min_columns} by {min_rows}, or quit with Ctrl-C.")
}

// The warning goes over the screen's corner, or on the first line if the terminal is too small.
fn warn_not_saved(has_room: Bool) {
  if has_room { ui.overlay(:bottom_right, warning) } else { warning() }
}

fn warning() { ui.label("Not saved", style: look.alarm) }
