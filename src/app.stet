// The whole interface: the game, or the instructions, which are shown at the start and in a pause.
// The game's clock and keys only work while the game is on the screen.
import unicode
import extra/term_ui as ui
import extra/tui { Run }
import ./game { Game, keeps_customers, new_game }
import ./keys
import ./look
import ./roster { max_mark_size }
import ./save_file { Trouble }
import ./view
import ./week

const min_columns = 80
const min_rows = 24

// The columns that the pause needs for the rest of the line that names the save.
const beside_name = 43

type Keeping = practice | saved | not_saved(file: Text, trouble: Trouble)

pub type App {
  pub readonly game: Game,
  keeping: Keeping = :practice,
  // The seed that was asked for, if any, which a new game has too.
  seed: u64? = none,
  is_paused: Bool = true,
  // Whether the pause is asking about giving up the game.
  is_asking: Bool = false,
}

pub fn App.practice(seed: u64) -> App { App { game: Game.new(seed), seed } }

pub fn App.saved(game: Game, seed: u64?) -> App { App { game, keeping: :saved, seed } }

pub fn App.set_trouble(edit self, file: Str, trouble: Trouble?) {
  @keeping = if trouble is some(reason) { :not_saved(file, reason) } else { :saved }
}

pub fn App.show(edit self) {
  // A pause hides the game, and leaves it as it was unless it's given up.
  claim if old @is_paused {
    (identical(@game, old @game) or new_game called) and view.show never called
  }

  // A game is only given up at a y, in answer to the question that an n asks in a pause.
  claim if not (old @is_paused and old @is_asking) { new_game never called }
  claim before new_game(_) {
    last ui.is_pressed(key, mods) returned true and key is :char('y') and mods is :plain
  }

  claim if @is_asking and not old @is_asking {
    old @is_paused
      and any ui.is_pressed(key, mods) returned true { key is :char('n' | 'N') and mods is :plain }
  }

  // The screens only end the game at a q in a pause.
  claim if not old @is_paused { ui.quit never called }
  claim before ui.quit() {
    last ui.is_pressed(key, mods) returned true and key is :char('q' | 'Q') and mods is :plain
  }

  // No tin is given an order without its key, and the clock only runs on its timer.
  claim before Game.type_digit(_, digit) {
    last ui.is_pressed(key, mods) returned true and key == :char(Char(digit)) and mods is :plain
  }

  claim before Game.finish_number(_) {
    last ui.is_pressed(key, mods) returned true
      and (key, mods) is (:enter, :plain) | (:char('j'), :ctrl)
  }

  claim before Game.send_back(_) {
    last ui.is_pressed(key, mods) returned true and key is :char('b' | 'B') and mods is :plain
  }

  claim before Game.tick(_) { last ui.every(_, period) returned true and period == 100ms }

  // Nor does one key or one beat of the timer count twice.
  claim before Game.type_digit(_, digit) { not Game.type_digit(_, digit) called }
  claim Game.finish_number.calls.size <= 1
  claim Game.send_back.calls.size <= 1
  claim Game.tick.calls.size <= 1

  // The screens have no other way to change a rush, and none to lose a tin or its mark.
  claim if old @game.phase is :sorting(_) {
    @game.phase == old @game.phase
      or Game.type_digit called
      or Game.finish_number called
      or Game.send_back called
      or Game.tick called
      or new_game called
  }

  claim keeps_customers(old @game.roster.tins, @game.roster.tins) or new_game called

  // A mark only changes at the Enter that ends a repaint, which is never after the rush has
  // started.
  claim (old @game.roster.tins).is_prefix_of(@game.roster.tins)
    or Game.finish_repaint called
    or new_game called
  claim before Game.finish_repaint(_) {
    old @game.phase is :marking(_) | :ready
      and last ui.is_pressed(key, mods) returned true
      and (key, mods) is (:enter, :plain) | (:char('j'), :ctrl)
  }

  ui.with_size((columns, rows) => {
    if columns < min_columns or rows < min_rows {
      if @keeping is :not_saved(_, _) { warning() }
      ui.text(
        "Paused. Make the terminal at least {min_columns} by {min_rows}, or quit with Ctrl-C."
      )
    } else if @is_paused and @is_asking {
      question(@game)
      if ui.is_pressed(:char('y')) {
        @game = new_game(@seed)
        @is_asking = false
      }

      if keys.is_any_pressed() { @is_asking = false }
    } else if @is_paused {
      instructions(@game, @keeping, columns)
      if ui.is_pressed(:char(' '), help: "play") or ui.is_pressed(:escape) { @is_paused = false }
      if ui.is_pressed(:char('n'), help: "new game") or ui.is_pressed(:char('N')) {
        @is_asking = true
      }

      if ui.is_pressed(:char('q'), help: "quit") or ui.is_pressed(:char('Q')) { ui.quit() }
      ui.key_help()
    } else {
      view.show(edit @game)
      if ui.is_pressed(:escape, help: "pause, help or quit") { @is_paused = true }
    }

    if @keeping is :not_saved(_, _) and columns >= min_columns and rows >= min_rows {
      ui.overlay(:bottom_right, warning)
    }
  })
}

fn warning() { ui.label("Not saved", style: look.alarm) }

fn standing(game: Game) -> Text {
  "{week.date(game.day)}, with {game.roster.tins.size.with_noun("tin", "tins")} marked."
}

fn question(game: Game) {
  ui.panel("", height: :fill, gap: 1, padding: (3, 1), () => {
    ui.label("Give up this game, and start a new one?", style: look.strong)
    ui.label(standing(game))
    ui.label("Press y to give it up for good, or any other key to keep it.")
  })
}

fn instructions(game: Game, keeping: Keeping, columns: Int) {
  ui.panel("", height: :fill, gap: 1, padding: (3, 0), () => {
    ui.row(height: :fit, gap: 4, () => {
      look.tin("KL3")
      ui.column(width: :fill, gap: 1, () => {
        ui.label("MARKS ON THE LUNCH TIN", style: look.heading)

        // There isn't room for both this and the reason that saving fails.
        if keeping is not :not_saved(_, _) {
          ui.text(
            "You carry home-cooked lunches across the city. There's no room on a lid for an address, so you'll have to invent a code."
          )
        }

        ui.column(() => {
          ui.label(standing(game), style: look.strong)
          match keeping {
            :practice => ui.label("This is a practice game. Nothing is saved.")
            :saved => ui.label("The game saves itself, so stop when you like.")
            :not_saved(file, trouble) => explain(shortened(file, columns - beside_name), trouble)
          }
        })
      })
    })

    step(
      "Morning",
      "You see each new customer's station, building and floor once. Type up to {max_mark_size} characters on the lid. Tins that go to different places can't share a mark. Tab repaints a mark.",
    )
    step(
      "The rush",
      "Now you have only your marks. Type the number of each tin's train, then its cart, then its floor. It goes where you send it, right or wrong, and b sends it back a stop.",
    )
    step(
      "Evening",
      "See which marks you confused, and what your code captures. Tomorrow there'll be more customers, and more places with names alike. Payday is on Saturday.",
    )
  })
}

fn explain(file: Str, trouble: Trouble) {
  ui.label("Saving isn't working. The game will keep trying.")
  ui.label("Not saved to {file}:", style: look.bad)
  ui.text("{trouble.message()}.", style: look.bad)
  if trouble.is_obstacle() { ui.label("Moving that away lets this game be saved.") }
  ui.label("Quitting loses what isn't saved.", style: look.strong)
}

// Leaves out the middle of a name that's too wide.
fn shortened(file: Str, columns: Size) -> Text {
  name = file.replace("\t", "?")  // A tab's width depends on where it is.
  if tui.display_width(name) <= columns { return name }

  half = columns / 2
  var end = unicode.graphemes(name.last_bytes(4 * half))
  while tui.display_width(end.rest) > half { _ = end.next() }
  tui.truncate(name, half) + end.rest
}

fn step(name: Str, text: Str) { look.entry(name, [Run { text }]) }
