// The pause's screens: how the game stands, with the instructions, and the question of giving up.
import unicode
import extra/term_ui as ui
import extra/tui { Run }
import ./game { Game }
import ./look
import ./roster { max_mark_size }
import ./save_file { Trouble }
import ./week

// The columns that the pause needs for the rest of the line that names the save.
const beside_name = 43

const max_bytes_per_char = 4  // in UTF-8

// Whether the game is being saved.
pub type Keeping = practice | saved | not_saved(file: Text, trouble: Trouble)

pub fn show(game: Game, keeping: Keeping, columns: Int) {
  ui.panel("", height: :fill, gap: 1, padding: (3, 0), () => {
    ui.row(height: :fit, gap: 4, () => {
      look.tin("KL3")
      ui.column(width: :fill, gap: 1, () => {
        ui.label("MARKS ON THE LUNCH TIN", style: look.heading)

        // There isn't room for both this and the reason that saving fails.
        if keeping is not :not_saved(_, _) {
          ui.text(
            "You carry home-cooked lunches across the city. There's no room on a lid for an address, so you'll have to invent a code."
          )
        }

        ui.column(() => {
          ui.label(standing(game), style: look.strong)
          match keeping {
            :practice => ui.label("This is a practice game. Nothing is saved.")
            :saved => ui.label("The game saves itself, so stop when you like.")
            :not_saved(file, trouble) => explain(shortened(file, columns - beside_name), trouble)
          }
        })
      })
    })

    step(
      "Morning",
      "You see each new customer's station, building and floor once. Type up to {max_mark_size} characters on the lid. Tins that go to different places can't share a mark. Tab repaints a mark.",
    )
    step(
      "The rush",
      "Now you have only your marks. Type the number of each tin's train, then its cart, then its floor. It goes where you send it, right or wrong, and b sends it back a stop.",
    )
    step(
      "Evening",
      "See which marks you confused, and what your code captures. Tomorrow there'll be more customers, and more places with names alike. Payday is on Saturday.",
    )
  })
}

pub fn show_question(game: Game) {
  ui.panel("", height: :fill, gap: 1, padding: (3, 1), () => {
    ui.label("Give up this game, and start a new one?", style: look.strong)
    ui.label(standing(game))
    ui.label("Press y to give it up for good, or any other key to keep it.")
  })
}

fn standing(game: Game) -> Text {
  "{week.date(game.day)}, with {game.roster.tins.size.with_noun("tin", "tins")} marked."
}

fn explain(file: Str, trouble: Trouble) {
  ui.label("Saving isn't working. The game will keep trying.")
  ui.label("Not saved to {file}:", style: look.bad)
  ui.text("{trouble.message()}.", style: look.bad)
  if trouble.is_obstacle() { ui.label("Moving that away lets this game be saved.") }
  ui.label("Quitting loses what isn't saved.", style: look.strong)
}

// Leaves out the middle of a name that's too wide.
fn shortened(file: Str, columns: Size) -> Text {
  name = file.replace("\t", "?")  // A tab's width depends on where it is.
  if tui.display_width(name) <= columns { return name }

  half = columns / 2

  // This many bytes hold at least a character for each column, so they're enough to choose the end
  // from. Measuring all of a long name at each step would be slow.
  var end = unicode.graphemes(name.last_bytes(max_bytes_per_char * half))
  while tui.display_width(end.rest) > half { _ = end.next() }
  tui.truncate(name, half) + end.rest
}

fn step(name: Str, text: Str) { look.entry(name, [Run { text }]) }
