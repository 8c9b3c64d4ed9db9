// Plays one day of the built program, PROGRAM, on a terminal of its own and in real time.
import ./sitting { Sitting }

fn main() {
  var sitting = Sitting()
  sitting.press("", "LUNCH TIN")
  sitting.press(" ", "New customer")
  sitting.press("kl3", "K L 3")
  sitting.press("\ra\rb\rc\r ", "Which train?")
  for cue in ["Stations 4", "Lobbies 4", "Late 0"] { sitting.press("1111", cue) }
  sitting.press(" ", "Tuesday")
  sitting.press("\x1b", "q quit")
  sitting.quit()
}
