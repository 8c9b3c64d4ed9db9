# Notes

## Rules that must always hold
### Marks
- Two tins with different destinations never carry the same mark.
- I see an address once. In the rush, the marks are all that I have to go on. The report may still
  name the answer to a part that I got wrong, and a shared mark may reveal a shared address.
- A repaint changes nothing but marks. Each tin keeps its customer and address, and the boards, the
  order of the tins and the clock are as they would have been.
- No mark changes between the start of a rush and the next morning.

### The rush
- A tin travels exactly where I send it, even when I'm wrong, and never moves unless I send it.
- Every tin is always on one vehicle, at one stop or delivered. None is lost or doubled.
- The tin in my hand is never swapped for another before I've sent it.

### The report
- It blames me for just the mistakes that I made, and credits my marks only with patterns that they
  really have.
- If every lid has its floor number in the same place, it says that my marks capture every floor.
  README.md has the exact rule.
- The clues, as I read them on the screen, never misdirect a tin that they were read from.

### Saving
- Stopping and coming back changes nothing: the game goes on just as it would have after a pause.
- A saved game is never lost or replaced by another unless I confirm it. However the program stops,
  the file holds one whole game.
- Outside practice, if a screen has been up for two seconds without "Not saved", a kill loses at most
  what's half-typed and the last two seconds of a rush, unless I've only just touched the file.
- The game writes only its save, and what that needs beside it. It never overwrites what I've put in
  the save's place, even an earlier save of the same game. README.md has the limits.
- No file, whatever is in it, opens as a game that breaks the rules on marks and tins.
- Saves from earlier versions still open.
- While saving works, the keys and the clock don't lag, even with 400 tins.

## Other rules
These are the ones that neither SPEC.md nor README.md gives.

### Marks and repaints
- A mark is made of ASCII capitals, digits and symbols, with no spaces. Small letters become capitals.
- Tins for the very same address may share a mark.
- Tab starts a repaint even with no marks yet. The old mark and the new are each typed as on a new lid.
- A repaint refuses a blank, an old mark that's on no lid, and a new mark that's on a tin that goes
  somewhere else. What was refused stays, to be corrected.
- A repaint ends with a message such as "KP9 is now KP2.", even if both marks are the same. With a
  customer at the door, it shows until I type, rub out, or press Enter or Tab. While the rush waits
  for Space, only that or Tab clears it.
- A repaint that's under way is kept through a pause or a stop. A kill may lose it, as half-typed.

### The city and the week
- Four customers join each day, and none leaves.
- The first day has two stations, two buildings and three floors. Each day adds a station, a building
  and three floors, up to 9, 9 and 18. Every station has a building of each name.
- Trains and carts are renumbered daily, and the tins come up in a new order.
- A week runs from Monday to Saturday, and pays Rs 50 for each lunch at the right door.
- My name on payday goes by the share of the week's lunches that I fed, rounded down: Legend of the
  Line for all, Head Carrier from 90%, Steady Hand from 75%, Apprentice from 50%, or Lucky Dip.
- The game has no ending.

### The rush
- A rush lasts 30 seconds, plus 13 a tin on the first day and one less each day, down to 7.
- A delivery is final, even to the wrong door. At the bell, a tin that isn't delivered is late.
- Sorting keys do nothing while no tin is waiting. Backspace rubs out a digit that's waiting for
  another.

### The report
- A mistake that's put right is still reported, and that lunch counts as fed.
- Where the exact rule on floors applies, the Floor clues go from the highest floor down. It takes a
  number as it's usually written, so a code with 01 for floor 1 is left to the guess.
- A guessed pattern can stand for a place only if at least three quarters of its marks have it.
- A place with one mark needs a guessed pattern of a kind that works for most other places.
- A pattern stands for a whole mark, and its … may stand for nothing. A report that has a guessed
  pattern that's a number on its own says what that means.

### Keys and the pause
- Ctrl-H counts as Backspace and Ctrl-J as Enter, since some terminals send them that way.
- A key that's pressed with Alt does nothing, except to decline to give up a game. Esc and a key
  within 50 ms of it count as that, since it's how a terminal sends Alt.
- Ctrl-C, and Space on payday, act at once, with no question.
- The clock stops, and the tins are hidden, in a pause or while the terminal is too small.
- Every pause shows the weekday, the week and the number of marked tins, and all of it fits 80 by 24.
- Only a small y gives up a game, and any other key declines, even Tab. The new one opens paused. A
  practice game can be given up too.

### Starts that are refused
- A file is refused if it's empty, cut short, damaged or no saved game, can't be read or created, is
  in use by another game, or was begun with another seed than `--seed` gives. So is one whose
  FILE.lock is a link, or can't be opened or made.
- A refusal is one line on standard error, with the file and the reason, and exit code 1, before the
  game takes the screen. With no home folder and neither option, the line suggests `--save`. Only the
  refusal of a link that README.md describes takes two lines.
- A link to a saved game is in use whenever that game is. A copy or a hard link is another game.
- A start with no terminal for its keys or its screen exits with 1. It says in one line that it can't
  use the terminal, unless just reading the file shows that it's refused.

### "Not saved"
- Every screen says it while the latest save has failed, or once the disk has taken so long that the
  save, or the last look at it, is two seconds out of date. The game keeps trying, and the warning
  goes when saving has caught up.
- The pause then names the file, gives the reason, such as that the disk isn't answering, and warns
  that quitting loses what isn't saved, in place of its opening lines. A long name loses its middle.
- The game saves once more on leaving. If that fails it says so on standard error, and q exits with 1.

### What's in the save's place
- If it's something else, even a folder or a pipe, the pause says that moving that away lets this game
  be saved. A file that can't be read may be the game's own, so it gets the reason alone. A link is
  followed, so one that leads to nothing counts as a deleted save.
- An idle game doesn't rewrite a save that's as it left it.
