# Notes

## Open questions
None.

## Rules that must always hold
1. Two tins with different destinations never carry the same mark.
2. A tin travels exactly where I send it, even when I'm wrong, and never moves unless I send it.
3. Every tin is always on one vehicle, at one stop or delivered. None is lost or doubled.
4. The tin in my hand is never swapped for another before I've sent it.
5. I see an address once. In the rush, the marks are all that I have to go on.
6. The evening report blames me for just the mistakes that I made, and credits my marks only with
   patterns that they really have.
7. If every lid has its floor number in the same place, the report says that my marks capture every
   floor. README.md has the exact rule.
8. The clues, as I read them on the screen, never misdirect a tin that they were read from.
9. Stopping and coming back changes nothing: the game goes on just as it would have after a pause.
10. A saved game is never lost or replaced by another unless I confirm it. However the program
    stops, the file holds one whole game.
11. No file, whatever is in it, opens as a game that breaks the rules on marks and tins.
12. A repaint changes nothing but marks. Each tin keeps its customer and address, and the boards, the
    order of the tins and the clock are as they would have been.
13. No mark changes between the start of a rush and the next morning.
14. The game writes only its save, and what that needs beside it.
15. The game never overwrites what I've put in its save's place, even an earlier save of the same
    game. README.md has the limits.
16. Outside practice, if a screen has been up for two seconds without "Not saved", a kill loses at
    most what's half-typed and the last two seconds of a rush, unless I've only just touched the file.
17. When saving works, it changes no screen of play, saves from earlier versions still open, and keys
    and the clock don't lag, even with 400 tins.

## Other rules
- A mark is made of ASCII capitals, digits and symbols, with no spaces. Small letters become capitals.
- Tins for the very same address may share a mark.
- Tab starts a repaint while a customer is at the door or the rush is waiting for Space, even with no
  marks yet. It asks for the old mark and then the new, each typed as on a new lid, and Tab gives it
  up. Either way I'm back where I was, with whatever I'd typed on the customer's lid.
- A repaint refuses a blank, an old mark that's on no lid, and by rule 1 a new mark that's on a tin
  that goes somewhere else. What was refused stays, to be corrected.
- Every lid with the old mark gets the new one. With a customer at the door, "KP9 is now KP2." shows
  until I type, rub out, or press Enter or Tab. While the rush waits for Space, only that or Tab
  clears it. The same mark for both changes nothing, and is told the same way.
- A repaint that's under way is kept through a pause or a stop. A kill may lose it, as half-typed.
- Four customers join each day, and none leaves. Each morning every tin starts at the terminus.
- The first day has two stations, two buildings and three floors. Each day adds a station, a building
  and three floors, up to 9, 9 and 18. Every station has a building of each name.
- Trains and carts are renumbered daily, and the tins come up in a new order.
- You clear one stop before the next, which is one of those nearest the terminus. Sorting keys do
  nothing while no tin is waiting.
- A train takes 3 seconds, a cart 2 and a lift 1. A delivery is final, even to the wrong door.
- A rush lasts 30 seconds, plus 13 a tin on the first day and one less each day, down to 7. At the
  bell, a tin that isn't delivered is late.
- Backspace rubs out a digit that's waiting for another. Ctrl-H counts as Backspace and Ctrl-J as
  Enter, since some terminals send them that way.
- A key that's pressed with Alt does nothing, except to decline to give up a game. Esc and a key
  within 50 ms of it count as that, since it's how a terminal sends Alt.
- The clock stops, and the tins are hidden, in a pause or while the terminal is too small.
- A mistake that's put right is still reported, and that lunch counts as fed.
- Where rule 7 applies, the Floor clues go from the highest floor down. It takes a number as it's
  usually written, so a code with 01 for floor 1 is left to the guess.
- A guessed pattern can stand for a place only if at least three quarters of its marks have it. A
  place with one mark needs a pattern of a kind that works for most other places.
- A pattern stands for a whole mark, and its … may stand for nothing. A guessed pattern that's a
  number on its own is all of a mark's digits, and a report that has one says so.
- A clue is on one line, from the start of its pattern to the end of its place's name, at any width.
- A week runs from Monday to Saturday, and pays Rs 50 for each lunch at the right door.
- Your name on payday goes by the share of the week's lunches that you fed, rounded down: Legend of
  the Line for all, Head Carrier from 90%, Steady Hand from 75%, Apprentice from 50%, or Lucky Dip.
- The game has no ending.
- The report may name the answer to a part that I got wrong, and a shared mark may reveal a shared
  address. Neither breaks rule 5.
- Ctrl-C, and Space on payday, act at once, with no question.
- Every pause shows the weekday, the week and the number of marked tins, and all of it fits 80 by 24.
- Only a small y gives up a game, and any other key declines, even Tab. The new one opens paused. A
  practice game can be given up too.
- A finished mark, a repaint that changes a mark, a new game, and each step from one part of the day
  to the next, is saved before the next screen shows. That screen waits for the disk, however long
  it takes, and so does leaving.
- By the time what's saved of a rush is two seconds out of date, "Not saved" shows, in a pause too,
  until saving catches up. The rush goes on, and the pause says that the disk isn't answering. It's
  the same on any screen if the disk takes that long to say whether the save is still there.
- A file is refused if it's empty, cut short, damaged or no saved game, can't be read or created, is
  in use by another game, or was begun with another seed than `--seed` gives. That's one line on
  standard error, with the file and the reason, and exit code 1, before the game takes the screen.
  The file is left untouched. With no home folder and neither option, the line suggests `--save`.
- A start with no terminal for its keys or its screen makes and changes no file. It exits with 1, and
  says in one line that it can't use the terminal, unless just reading the file shows it's refused.
- While the latest save has failed, every screen says "Not saved", and the game keeps trying. It
  saves once more on leaving. If that fails it says so on standard error, and q exits with 1.
- While saving fails, the pause names the file, gives the reason and warns that quitting loses what
  isn't saved, in place of its opening lines. A long name loses its middle. If something else is in
  the save's place, even a folder or a pipe, it says that moving that away lets this game be saved.
  A file that can't be read may be the game's own, so it gets the reason alone.
- If something else is put in the saved game's place during play, it's left alone, and saving fails
  until it's gone. Only an exact copy of the latest save counts as the game's own. A link that's put
  there is followed, so one that leads to nothing counts as a deleted save.
- On any screen, with no key pressed, a deleted save is back within two seconds. If it can't be
  written, or something else is there, "Not saved" shows in that time. An idle game doesn't rewrite
  a save that's as it left it.
- A link to a saved game is in use whenever that game is. A copy or a hard link is another game.
- A saved game is refused if FILE.lock can't be opened or made beside it, or by rule 14 is a link.
- A save is refused if it's reached by a link that's named `*.lock`, is in a folder that is, or is 25
  or more names deep, and that leads out of that kind of place. This refusal alone takes two lines.
  The first is the runtime's, and speaks of editing package.stet.
