# Marks on the Lunch Tin

A terminal game, inspired by Mumbai's lunch carriers. Invent your own short delivery codes, then
sort a rush of lunch tins with only those codes to go on.

    ╭ Kesarpur station ───────────────╮╭ Which cart? ──────────────╮
    │            ╭───────╮            ││  1 Pearl Court            │
    │        ╭───┴───────┴───╮        ││  2 Laxmi Mills            │
    │        │    K S 3      │        ││  3 Sagar Bank             │
    │        ╞═══════════════╡        ││  4 Sitar House            │
    │        │ ░           ▒▒│        ││                           │
    │        ╰───────────────╯        ││  b back to the terminus   │
    ╰─────────────────────────────────╯╰───────────────────────────╯

## Playing
It needs a terminal of at least 80 by 24.

    stet build
    tmp/main                        # your game, which is kept in ~/.lunchtin
    tmp/main --save FILE            # a game that's kept in FILE
    tmp/main --seed 5               # a practice game, the same each time, which isn't saved
    tmp/main --seed 5 --save FILE   # that seed's game, kept in FILE

- **Morning.** You see each new customer's station, building and floor once. Type up to four
  characters on the lid, and press Enter. Until the rush starts, Tab repaints a mark: type the old
  one and then the new, and every lid that had it is changed. Tab again gives that up.
- **The rush.** Type the number of each tin's train, later its cart, and last its floor, before the
  lunch bell. `b` sends a tin back a stop. Once there's a tenth floor, floor 1 is `1` and Enter.
- **Evening.** The report shows which marks you confused, how well your marks capture each part of
  an address, and what it makes of your code. Tomorrow brings more customers, and more names that
  are alike. Payday is on Saturday.

Space moves on. Esc pauses and shows the instructions, and `q` then quits. In a pause, `n` and then
`y` gives up the game for a new one.

## Stopping and coming back
The game saves itself. Leave by `q`, Ctrl-C, SIGTERM or closing the terminal, and it opens paused
just where you stopped. If it's killed outright, you lose at most what's half-typed and the last two
seconds of a rush, unless the screen says "Not saved" or you've only just touched the file.

If the disk stops answering, "Not saved" shows within two seconds, until saving catches up, and a
rush goes on. But a finished mark, repaint or part of the day, or a new game, is on the disk before
the next screen shows. That screen waits for as long as the disk takes, and so does leaving by `q`
or Ctrl-C. The screen and the clock also stand still if the disk hangs in the very rename that ends
a save, which the runtime doesn't do in the background.

A file that's damaged, in use by another game or begun with another `--seed` is refused, and left as
it is. If saving fails during play, every screen says "Not saved" until it works again, and the
pause says why. Quitting then loses what isn't saved. An empty FILE.lock stays beside the save, and
is how a second game knows that it's in use.

The game watches its save even while you do nothing. Within two seconds a deleted one is back, or
"Not saved" shows.

Whatever you put in the save's place during play is left alone, even an earlier save of the same
game, and saving fails until it's gone. Only an exact copy of the latest save counts as the game's
own. Two limits remain:
- A save checks the file and then renames another over it. What you put there between the two is
  lost. That's an instant, unless the disk hangs just then.
- A save that fails may still have replaced the file, so the game looks at once. If it can't read a
  game there, an exact copy of that failed save counts as its own too, until it can.

## What it may write
The game writes its save, a hidden file beside it that's renamed to become the save, and FILE.lock.
If the save is a link, those are beside the file that it leads to. A link that leads to nothing yet
gets a lock of its own too. A start with no terminal writes nothing.

The limits in package.stet are enforced as it runs, but can't be made quite that narrow, since they
have no way to name a file beside `--save`. They allow the `--save` file, ~/.lunchtin, anything
that's named `*.lock` or is in a folder that is, and anything that's 25 or more names deep, so that
a save still works there. The rest is left to the claims and tests below, which fail if the game
writes anywhere else. A save is refused if it's reached by a link that's in one of the last two kinds
of place, and leads out of it. The runtime then adds a line about editing package.stet, but you only
need to name the file itself.

## How your code is scored
One rule is exact. Suppose that the tins go to at least two floors, and that cutting the same number
of characters off the start of every mark, and the same number off the end of every mark, leaves
exactly each tin's floor number. The two numbers may differ, and either may be zero. Then Floor is
captured for every tin, and its clues give each tin its own floor: `··1` fits 4F1, and not 8H11.

The rest of the score is a guess from the patterns in your marks, which can miss a clever code or
credit a lucky one. It looks for a pattern for each place, so a code that gives two parts only
together, such as one number for each pair of a station and a building, may get no credit for them.

## What's proved
**Marks**
- Two tins with different destinations never carry the same mark. Unless you give up the game, a tin
  keeps its customer and address, and its mark only changes at the Enter that ends a repaint. No
  mark changes between the start of a rush and the next morning.
- Any mark that isn't on a tin that goes elsewhere is accepted, for the customer at the door or in a
  repaint, and any mark that's on a lid can be repainted. How keys become the mark on the lid is
  only tested.
- A repaint gives the new mark to just the lids that had the old one. It leaves the order of the
  tins, the boards, the day, the waiting customers and all that's still to be drawn by lot as they
  were. Finished or given up, it puts back what you'd typed on the customer's lid.
- Every customer's station, building and floor is on its board, once, for the whole game. A floor's
  line is its own number.

**The rush**
- Every marked tin starts at the terminus, and is in the rush once until it ends: on one vehicle, at
  one stop or delivered.
- A number sends the tin in hand to the place on that line of the board, and `b` sends it back
  exactly one stop. A number that's on no line, or `b` at the terminus, moves nothing. A digit waits
  only if another could follow it. That the screen draws that board and that lid is only tested.
- A tin that's delivered is at the station, building and floor that it was last sent to. Sending
  one tin moves no other, and the passing of time moves only those on vehicles.
- A rush only changes at a sorting key or a tick of the clock, and each of those counts once. In a
  pause nothing in the game changes, unless you give it up. That every key and tick reaches the game
  is only tested.
- A tin that arrives never replaces the one in your hand, and you hold one whenever any is waiting.
  You clear one stop before going to another, which is one of those nearest the terminus.
- By the game's clock, a train takes 3 seconds, a cart 2 and a lift 1. You get at least 30 seconds,
  and 7 more for each tin, and the rush ends just at the bell or the last delivery.

**The report** (its contents, since drawing it is only tested)
- It's on the rush as it ended. It counts as fed just the tins at their own door, counts the other
  deliveries as wrong doors, and lists the rest as late. The week's tally gets that number fed.
- Its confusions are exactly your wrong orders. Each has that tin's mark, where you sent it, where
  it should have gone and how its day ended. If it says that you confused the mark with another,
  that other belongs where you sent the tin. Finding the most similar mark is only tested.
- It reads a code for each part of the address, from all of the day's tins. The code would misdirect
  none of them, the number captured is the number that it gets right, and the rest are listed.
- A pattern that's written with `·` or `…` stands for just the marks that the legend says it does.
  A number on its own, such as 12, stands for the marks whose digits are just that number.
- If the tins go to two floors or more, and every lid has its floor number in the same place, that
  code gives every tin its own floor, and all of them count as captured.

**Quitting**
- No screen ends the game, except at a `q` in a pause. That Ctrl-C ends it too is only tested.
- A game is only given up at a `y`, in answer to the question that `n` asks in a pause.

**Saving**
- Whatever is in a file, a game that opens from it keeps the rules above on marks and tins, and its
  report is true to its tins' journeys. That's because each rule is checked as the file is read, or
  the part is worked out again. Play is proved to keep every rule that's checked.
- The city, the marked tins, and the waiting customers, the rush or the report are each read back
  from their bytes just as they were written. That the whole game is, with its day, tallies, typing,
  repaint and future customers, is only tested.
- A practice game uses no files. That `--seed` on its own starts one is only tested.
- The game opens one save, which is the `--save` file or else ~/.lunchtin, and changes no file but
  that and its lock, to which it writes nothing. That the lock is FILE.lock, beside the save, and
  that saving leaves nothing else behind, is only tested.
- The save is only ever written whole, by the library's all-or-nothing save. That what's written is
  the game you're playing is only tested.
- Saving only replaces a file that it finds to be an exact copy of what the game remembers as its
  latest save, or as a failed one that's still in doubt. After a save that works, it remembers just
  that one. That it remembers rightly on opening, after a failed save and while idle, and that
  opening a game never replaces the file, is only tested.

These are about calls that finish. It isn't proved that the game never panics.

## What's only tested
- When the game is saved: on leaving, before the screen after a mark, a repaint or a rush, and as a
  rush goes on. That the file holds a whole game after a kill, a power cut or a failed write, and
  that a disk that stops answering brings a warning in time, and doesn't hold up a rush.
- That an idle game puts back a deleted save or warns you, on every screen, and rewrites no other.
- That a game that was saved before there were repaints opens, and that the limits let a save be at
  any depth or behind a link.
- That a game with stops shows the same screens as one without, for a week and a day.
- Which files are refused and with what words, the lock, "Not saved", what the pause says of it, and
  the exit codes. That a start with no terminal changes no file.
- All that's drawn, including the number beside each line of the full boards, the lid on the desk
  and the map.
- That an address is seen once. Two games that differ only in who their marked tins are for get the
  same keys, and must show the same whole screen, with its colours, until the evening. That leaves
  out using a mark again, which is accepted only for the same address, and so gives that away.
- What Tab and Backspace do, that a key with Alt does nothing, and that Ctrl-H and Ctrl-J work as
  Backspace and Enter.
- The exact time allowed on each of the first nine days, that the clock on the screen counts ten
  ticks to a second, and that a small terminal pauses the game.
- The weekdays, the pay, the five reputations and how fast the city grows.
- That each clue is whole on one line, and that the clues, as they're laid out on the screen, mean
  what the program took them to.
- How much of a code the report's guess finds, and that a guessed pattern is on at least three
  quarters of its place's marks.

## What's checked at run time
That an order suits the stop where it's given, that a rush's clock never runs past the bell, and
that each step of the day, such as painting a lid, repainting one or starting the rush, comes in its
own phase.
