# Marks on the Lunch Tin

This is a terminal game, inspired by Mumbai's lunch carriers. You see each customer's address just
once, and paint a short mark of your own invention on their tin. Then you sort a rush of tins with
only those marks to go on. New customers join every day, so the aim is to find a code that still
works as the city grows.

## Running it
You need Stet to build the game, and a terminal of at least 80 by 24 to play it.

    stet build
    tmp/main                        # your game, which is kept in ~/.lunchtin
    tmp/main --save FILE            # a game that's kept in FILE
    tmp/main --seed 5               # a practice game, the same each time, which isn't saved
    tmp/main --seed 5 --save FILE   # that seed's game, kept in FILE

## Playing
The game opens paused, with its instructions. Space starts it, and moves on from one part of the day
to the next. Each day has three parts.

- **In the morning,** you see each new customer's station, building and floor. Type up to four
  characters on the lid, and press Enter. Tins that go to different places can't share a mark.
- **In the rush,** you type the number of each tin's train, later its cart, and last its floor,
  before the lunch bell. A tin goes where you send it, right or wrong, and `b` sends it back a stop.
  Once there's a tenth floor, you type `1` and Enter for floor 1.
- **In the evening,** a report shows which marks you confused, how well your marks capture each part
  of an address, and what it makes of your code.

Tomorrow brings more customers, and more names that are alike. Payday is on Saturday.

You can change a mark until the rush starts. Press Tab, and type the old mark and then the new one.
Every lid that had the old mark is repainted. Pressing Tab again gives that up.

Esc pauses the game and shows the instructions, and `q` then quits. To give up your game for a new
one, press `n` in a pause and then `y`.

## A first Monday
Run `tmp/main --seed 5`, and press Space. The first customer is at the door.

    ╭ New customer, and 3 to come ─────╮╭ The lid ─────────────────────────────────╮
    │ Lunch for Kiran Patil            ││     ╭───────╮                            │
    │                                  ││ ╭───┴───────┴───╮  Type up to 4          │
    │ Station     Tarapada             ││ │    · · · ·    │  characters.           │
    │ Building    Pearl Press          ││ ╞═══════════════╡                        │
    │ Floor       floor 1              ││ │ ░           ▒▒│  Tab repaints an       │
    │                                  ││ │ ░           ▒▒│  earlier mark.         │
    │ You won't see this again.        ││ ╰───────────────╯                        │
    ╰──────────────────────────────────╯╰──────────────────────────────────────────╯

One simple code is the station's initial, the building's initial and the floor. So type `TP1` and
Enter, and mark the other three tins in the same way.

| Customer     | Address                         | Mark  | Train | Cart | Floor |
|--------------|---------------------------------|-------|-------|------|-------|
| Kiran Patil  | Tarapada, Pearl Press, floor 1  | `TP1` | 2     | 2    | 1     |
| Imran Joshi  | Kamalganj, Sitar House, floor 1 | `KS1` | 1     | 1    | 1     |
| Cyrus Shaikh | Tarapada, Sitar House, floor 3  | `TS3` | 2     | 1    | 3     |
| Omkar Rao    | Kamalganj, Pearl Press, floor 2 | `KP2` | 1     | 2    | 2     |

Press Space to start the rush. The tins come up in another order, and show only their marks.

    ╭ The terminus ───────────────────╮╭ Which train? ─────────────────────────────╮
    │            ╭───────╮            ││  1 Kamalganj                              │
    │        ╭───┴───────┴───╮        ││  2 Tarapada                               │
    │        │    K S 1      │        ││                                           │
    │        ╞═══════════════╡        ││                                           │

K stands for Kamalganj, so type `1`. Send the other three by their trains too. Each tin comes up
again at its station, for a cart, and once more in its lobby, for a floor. The table has all of the
numbers. When the last tin is delivered, you get the report.

    Fed 4   Wrong door 0   Late 0

    What your marks capture
    Station     ████████████████████████████████████████ 4 of 4 tins
    Building    ████████████████████████████████████████ 4 of 4 tins
    Floor       ████████████████████████████████████████ 4 of 4 tins

    Marks you confused
    None. No tin took a wrong turn.

    Your code, as another carrier would read it
    Station     T… = Tarapada  K… = Kamalganj
    Building    ·P… = Pearl Press  ·S… = Sitar House
    Floor       ··3 = floor 3  ··2 = floor 2  ··1 = floor 1
    The first match wins. · is any character, and … is any run of them.

This code will do until two stations or two buildings begin with the same letter.

## How your code is scored
The report reads your marks as another carrier would. For each station, building and floor, it looks
for a pattern in the marks that go there, and lists that as a clue. A part of a tin's address counts
as captured if the clues give it correctly.

Most of this is a guess, which can miss a clever code or credit a lucky one. It looks at one place
at a time. So a code that gives two parts only together, such as one number for each pair of a
station and a building, may get no credit for them.

One rule is exact. If the tins go to at least two floors, and every lid has its floor number in the
same place, then Floor is captured for every tin. The clues then give each tin its own floor, so
`··1` fits 4F1 and not 8H11. "The same place" means that cutting the same number of characters off
the start of every mark, and the same number off the end of every mark, leaves exactly the floor
number. The two numbers may differ, and either may be zero.

## Stopping and coming back
The game saves itself. You can leave by `q`, Ctrl-C, SIGTERM or closing the terminal, and it opens
paused just where you stopped. If it's killed outright, you lose at most what's half-typed and the
last two seconds of a rush, unless the screen says "Not saved" or you've only just touched the file.

If saving fails, every screen says "Not saved" until it works again, and the pause says why.
Quitting then loses what isn't saved. If you delete the save during play, then within two seconds
it's back or "Not saved" shows, even while you press nothing.

If you put something else in the save's place, even an earlier save of the same game, it's left
alone, and saving fails until it's gone. Only an exact copy of the latest save counts as the game's
own.

The game refuses to open a file that's damaged, in use by another game or begun with another
`--seed`, and leaves it as it is. An empty FILE.lock stays beside the save, and is how a second game
knows that it's in use.

## What's proved
The compiler proves these rules for every game, and not just for the ones that tests try. They're
about calls that finish, so it isn't proved that the game never panics.

**Marks**
- Two tins with different destinations never carry the same mark. Unless you give up the game, a tin
  keeps its customer and address, and its mark only changes at the Enter that ends a repaint. No
  mark changes between the start of a rush and the next morning.
- Any mark that isn't on a tin that goes elsewhere is accepted, for the customer at the door or in a
  repaint, and any mark that's on a lid can be repainted. How keys become the mark on the lid is
  only tested.
- A repaint gives the new mark to just the lids that had the old one. It leaves the order of the
  tins, the boards, the day, the waiting customers and all that's still to be drawn by lot as they
  were. Finished or given up, it puts back what you'd typed on the customer's lid.
- Every customer's station, building and floor is on its board, once, for the whole game. A floor's
  line is its own number.

**The rush**
- Every marked tin starts at the terminus, and is in the rush once until it ends: on one vehicle, at
  one stop or delivered.
- A number sends the tin in hand to the place on that line of the board, and `b` sends it back
  exactly one stop. A number that's on no line, or `b` at the terminus, moves nothing. A digit waits
  only if another could follow it. That the screen draws that board and that lid is only tested.
- A tin that's delivered is at the station, building and floor that it was last sent to. Sending
  one tin moves no other, and the passing of time moves only those on vehicles.
- A rush only changes at a sorting key or a tick of the clock, and each of those counts once. In a
  pause nothing in the game changes, unless you give it up. That every key and tick reaches the game
  is only tested.
- A tin that arrives never replaces the one in your hand, and you hold one whenever any is waiting.
  You clear one stop before going to another, which is one of those nearest the terminus.
- By the game's clock, a train takes 3 seconds, a cart 2 and a lift 1. You get at least 30 seconds,
  and 7 more for each tin, and the rush ends just at the bell or the last delivery.

**The report**
- It describes the rush as it ended. It counts as fed just the tins at their own door, counts the
  other deliveries as wrong doors, and lists the rest as late. The week's tally gets that number
  fed. Here and below, what the report holds is proved, and drawing it is only tested.
- Its confusions are exactly your wrong orders. Each has that tin's mark, where you sent it, where
  it should have gone and how its day ended. If it says that you confused the mark with another,
  that other belongs where you sent the tin. Finding the most similar mark is only tested.
- It reads a code for each part of the address, from all of the day's tins. The code would misdirect
  none of them, the number captured is the number that it gets right, and the rest are listed.
- A pattern that's written with `·` or `…` stands for just the marks that the legend says it does.
  A number on its own, such as 12, stands for the marks whose digits are just that number.
- If the tins go to two floors or more, and every lid has its floor number in the same place, that
  code gives every tin its own floor, and all of them count as captured.

**Quitting**
- No screen ends the game, except at a `q` in a pause. That Ctrl-C ends it too is only tested.
- A game is only given up at a `y`, in answer to the question that `n` asks in a pause.

**Saving**
- Whatever is in a file, a game that opens from it keeps the rules above on marks and tins, and its
  report is true to its tins' journeys. That's because each rule is checked as the file is read, or
  the part is worked out again. Play is proved to keep every rule that's checked.
- The city, the marked tins, and the waiting customers, the rush or the report are each read back
  from their bytes just as they were written. That the whole game is, with its day, tallies, typing,
  repaint and future customers, is only tested.
- A practice game uses no files. That `--seed` on its own starts one is only tested.
- The game opens one save, which is the `--save` file or else ~/.lunchtin, and changes no file but
  that and its lock, to which it writes nothing. That the lock is FILE.lock, beside the save, and
  that saving leaves nothing else behind, is only tested.
- The save is only ever written whole, by the library's all-or-nothing save. That what's written is
  the game you're playing is only tested.
- Saving only replaces a file that it finds to be an exact copy of what the game remembers as its
  latest save, or as a failed one that's still in doubt. After a save that works, it remembers just
  that one. That it remembers rightly on opening, after a failed save and while idle, and that
  opening a game never replaces the file, is only tested.

## What's only tested
Tests try these rules on many cases, but they aren't proved.

**Playing**
- Each screen draws what it should, including the number beside each line of the full boards, the
  lid on the desk and the map. The Monday above goes as shown.
- You see an address only once. Two games that differ only in who their marked tins are for get the
  same keys, and must show the same whole screen, with its colours, until the evening. That leaves
  out using a mark again, which is accepted only for the same address, and so gives that away.
- Tab and Backspace do their jobs, a key with Alt does nothing, and Ctrl-H and Ctrl-J work as
  Backspace and Enter.
- Each of the first nine days allows exactly the right time, the clock on the screen counts ten
  ticks to a second, and a small terminal pauses the game.
- The weekdays, the pay, the five reputations and the city's growth are as NOTES.md gives them.

**The report**
- Each clue is whole on one line, at any width. The clues, as they're laid out on the screen, mean
  what the program took them to.
- The guess finds the codes that the tests give it, and a guessed pattern is on at least three
  quarters of its place's marks.

**Saving**
- The game is saved on leaving, before the screen after a mark, a repaint or a rush, and as a rush
  goes on. The file holds a whole game after a kill, a power cut or a failed write.
- A game with stops shows the same screens as one without, for a week and a day.
- A disk that stops answering brings a warning in time, and doesn't hold up a rush.
- On every screen, an idle game puts back a deleted save or warns you, and it rewrites no other.
- A game that was saved before there were repaints still opens, and a save can be at any depth or
  behind a link.
- The right files are refused, in the right words, and the lock keeps a second game out. "Not
  saved", what the pause says of it and the exit codes are as NOTES.md gives them.
- A start with no terminal changes no file.

## What's checked at run time
As it runs, the game checks that an order suits the stop where it's given, and that a rush's clock
never runs past the bell. It also checks that each step of the day, such as painting a lid,
repainting one or starting the rush, comes in its own phase.

## Rare limits on saving
Most players will never meet these.

### A disk that stops answering
"Not saved" shows within two seconds, and stays until saving catches up. A rush goes on meanwhile.
But a finished mark, repaint or part of the day, or a new game, has to be on the disk before the
next screen shows. That screen waits for as long as the disk takes, and so does leaving by `q` or
Ctrl-C. The screen and the clock also stand still if the disk hangs in the very rename that ends a
save, which the runtime doesn't do in the background.

### A file that you put in the save's place
There are two cases in which the game may replace it.
- A save checks the file and then renames another over it. What you put there between the two is
  lost. That's an instant, unless the disk hangs just then.
- A save that fails may still have replaced the file, so the game looks at once. If it can't read a
  game there, an exact copy of that failed save counts as its own too, until it can.

### What the game may write
The game writes its save, a hidden file beside it that's renamed to become the save, and FILE.lock.
If the save is a link, those are beside the file that it leads to. A link that leads to nothing yet
gets a lock of its own too. A start with no terminal writes nothing.

The limits in package.stet are enforced as the game runs. They can't be made quite that narrow,
since they have no way to name a file beside `--save`. So they allow these:
- The `--save` file and ~/.lunchtin.
- Anything that's named `*.lock`, or is in a folder that is.
- Anything that's 25 or more names deep, so that a save still works there.

The rest is left to the claims and tests above, which fail if the game writes anywhere else.

A save is refused if it's reached by a link that's in one of the last two kinds of place, and leads
out of it. The runtime then adds a line about editing package.stet, but you only need to name the
file itself.
