# Marks on the Lunch Tin

A terminal game, inspired by Mumbai's lunch carriers. Invent your own short delivery codes, then
sort a rush of lunch tins with only those codes to go on.

    ╭ Kesarpur station ───────────────╮╭ Which cart? ──────────────╮
    │            ╭───────╮            ││  1 Pearl Court            │
    │        ╭───┴───────┴───╮        ││  2 Laxmi Mills            │
    │        │    K S 3      │        ││  3 Sagar Bank             │
    │        ╞═══════════════╡        ││  4 Sitar House            │
    │        │ ░           ▒▒│        ││                           │
    │        ╰───────────────╯        ││  b back to the terminus   │
    ╰─────────────────────────────────╯╰───────────────────────────╯

## Playing
It needs a terminal of at least 80 by 24.

    stet build
    tmp/main             # a new city
    tmp/main --seed 5    # the same city and customers each time

- **Morning.** You see each new customer's station, building and floor once. Type up to four
  characters on the lid, and press Enter. The mark is there for good.
- **The rush.** Type the number of each tin's train, later its cart, and last its floor, before the
  lunch bell. `b` sends a tin back a stop. Once there's a tenth floor, floor 1 is `1` and Enter.
- **Evening.** The report shows which marks you confused, how well your marks capture each part of
  an address, and what it makes of your code. Tomorrow brings more customers, and more names that
  are alike. Payday is on Saturday.

Space moves on. Esc pauses and shows the instructions, and `q` then quits. Nothing is saved.

## How your code is scored
One rule is exact. Suppose that the tins go to at least two floors, and that cutting the same number
of characters off the start of every mark, and the same number off the end of every mark, leaves
exactly each tin's floor number. The two numbers may differ, and either may be zero. Then Floor is
captured for every tin, and its clues give each tin its own floor: `··1` fits 4F1, and not 8H11.

The rest of the score is a guess from the patterns in your marks, which can miss a clever code or
credit a lucky one.

## What's proved
- Two tins with different destinations never carry the same mark, and a mark counts as taken only
  if it's on a tin that goes elsewhere. A tin's mark and address never change.
- All through a rush, every marked tin is in it once: on one vehicle, at one stop or delivered.
- A tin that's delivered is at the station, building and floor that it was last sent to. Sending
  one tin moves no other, and the passing of time moves only those on vehicles.
- A tin that arrives never replaces the one in your hand, and you hold one whenever any is waiting.
- The report counts as fed just the tins at their own door, and finds as many confusions for a tin
  as it had wrong orders.
- The code that the report reads from your marks would misdirect none of the tins it was read from,
  and the number captured is the number that it gets right.
- If the tins go to two floors or more, and every lid has its floor number in the same place, that
  code gives every tin its own floor.

## What's only tested
- That a key gives the order that the board shows beside it, and all that's drawn, including that
  the rush gives away no address.
- That `b` takes a tin back exactly one stop, that every address is on the boards, and the clock,
  pausing and pay.
- That each clue is whole on one line, and that the clues, read as the screen explains, mean what
  the program took them to.
- What each confusion says, that the code is read from all of the day's tins, which marks a pattern
  matches, and how much of a code the report's guess finds.

That an order suits the stop where it's given is checked at run time.
