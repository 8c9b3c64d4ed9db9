# Reviews

## 2027-01-06, of c132ba9
### Bug: a backup that's put back during play is overwritten without a word
1. Run `--seed 5 --save a`, mark three tins TP1, KS1 and TS3, and quit. Run `cp a bak`.
2. Run `--save a`, and press `n` and `y` to give up that game. Leave the new one paused.
3. Think better of it, and in another terminal run `mv bak a`.
4. Press `q`, and run `--save a` again.

**The right answer** is the game with 3 tins. NOTES.md says that if something else is put in the
saved game's place during play, it's left alone and saving fails. So `q` should say "Not saved" and
exit with 1. It does just that if a tin is marked in the new game before step 3.

**The program** printed nothing, exited with 0, and came back with 0 tins. The only copy of the
restored game was gone. It doesn't take giving up a game: mark one tin, `cp a bak`, mark a second,
`cp bak a`, and mark a third, with each mark and its Enter typed quickly. The restored file was
replaced, with no "Not saved".

### For the owner to decide
I saw each of these, and each could fairly be meant.
- **A disk that stops answering gives no warning.** With a simulated one, I let a rush run for a
  minute, and "Not saved" never showed. A kill then lost the whole minute, where README.md allows two
  seconds. In a morning, Ctrl-C hadn't ended the program after a minute, and did once the disk answered.
- **A deleted save isn't written again until the game changes or is left.** I deleted one, waited
  and paused. It was still missing after seven seconds, under "The game saves itself", and a kill
  then lost the whole game.
- **Deleting FILE.lock lets a second game open the save,** if the first hasn't saved since. Once the
  second had saved, the first showed "Not saved".
- **A link named `x.lock` to a good save is refused,** as the open question in NOTES.md says. The
  runtime's extra line tells the player to edit package.stet.

### What else I tried, with no bug
All of this was on the built program, through a terminal.
- Four games of ten days, sorted from the screen alone, with plain codes, codes with `-` and `/`, and
  random symbols. Every lunch was fed, the pay was right, and the three real codes got full credit.
  The list of marks kept each one whole at widths from 80 to 100.
- A rush with wrong orders, a `b`, a stop and the bell, and the report on it.
- Repaints: twice over, through a pause, to a taken mark, and to what's half-typed on the customer's lid.
- Letters that aren't ASCII, odd keys, a paste (which is ignored), a flood of keys, tiny and huge
  terminals, and SIGSTOP. The clock kept time, and stood still when it should.
- About 60 saves and ways to name one: links, chains and loops of them, linked and missing home
  folders, odd and long names, pipes, and files that were cut short or doubled.
- 60 kills during a stream of repaints. The save always opened, and nothing was left beside it but
  its lock.
- Games of 400 and 1,248 tins. Opening took at most 0.13 s, a repaint about 0.01 s, and the clock
  didn't drift over 20 s.

## 2027-01-06, of 0d426b4
I looked where the review above didn't, and found no new bug. Its bug is still there, by the same
four steps.

### For the owner to decide
I saw each of these in the built program, and each could fairly be meant.
- **The screen never says why saving fails, and `q` doesn't ask.** I cut the save to 50 bytes during
  play, and marked a tin. The pause said only "Saving isn't working. The game will keep trying." The
  reason came after `q`, when the whole game was gone, since the file is then refused as damaged.
  Deleting the file before `q` saves everything, but nothing tells the player so.
- **A save that's been made read-only is replaced all the same.** After `chmod 444 a`, I marked a tin
  and quit, and the file had the new tin, with no warning. I could only try this as root.
- **Deleting a link during play splits the game in two.** With `--save l`, where l led to t, I deleted
  l and marked a tin. The game made l a plain file with 2 tins, and left t with 1, without a word.
- **A rush goes on while the terminal is frozen,** as it might be on a bad connection. I stopped its
  output for 90 seconds on Monday, and came back to "Late 4". SIGTERM takes 10 seconds in that
  state, and the game is kept.
- **A start with no terminal still makes a save.** `--save n </dev/null` fails, but leaves a game
  with a random seed, so `--seed 5 --save n` is then refused.

### What else I tried, with no bug
In tests that I didn't commit:
- 16 complete codes, each on 800 rounds of 1 to 12 days, with all digits, 01 for floor 1, the floor
  in the middle, and two letters for a place among them. Every one got full credit.
- Plain initials, in four orders, on 589 rounds. An initial that only one place had was always read.
  Three rounds got full credit by luck though two places shared one, as README.md allows.
- 600 reports on marks full of symbols, at widths from 80 to 119. The lists of late and unread marks
  kept each one whole.

On the built program, through a terminal:
- A week played on the program from before repaints. Its saves opened at the same point after a
  refusal, before a rush, with a digit waiting, on two evenings and on payday.
- Ctrl-Z, followed by `fg`, `bg`, `kill`, leaving the shell or closing the terminal. Also SIGINT,
  SIGQUIT, and a closed terminal with SIGHUP ignored. Nothing was lost.
- 10,000 random keys over six days, with 100 stops. Each came back to the same screen.
- Keys that arrive just after `q` or Ctrl-C, odd answers to "Give up this game?", Alt keys that
  start an escape sequence, and odd options.
- A save that's hard-linked, moved behind a link or in a renamed folder during play, a link that's
  pointed at another game or loses its file, and one game's save as another's lock. A save keeps its
  permissions.
- Reports on up to 1,248 tins, nearly all sent wrong. Each came at once, and scrolled to its end
  with no lag.
