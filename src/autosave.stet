// Saves the game while it's played. A task of its own does the writing, so that a slow disk doesn't
// hold up the keys or the clock, and the screen only waits for it at a milestone.
import tasks
import ./game { Game }
import ./save_file { SaveFile, Trouble }
import ./save_format

// A kill may lose two seconds of a rush, and a deleted save has to be back in as long. This leaves
// the disk plenty of time.
const period = 500ms

// Woken when a milestone is waiting to be saved, and when a save has ended with news for the
// screen.
const needed = tasks.Notify.new()
pub const ended = tasks.Notify.new()

// This changes with each mark that's finished or repainted and each part of the day, but not with
// what's half-typed or as a rush goes on.
type Milestone { seed: u64, day: Size, marks: Text, part_of_day: Int }

fn milestone(game: Game) -> Milestone {
  part_of_day = match game.phase {
    :marking(_) => 0
    :ready => 1
    :sorting(_) => 2
    :evening(_) => 3
    :payday => 4
  }

  marks = game.roster.tins.map(tin => tin.mark[..]).join(" ")
  Milestone { seed: game.seed, day: game.day, marks, part_of_day }
}

pub type Draft { contents: List<u8>, milestone: Milestone }

fn draft(game: Game) -> Draft {
  Draft { contents: save_format.encode(game), milestone: milestone(game) }
}

pub shared port Drafts = Outbox { offer, is_holding_up, trouble, next, finish }

pub type Outbox {
  latest: Draft,
  // Of the last save that ended.
  tried: Milestone,
  failure: Trouble? = none,
}

// For a game that's already saved.
pub fn Outbox.new(game: Game) -> Outbox { Outbox { latest: draft(game), tried: milestone(game) } }

fn Outbox.offer(edit self, take offered: Draft) {
  @latest = offered
  if @is_holding_up() { needed.wake_all() }
}

fn Outbox.is_holding_up(self) -> Bool { @latest.milestone != @tried }

fn Outbox.trouble(self) -> Trouble? { @failure }

fn Outbox.next(self) -> Draft { @latest }

fn Outbox.finish(edit self, tried: Milestone, failure: Trouble?) {
  if (tried, failure) == (@tried, @failure) { return }
  (@tried, @failure) = (tried, failure)
  ended.wake_all()
}

// Call this before drawing the game. Returns why it isn't saved, if it isn't.
pub fn keep(game: Game) -> Trouble? {
  Drafts.offer(draft(game))
  _ = ended.wait_until(() => not Drafts.is_holding_up())
  Drafts.trouble()
}

// Sees that the file holds what's passed to `keep`, until it's canceled.
pub fn run(edit file: SaveFile) {
  loop {
    _ = needed.wait_until(period, () => Drafts.is_holding_up())
    if tasks.is_canceled() { return }

    next = Drafts.next()
    var failure: Trouble? = none
    file.refresh(next.contents) catch e { failure = e }
    Drafts.finish(next.milestone, failure)
  }
}
