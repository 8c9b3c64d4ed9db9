// Saves the game while it's played. A task of its own does the writing, so that a slow disk doesn't
// hold up the keys or the clock, and the screen only waits for it at a milestone.
import tasks
import ./game { Game }
import ./save_file { SaveFile, Trouble }
import ./save_format

// A kill may lose two seconds of a rush, and a deleted save has to be back in as long. This leaves
// the disk plenty of time.
const period = 500ms

// How often the wait for the disk is measured, and how long it may be without a warning. That's a
// beat short of two seconds, so that the warning is up by then.
const beat = 100ms
const patience = 1900ms

// Woken when a save is due, and when there's news of saving for the screen.
const needed = tasks.Notify.new()
pub const news = tasks.Notify.new()

// This changes with each mark that's finished or repainted and each part of the day, but not with
// what's half-typed or as a rush goes on.
type Milestone { seed: u64, day: Size, marks: Text, part_of_day: Int }

fn milestone(game: Game) -> Milestone {
  part_of_day = match game.phase {
    :marking(_) => 0
    :ready => 1
    :sorting(_) => 2
    :evening(_) => 3
    :payday => 4
  }

  marks = game.roster.tins.map(tin => tin.mark[..]).join(" ")
  Milestone { seed: game.seed, day: game.day, marks, part_of_day }
}

pub type Draft { contents: List<u8>, milestone: Milestone }

fn draft(game: Game) -> Draft {
  Draft { contents: save_format.encode(game), milestone: milestone(game) }
}

pub shared port Drafts = Outbox { offer, is_holding_up, is_due, trouble, age, next, finish }

pub type Outbox {
  latest: Draft,
  // Of the last save that ended.
  tried: Milestone,
  failure: Trouble? = none,
  // How far out of date that save may be, and the one that's under way.
  lag: Duration = 0s,
  next_lag: Duration = 0s,
}

// For a game that's already saved.
pub fn Outbox.new(game: Game) -> Outbox { Outbox { latest: draft(game), tried: milestone(game) } }

fn Outbox.offer(edit self, take offered: Draft) {
  @latest = offered
  if @is_due() { needed.wake_all() }
}

fn Outbox.is_holding_up(self) -> Bool { @latest.milestone != @tried }

fn Outbox.is_due(self) -> Bool { @is_holding_up() or @lag >= period }

fn Outbox.is_late(self) -> Bool { @lag >= patience }

fn Outbox.trouble(self) -> Trouble? {
  if @is_late() { :no_answer } else { @failure }
}

fn Outbox.age(edit self, time: Duration) {
  was_late = @is_late()
  @lag += time
  @next_lag += time
  if @is_due() { needed.wake_all() }
  if @is_late() and not was_late {
    @next_lag = @lag  // A save from before the warning isn't enough to catch up.
    news.wake_all()
  }
}

fn Outbox.next(edit self) -> Draft {
  @next_lag = 0s
  @latest
}

fn Outbox.finish(edit self, tried: Draft, failure: Trouble?) {
  known = (@tried, @trouble())
  (@tried, @failure) = (tried.milestone, failure)
  @lag = if tried == @latest { 0s } else { @next_lag }
  if (@tried, @trouble()) != known { news.wake_all() }
}

// Call this before drawing the game. Returns why it isn't saved, if it isn't.
pub fn keep(game: Game) -> Trouble? {
  Drafts.offer(draft(game))
  _ = news.wait_until(() => not Drafts.is_holding_up())
  Drafts.trouble()
}

// Sees that the file holds what's passed to `keep`, until it's canceled.
pub fn run(edit file: SaveFile) { _ = tasks.race(() => save_when_due(edit file), keep_time) }

fn save_when_due(edit file: SaveFile) {
  loop {
    _ = needed.wait_until(() => Drafts.is_due())
    if tasks.is_canceled() { return }

    next = Drafts.next()
    var failure: Trouble? = none
    file.refresh(next.contents) catch e { failure = e }
    Drafts.finish(next, failure)
  }
}

fn keep_time() {
  var last = Clock.monotonic()
  while tasks.sleep(beat) is :woke {
    // After a longer gap, as for Ctrl-Z, the rush has stood still too, and the disk isn't to blame.
    now = Clock.monotonic()
    Drafts.age(min(now - last, 2 * beat))
    last = now
  }
}
