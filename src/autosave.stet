// Saves the game while it's played. A task of its own does the writing, so that a slow disk doesn't
// hold up the keys or the clock, and the screen only waits for it at a milestone.
import tasks
import ./game { Game }
import ./save_file { SaveFile, Trouble }
import ./save_format

// A kill may lose two seconds of a rush, and a deleted save has to be back in as long. This leaves
// the disk plenty of time.
const period = 500ms

// How often the wait for the disk is measured, and how long it may be without a warning. That's a
// beat short of two seconds, so that the warning is up by then.
const beat = 100ms
const patience = 1900ms

// Woken when a save is due, and when there's news of saving for the screen.
const needed = tasks.Notify.new()
pub const news = tasks.Notify.new()

// This changes with each mark that's finished or repainted and each part of the day, but not with
// what's half-typed or as a rush goes on.
type Milestone { seed: u64, day: Size, marks: Text, part_of_day: Int }

fn milestone(game: Game) -> Milestone {
  part_of_day = match game.phase {
    :marking(_) => 0
    :ready => 1
    :sorting(_) => 2
    :evening(_) => 3
    :payday => 4
  }

  marks = game.roster.tins.map(tin => tin.mark[..]).join(" ")
  Milestone { seed: game.seed, day: game.day, marks, part_of_day }
}

pub type Draft { contents: List<u8>, milestone: Milestone }

fn draft(game: Game) -> Draft {
  Draft { contents: save_format.encode(game), milestone: milestone(game) }
}

// This keeps the promise of two seconds. A save is due at a lag of `period`, and "Not saved" shows
// from `patience`. A save that fails cuts the lag too, since it brings a warning of its own.
type Lag {
  // How far the last save that ended may be behind the screen.
  file: Duration = 0s,
  // What that becomes when the save that's under way ends, if the game has moved on by then.
  after_save: Duration = 0s,
}

type Progress =
  | time_passed(Duration)
  | save_began
  | save_ended(is_current: Bool)  // whether its draft is still the game on the screen

fn Lag.record(edit self, progress: Progress) {
  match progress {
    :time_passed(time) => {
      was_late = @is_late()
      @file += time
      @after_save += time

      // A save that began before the warning isn't enough to catch up.
      if @is_late() and not was_late { @after_save = @file }
    }
    // A save takes the game as it is now, so it's only as old as the time that it takes.
    :save_began => @after_save = 0s
    :save_ended(is_current) => @file = if is_current { 0s } else { @after_save }
  }
}

fn Lag.is_late(self) -> Bool { @file >= patience }

pub shared port Drafts = Outbox {
  offer,
  is_holding_up,
  is_due,
  trouble,
  pass_time,
  begin_save,
  end_save,
}

// What the screen and the task that saves have to tell each other.
pub type Outbox {
  on_screen: Draft,
  // Where the game stood in the last save that ended, and why that save failed, if it did.
  last_milestone: Milestone,
  last_failure: Trouble? = none,
  lag: Lag = Lag {},
}

// For a game that's already saved.
pub fn Outbox.new(game: Game) -> Outbox {
  Outbox { on_screen: draft(game), last_milestone: milestone(game) }
}

fn Outbox.offer(edit self, take offered: Draft) {
  @on_screen = offered
  if @is_due() { needed.wake_all() }
}

fn Outbox.is_holding_up(self) -> Bool { @on_screen.milestone != @last_milestone }

fn Outbox.is_due(self) -> Bool { @is_holding_up() or @lag.file >= period }

fn Outbox.trouble(self) -> Trouble? {
  if @lag.is_late() { :no_answer } else { @last_failure }
}

fn Outbox.pass_time(edit self, time: Duration) {
  was_late = @lag.is_late()
  @lag.record(:time_passed(time))
  if @is_due() { needed.wake_all() }
  if @lag.is_late() and not was_late { news.wake_all() }
}

fn Outbox.begin_save(edit self) -> Draft {
  @lag.record(:save_began)
  @on_screen
}

fn Outbox.end_save(edit self, attempt: Draft, failure: Trouble?) {
  known = (@last_milestone, @trouble())
  (@last_milestone, @last_failure) = (attempt.milestone, failure)
  @lag.record(:save_ended(attempt == @on_screen))
  if (@last_milestone, @trouble()) != known { news.wake_all() }
}

// Call this before drawing the game. Returns why it isn't saved, if it isn't.
pub fn keep(game: Game) -> Trouble? {
  Drafts.offer(draft(game))
  _ = news.wait_until(() => not Drafts.is_holding_up())
  Drafts.trouble()
}

// Sees that the file holds what's passed to `keep`, until it's canceled.
pub fn run(edit file: SaveFile) { _ = tasks.race(() => save_when_due(edit file), keep_time) }

fn save_when_due(edit file: SaveFile) {
  loop {
    _ = needed.wait_until(() => Drafts.is_due())
    if tasks.is_canceled() { return }

    attempt = Drafts.begin_save()
    var failure: Trouble? = none
    file.refresh(attempt.contents) catch e { failure = e }
    Drafts.end_save(attempt, failure)
  }
}

fn keep_time() {
  var last = Clock.monotonic()
  while tasks.sleep(beat) is :woke {
    // After a longer gap, as for Ctrl-Z, the rush has stood still too, and the disk isn't to blame.
    now = Clock.monotonic()
    Drafts.pass_time(min(now - last, 2 * beat))
    last = now
  }
}
