// The file that a game is kept in, which one running game has to itself.
import cores
import file_changes { Snapshot }
import io
import system
import tasks
import ./game { Game, new_game }
import ./save_format { Flaw }

pub type Trouble =
  | flawed(Flaw)
  | in_use
  | other_seed
  | replaced
  | linked_lock
  | no_answer
  | disk(system.FsError)

pub fn Trouble.message(self) -> LogLine {
  match self {
    :flawed(flaw) => flaw.message
    :in_use => "another running game is using it"
    :other_seed => "it holds a game that was begun with another seed"
    :replaced => "something else has been put there"
    :linked_lock => "its .lock file is a link"
    :no_answer => "the disk isn't answering"
    :disk(reason) => "{reason}"
  }
}

// Whether a save failed because something else is in its place.
pub fn Trouble.is_obstacle(self) -> Bool { self is :replaced | :disk(:is_folder | :not_file) }

// Runs `work`, and turns any way that it fails into a Trouble.
fn as_trouble<R: Owned>(work: fn() -> R fails Trouble | Flaw | io.Error) -> R fails Trouble {
  work() catch e {
    fail match e {
      Trouble(trouble) => trouble
      Flaw(flaw) => Trouble.flawed(flaw)
      io.Error(error) => Trouble.disk(error.reason)
    }
  }
}

// What the game knows of its file. `latest` is what it opened or last left there, and is none only
// until a new game's first save.
type Knowledge =
  // The latest save is safely on the disk.
  | written(latest: List<u8>)
  // There's no save yet, or one has failed. What that left may not survive a power cut, however it
  // looks.
  | needs_writing(latest: List<u8>?)
  // A save is under way, or has failed and the file hasn't been read since. It may hold either.
  | in_doubt(latest: List<u8>?, attempt: List<u8>)

fn Knowledge.latest(self) -> [u8]? {
  match self {
    :written(latest) => latest[..]
    :needs_writing(latest) | :in_doubt(latest, _) => (try latest)[..]
  }
}

// What's found in the file ends any doubt about whether an attempt replaced it.
fn Knowledge.settle(edit self, found: List<u8>?) {
  if self is :in_doubt(latest, attempt) {
    self = :needs_writing(if found == attempt { found } else { latest })
  }
}

// The claims read what's known through these two, so that they share no slip with the code.
spec fn latest_save(known: Knowledge) -> List<u8>? {
  match known {
    :written(latest) => some(latest)
    :needs_writing(latest) | :in_doubt(latest, _) => latest
  }
}

spec fn doubtful_save(known: Knowledge) -> List<u8>? {
  if known is :in_doubt(_, attempt) { some(attempt) } else { none }
}

pub type SaveFile { path: Path, lock: io.File, known: Knowledge }
  claim every method { @path.bytes == (old @path).bytes }

// Returns the game in the file, or if there's no file, begins one and saves it there. If a seed is
// asked for, the game has to have been begun with it.
pub fn open(path: Path, seed: u64?) -> (SaveFile, Game) fails Trouble {
  // Opening never replaces a file.
  claim before SaveFile.write(file, _) { file.known is :needs_writing(none) }

  // It's for this path, and no other.
  claim before SaveFile.write(file, _) { file.path.bytes == path.bytes }
  claim before take_lock(locked) { locked.bytes == path.bytes }
  claim if succeeds { result.0.path.bytes == path.bytes }

  // A first look means that no lock is left beside a file that's refused.
  check(path, seed)

  as_trouble(() => {
    lock = take_lock(path)
    if look(path) is some(found) {
      saved = game_in(found, seed)
      return (SaveFile { path, lock, known: :written(found) }, saved)
    }

    game = new_game(seed)
    var file = SaveFile { path, lock, known: :needs_writing(none) }
    file.write(save_format.encode(game))
    (file, game)
  })
}

// Fails if `open` would refuse the file for what's in it. It only reads.
pub fn check(path: Path, seed: u64?) fails Trouble {
  as_trouble(() => if look(path) is some(found) { _ = game_in(found, seed) })
}

// Writes these contents, unless they're the latest save and it's still there.
pub fn SaveFile.refresh(edit self, contents: [u8]) fails Trouble {
  is_written = @known is :written(latest) and latest == contents
  if not is_written or as_trouble(() => @reconcile()) is none { @write(contents) }
}

// Replaces the whole file with these contents, or else leaves a whole game there.
pub fn SaveFile.write(edit self, contents: [u8]) fails Trouble {
  // All that's ever replaced is this game's latest save.
  claim before Snapshot.replace_if_unchanged(seen, _, written) {
    written == contents
      and (seen.bytes is none
        or seen.bytes == latest_save(old @known)
        or seen.bytes == doubtful_save(old @known))
  }

  // Nothing is written but this file and its lock.
  claim before Snapshot.replace_if_unchanged(_, target, _) { target.bytes == (old @path).bytes }
  claim before take_lock(locked) { locked.bytes == (old @path).bytes }

  // Once a save has worked, no earlier one counts as this game's. Nothing else ever starts to.
  claim if succeeds { @known is :written(saved) and saved == contents }
  claim latest_save(@known) == latest_save(old @known)
    or (latest_save(@known) is some(saved)
      and (saved == contents or some(saved) == doubtful_save(old @known)))
  claim if doubtful_save(@known) is some(attempt) {
    attempt == contents or some(attempt) == doubtful_save(old @known)
  }

  claim if succeeds { Snapshot.replace_if_unchanged returned _ }

  as_trouble(() => {
    path = @path
    found = @reconcile()
    @keep_lock()

    @known = :in_doubt(@known.latest(), contents)
    aside(() => Snapshot { bytes: found }.replace_if_unchanged(path, contents)) catch e {
      // A save can fail after it has replaced the file. Until a look tells whether this one did, a
      // copy of either save would pass for the latest, so look at once. If the look fails too, as
      // it does when something else has been put there, its reason is the one to give.
      _ = @reconcile()
      fail e
    }

    // If the name was a link to nothing, it has only now got a file to lead to, and the save isn't
    // finished until that file is locked.
    if found is none {
      @known = :needs_writing(copy contents)
      @keep_lock()
    }

    @known = :written(contents)
  })
}

// Reads the file, and brings what the game knows up to date with it. Returns the latest save, or
// none if it's missing, and fails if something else is in its place.
fn SaveFile.reconcile(edit self) -> List<u8>? {
  path = @path
  found = aside(() => look(path)) catch Flaw(_) { fail Trouble.replaced }
  @known.settle(found)
  if found is some(contents) and @known.latest() != contents[..] { fail Trouble.replaced }
  found
}

// Lets other tasks run while `f` waits for the disk. It isn't abandoned at a cancel, since it might
// then overtake a later save.
fn aside<R: Owned, E>(f: concurrent fn() -> R fails E) -> R fails E {
  tasks.uncanceled(forever, () => cores.without_blocking(f)) catch cores.Interrupted(_) {
    panic("nothing can interrupt it")
  }
}

fn game_in(contents: [u8], seed: u64?) -> Game {
  game = save_format.decode(contents)
  if seed is some(asked) and game.seed != asked { fail Trouble.other_seed }
  game
}

// Reads the file, if there's one. A pipe, a device or a large file of another kind isn't read.
fn look(path: Path) -> List<u8>? {
  stat = try io.stat(path)
  if stat.kind is not :file {
    fail io.error(path, if stat.kind is :folder { :is_folder } else { :not_file })
  }

  file = io.open(path) catch io.Error { reason: :missing, .. } { return none }
  save_format.check_heading(file.read_exact(0, min(stat.size, save_format.heading.size)) else [])
  file.read_all()
}

// Each save puts a new file at the name, so the lock has to be on another, which is FILE.lock. A
// link shares the lock of the file that it leads to.
fn lock_path(path: Path) -> Path {
  if io.stat_no_follow(path)?.kind is some(:link) and io.stat(path) is not none {
    return system.any_path("{io.real_path(path)}.lock")
  }

  "{path}.lock"
}

fn take_lock(path: Path) -> io.File {
  claim before io.open_to_write(opened, _, _) {
    any lock_path(save) returned beside {
      save.bytes == path.bytes and opened.bytes == beside.bytes
    }
  }

  name = lock_path(path)

  // Following a link here could make a file anywhere.
  if io.stat_no_follow(name)?.kind is some(:link) { fail Trouble.linked_lock }
  lock = io.open_to_write(name, durable: false)
  lock.lock(0s) catch io.Error { reason: :busy, .. } { fail Trouble.in_use }
  lock
}

// The lock's file may have been deleted, or moved with its folder.
fn SaveFile.keep_lock(edit self) {
  path = @path
  is_held = aside(() => io.stat(lock_path(path)) is some(stat) and stat.is_same_file(@lock.stat()))
  if not is_held { @lock = aside(() => take_lock(path)) }
}
