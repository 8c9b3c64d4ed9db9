// The file that a game is kept in, which one running game has to itself.
import cores
import file_changes { Snapshot }
import io
import system
import tasks
import ./game { Game }
import ./save_format { Flaw }

pub type Trouble =
  | flawed(Flaw)
  | in_use
  | other_seed
  | replaced
  | linked_lock
  | no_answer
  | disk(system.FsError)

pub fn Trouble.message(self) -> LogLine {
  match self {
    :flawed(flaw) => flaw.message
    :in_use => "another running game is using it"
    :other_seed => "it holds a game that was begun with another seed"
    :replaced => "something else has been put there"
    :linked_lock => "its .lock file is a link"
    :no_answer => "the disk isn't answering"
    :disk(reason) => "{reason}"
  }
}

// Whether a save failed because something else is in its place.
pub fn Trouble.is_obstacle(self) -> Bool { self is :replaced | :disk(:is_folder | :not_file) }

pub type SaveFile {
  path: Path,
  lock: io.File,
  // What this game opened, or last left in the file.
  latest: List<u8>?,
  // A save that fails may still have replaced the file, so it's kept here until a look has told.
  in_doubt: List<u8>? = none,
  // What a failed save left may not survive a power cut, however it looks.
  needs_writing: Bool = false,
}
  claim every method { @path.bytes == (old @path).bytes }

// Returns the game in the file, or if there's no file, saves `fresh` there and returns that. With
// `same_seed`, the game has to have been begun with fresh's seed.
pub fn open(path: Path, fresh: Game, same_seed: Bool) -> (SaveFile, Game) fails Trouble {
  // Opening never replaces a file.
  claim before SaveFile.write(file, _) { file.latest is none and file.in_doubt is none }

  // It's for this path, and no other.
  claim before SaveFile.write(file, _) { file.path.bytes == path.bytes }
  claim before take_lock(locked) { locked.bytes == path.bytes }
  claim if succeeds { result.0.path.bytes == path.bytes }

  or_refuse(() => {
    // A first look means that no lock is left beside a file that's refused.
    check(path, fresh, same_seed)

    lock = take_lock(path)
    found = look(path)
    game = game_in(found, fresh, same_seed)
    var file = SaveFile { path, lock, latest: found }
    if found is none { file.write(save_format.encode(game)) }
    (file, game)
  })
}

// Fails if `open` would refuse the file for what's in it. It only reads.
pub fn check(path: Path, fresh: Game, same_seed: Bool) fails Trouble {
  _ = or_refuse(() => game_in(look(path), fresh, same_seed))
}

fn or_refuse<R: Owned>(f: fn() -> R fails Trouble | Flaw | io.Error) -> R fails Trouble {
  f() catch e {
    fail match e {
      Trouble(trouble) => trouble
      Flaw(flaw) => Trouble.flawed(flaw)
      io.Error(error) => Trouble.disk(error.reason)
    }
  }
}

// Writes these contents, unless they're the latest save and it's still there.
pub fn SaveFile.refresh(edit self, contents: [u8]) fails Trouble {
  is_written = not @needs_writing and @latest is some(saved) and saved == contents
  if not is_written or @find_own() is none { @write(contents) }
}

// Replaces the whole file with these contents, or else leaves a whole game there.
pub fn SaveFile.write(edit self, contents: [u8]) fails Trouble {
  // All that's ever replaced is this game's latest save.
  claim before Snapshot.replace_if_unchanged(seen, _, written) {
    written == contents
      and (seen.bytes is none or seen.bytes == old @latest or seen.bytes == old @in_doubt)
  }

  // Nothing is written but this file and its lock.
  claim before Snapshot.replace_if_unchanged(_, target, _) { target.bytes == (old @path).bytes }
  claim before take_lock(locked) { locked.bytes == (old @path).bytes }

  // Once a save has worked, no earlier one counts as this game's. Nothing else ever starts to.
  claim if succeeds {
    @latest is some(saved) and saved == contents and @in_doubt is none
  }

  claim @latest == old @latest
    or (@latest is some(saved) and (saved == contents or @latest == old @in_doubt))
  claim if @in_doubt is some(tried) { tried == contents or @in_doubt == old @in_doubt }
  claim if succeeds { Snapshot.replace_if_unchanged returned _ }

  {
    path = @path
    found = @find_own()
    @keep_lock()

    @in_doubt = copy contents
    @needs_writing = true
    aside(() => Snapshot { bytes: found }.replace_if_unchanged(path, contents)) catch e {
      _ = @find_own()
      fail e
    }

    @latest = @in_doubt.take()

    // If the name was a link to nothing, it has only now got a file to lead to.
    if found is none { @keep_lock() }
    @needs_writing = false
  } catch e {
    fail match e {
      Trouble(trouble) => trouble
      io.Error(error) => Trouble.disk(error.reason)
    }
  }
}

// Returns the latest save, or none if it's missing, and fails if something else is in its place.
fn SaveFile.find_own(edit self) -> List<u8>? fails Trouble {
  path = @path
  found = aside(() => look(path)) catch e {
    fail match e {
      Flaw(_) => Trouble.replaced
      io.Error(error) => Trouble.disk(error.reason)
    }
  }

  tried = @in_doubt.take()
  if found is none { return none }
  if found == tried { @latest = tried }
  if found != @latest { fail Trouble.replaced }
  found
}

// Lets other tasks run while `f` waits for the disk. It isn't abandoned at a cancel, since it might
// then overtake a later save.
fn aside<R: Owned, E>(f: concurrent fn() -> R fails E) -> R fails E {
  tasks.uncanceled(forever, () => cores.without_blocking(f)) catch cores.Interrupted(_) {
    panic("nothing can interrupt it")
  }
}

fn game_in(found: List<u8>?, fresh: Game, same_seed: Bool) -> Game {
  game = save_format.decode(found else return fresh)
  if same_seed and game.seed != fresh.seed { fail Trouble.other_seed }
  game
}

// Reads the file, if there's one. A pipe, a device or a large file of another kind isn't read.
fn look(path: Path) -> List<u8>? {
  stat = try io.stat(path)
  if stat.kind is not :file {
    fail io.error(path, if stat.kind is :folder { :is_folder } else { :not_file })
  }

  file = io.open(path) catch io.Error { reason: :missing, .. } { return none }
  save_format.check_heading(file.read_exact(0, min(stat.size, save_format.heading.size)) else [])
  file.read_all()
}

// Each save puts a new file at the name, so the lock has to be on another, which is FILE.lock. A
// link shares the lock of the file that it leads to.
fn lock_path(path: Path) -> Path {
  if io.stat_no_follow(path)?.kind is some(:link) and io.stat(path) is not none {
    return system.any_path("{io.real_path(path)}.lock")
  }

  "{path}.lock"
}

fn take_lock(path: Path) -> io.File {
  claim before io.open_to_write(opened, _, _) {
    any lock_path(save) returned beside {
      save.bytes == path.bytes and opened.bytes == beside.bytes
    }
  }

  name = lock_path(path)

  // Following a link here could make a file anywhere.
  if io.stat_no_follow(name)?.kind is some(:link) { fail Trouble.linked_lock }
  lock = io.open_to_write(name, durable: false)
  lock.lock(0s) catch io.Error { reason: :busy, .. } { fail Trouble.in_use }
  lock
}

// The lock's file may have been deleted, or moved with its folder.
fn SaveFile.keep_lock(edit self) {
  path = @path
  is_held = aside(() => io.stat(lock_path(path)) is some(stat) and stat.is_same_file(@lock.stat()))
  if not is_held { @lock = aside(() => take_lock(path)) }
}
