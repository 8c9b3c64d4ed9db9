import file_details
import system { FakeDisk }
import ./game { is_same }
import /test/autoplay { game_on }

with Fs, Disk, FileInfo, FileControl = FakeDisk.new()

fn saved(day: Int) -> List<u8> { save_format.encode(game_on(day, 5)) }

fn open_file(path: Path) -> SaveFile { open(path, 5).0 }

test "a missing file begins a new game, which is saved at once" {
  seed: u64? = each(none, 5)
  if seed is none { Random.below.answer_next(5) }
  (_, game) = open("a", seed)
  expect is_same(game, Game.new(5)) and io.read("a") == saved(1)
}

test "a saved game carries on, unless another seed is asked for" {
  io.save("a", saved(2))
  expect open("a", 6) fails Trouble.other_seed
  expect io.list_names(".") == ["a"]
  expect is_same(open("a", each(none, 5)).1, game_on(2, 5))
  expect io.read("a") == saved(2)
}

test "a file that's no good is left as it was, with nothing beside it" {
  good = saved(1)
  contents: List<u8> = each([], copy "hello".bytes, copy good[..good.size - 1])
  io.save("a", contents)
  expect open_file("a") fails Trouble.flawed(_)
  expect io.read("a") == contents and io.list_names(".") == ["a"]
}

test "a folder, a missing folder and a file that can't be read or created are refused" {
  io.make_folders("d")
  io.save("secret", saved(1))
  Fs.denied = ["secret"]
  expect open_file("d") fails Trouble.disk(:is_folder)
  expect open_file("e/a") fails Trouble.disk(:missing)
  expect open_file("secret") fails Trouble.disk(:denied)
  Fs.free_bytes = 0
  expect open_file("d/a") fails Trouble.disk(:full)
  expect not io.exists("d/a")
}

test "a file is in use, by any name, until its game ends" {
  file_details.make_symlink("a", "link")
  var first = open_file(each("a", "link"))
  for day in 1..=2 {
    expect open_file("a") fails Trouble.in_use
    expect open_file("./a") fails Trouble.in_use
    expect open_file("link") fails Trouble.in_use
    first.write(saved(day))
  }

  _ = open_file("b")
  _ = take first
  expect open("a", none).1.day == 2
}

test "a link in the lock's place isn't followed" {
  file_details.make_symlink(each("other", "other.lock"), "a.lock")
  expect open_file("a") fails Trouble.linked_lock
  expect io.list_names(".") == ["a.lock"]
}

test "a save doesn't replace what somebody else has put there" {
  var file = open_file("a")
  other: List<u8> = each(saved(3), copy "hello".bytes)
  io.save("a", other)
  expect file.write(saved(2)) fails Trouble.replaced
  expect io.read("a") == other
}

// There are few of these, so that what I put there is often what the game saved, or tried to.
type Day = Int where 1 <= it <= 3

type Step = save(Day) | failing_save(Day, u8) | put(Day) | delete

test "a save replaces an exact copy of the latest one, and nothing else" (steps: List<Step>) {
  run_as_written()  // The steps say when the disk fails.
  games = [saved(1), saved(2), saved(3)]
  var file = open_file("a"), latest = games[0]
  for step in steps {
    if step is :put(day) { io.save("a", games[day - 1]) }
    if step is :delete { io.remove("a") }
    if step is :failing_save(_, changes) { Fs.failing_changes = [changes % 8] }
    :save(day) | :failing_save(day, _) = step else continue

    found = file_changes.snapshot("a").bytes
    var trouble: Trouble? = none
    file.write(games[day - 1]) catch e { trouble = e }
    Fs.failing_changes = []
    left = file_changes.snapshot("a").bytes
    if found is some(mine) and mine != latest {
      expect trouble == :replaced and left == found
    } else {
      if step is :save(_) { expect trouble is none and left == games[day - 1] }
      if left is some(written) { latest = written }
    }
  }
}

test "a game whose folder is deleted and made again is saved there, and is still in use" {
  io.make_folders("d")
  var file = open_file("d/a")
  io.remove_tree("d")
  expect file.write(saved(2)) fails Trouble.disk(:missing)
  io.make_folders("d")
  file.write(saved(2))
  expect io.read("d/a") == saved(2)
  expect open_file("d/a") fails Trouble.in_use
}

test "wherever a save fails, a whole game stays, and the next save works" {
  var file = open_file("a")
  Fs.failing_changes = [each(0..8)]
  file.write(saved(2)) catch _ {}
  expect [saved(1), saved(2)].has(io.read("a"))
  Fs.failing_changes = []
  file.write(saved(3))
  expect io.read("a") == saved(3)
}

test "wherever a save fails, trying it again makes it last through a power cut" {
  var file = open_file("a")
  Fs.failing_changes = [each(0..8)]
  file.refresh(saved(2)) catch _ {}
  Fs.failing_changes = []
  file.refresh(saved(2))
  _ = take file
  Disk.restart(each(0..10))
  expect io.read("a") == saved(2)
}

test "wherever the power fails in a save, a whole game stays" {
  var file = open_file("a")
  Disk.power_loss_after = each(0..8)
  file.write(saved(2)) catch _ {}
  _ = take file
  Disk.restart(each(0..10))
  expect [saved(1), saved(2)].has(io.read("a"))
}
