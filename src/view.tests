// These tests play the game by its keys, and read its screen.

type Player { game: Game, session: ui.Session }

fn Player.new(seed: u64 = 1) -> Player {
  Player { game: Game.new(seed), session: ui.Session.new((80, 24)) }
}

// Types the keys, and returns the text on the screen.
fn Player.press(edit self, keys: Str) -> Text {
  @session.send_keys(keys, uses_alt: false)
  edit game = @game
  @session.render((edit provider) => with ui.View = edit provider { show(edit game) }).text()
}

fn Player.marks(self) -> Text { @game.roster.tins.map(tin => tin.mark).join(" ") }

test "each tin is for the address that was on the screen when it was marked" (seed: u64) {
  var player = Player.new(seed)
  for index in 0..4 {
    screen = player.press("{index}")
    _ = player.press("\r")
    door = player.game.roster.tins[index].customer.address
    expect screen.contains("Station     {door.station.title} ")
    expect screen.contains("Building    {door.building.title} ")
    expect screen.contains("Floor       floor {door.floor} ")
  }

  expect player.game.phase is :ready
}

test "a lid takes four characters, in capitals, and Backspace rubs one out" {
  var player = Player.new()
  expect player.press("q#1").contains("Q # 1 ·")
  expect player.press("2x").contains("no more room")
  expect not player.press("\x7f3\r").contains("no more room")
  expect player.marks() == "Q#13"
}

test "a lid can't be left blank, or marked with what can't be painted" {
  var player = Player.new()
  expect player.press(each(" ", "é", "क")).contains("Marks are made of")
  expect player.press("\x7f\r").contains("needs a mark") and player.marks() == ""
}

test "a mark that's taken stays on the lid, to be changed" {
  var player = Player.new()
  expect player.press("KL\rkl\r").contains("already on a tin")
  _ = player.press("2\r")
  expect player.marks() == "KL KL2"
}
