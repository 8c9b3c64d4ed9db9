import ./samples { tin }

test "a mark is refused if any part of the address differs" {
  var roster = Roster.new()
  roster.add(tin("KL3", :kesarwadi, :lotus_mills, 3))
  expect roster.add(tin("KL3", :kesarpur, :lotus_mills, 3)) fails MarkTaken {}
  expect roster.add(tin("KL3", :kesarwadi, :laxmi_mills, 3)) fails MarkTaken {}
  expect roster.add(tin("KL3", :kesarwadi, :lotus_mills, 13)) fails MarkTaken {}
  expect roster.tins.size == 1
}

test "tins for one address may share a mark, or not" {
  var roster = Roster.new()
  roster.add(tin("KL3", :kesarwadi, :lotus_mills, 3))
  roster.add(tin(each("KL3", "X"), :kesarwadi, :lotus_mills, 3))
  expect roster.tins.size == 2
}

test "a mark is one to four capitals, digits or symbols" {
  expect Mark.of(each("K", "KL12", "#?~!")) is not none
  expect Mark.of(each("", "KLM12", "K 3", "kl3", "É", "\t")) is none
}

// A, C and the second A all go to one door, and B to the floor above.
fn neighbours() -> Roster {
  var roster = Roster.new()
  roster.add(tin("A", :kesarwadi, :lotus_mills, 3))
  roster.add(tin("B", :kesarwadi, :lotus_mills, 4))
  roster.add(tin("C", :kesarwadi, :lotus_mills, 3))
  roster.add(tin("A", :kesarwadi, :lotus_mills, 3))
  roster
}

test "a repaint changes every lid with the old mark, and nothing else" {
  var roster = neighbours()
  (mark, marks) = each(("KL3", "KL3 B C KL3"), ("C", "C B C C"), ("A", "A B C A"))
  roster.repaint("A", Mark(mark))
  expect roster.tins.map(each => each.mark).join(" ") == marks
  expect roster.tins.map(each => each.customer) == neighbours().tins.map(each => each.customer)
}

test "a repaint is refused a mark that's on a tin that goes somewhere else" {
  var roster = neighbours()
  expect roster.repaint("A", "B") fails MarkTaken {}
  expect roster.repaint("B", "C") fails MarkTaken {}
  expect roster.tins == neighbours().tins
}
