import ./samples { tin }

test "a mark is refused if any part of the address differs" {
  var roster = Roster.new()
  roster.add(tin("KL3", :kesarwadi, :lotus_mills, 3))
  expect roster.add(tin("KL3", :kesarpur, :lotus_mills, 3)) fails MarkTaken {}
  expect roster.add(tin("KL3", :kesarwadi, :laxmi_mills, 3)) fails MarkTaken {}
  expect roster.add(tin("KL3", :kesarwadi, :lotus_mills, 13)) fails MarkTaken {}
  expect roster.tins.size == 1
}

test "tins for one address may share a mark, or not" {
  var roster = Roster.new()
  roster.add(tin("KL3", :kesarwadi, :lotus_mills, 3))
  roster.add(tin(each("KL3", "X"), :kesarwadi, :lotus_mills, 3))
  expect roster.tins.size == 2
}

test "a mark is one to four capitals, digits or symbols" {
  expect Mark.of(each("K", "KL12", "#?~!")) is not none
  expect Mark.of(each("", "KLM12", "K 3", "kl3", "É", "\t")) is none
}
