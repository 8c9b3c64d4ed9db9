test "a pattern matches just the marks that it can be found in" {
  marks: List<Mark> = ["K", "KK", "KL2", "KL12", "2LK", "1K2", "TKL", "#?"]
  for source in marks {
    for pattern in patterns_in(source) {
      for mark in marks {
        expect pattern.matches(mark) == patterns_in(mark).has(pattern)
      }
    }
  }
}

expect patterns_in("K2").map(pattern => pattern.title()).join(" ")
  == "2 K… K2… ·2… …K· …K2 …2 …K… …K2… …2…"
