// Reads the evening's screen as a player would, by what the screen itself says.
import ./address { Part }

// How many of its tins the report says are captured, for the station, the building and the floor.
pub fn scores(screen: Str, tins: Int) -> List<Int> {
  screen.lines().filter_map(line => {
    (bar, some(_)) = line.cut_text(" of {tins} tins") else return none
    (try bar.words().last()).to_int()
  })
}

// The place that the clues for this part give for a mark, or none if no clue fits it.
pub fn place_for(screen: Str, part: Part, mark: Str) -> Text? {
  explains_numbers = screen.contains("A number on its own is all of a mark's digits")
  digits = mark.bytes.filter(byte => byte.is_digit())
  for line in lines_for(screen, part) {
    if line.starts_with("Can't tell from") { break }  // The rest are marks, and = can be one.
    for clue in line.split_text("  ") {
      (pattern, some(place)) = clue.cut_text(" = ") else continue
      if explains_numbers and pattern.bytes == digits { return place }
      if fits(pattern.char_list(), mark.char_list()) { return place }
    }
  }

  none
}

// The lines beside this part's name, in the report's last section.
pub fn lines_for(screen: Str, part: Part) -> List<Text> {
  code = screen.cut_text("as another carrier would read it").1 else panic("there's no code")
  var lines = List<Text>(), name = ""
  for line in code.replace("\u{a0}", " ").lines()[1..] {
    inside = line.trim_prefix("│ ").trim_suffix("│")
    if not inside.starts_with(" ") { name = inside.cut(' ').0 }
    if name == part.title { lines.push(inside.trim_prefix(name).trim()) }
  }

  lines
}

// "· is any character, and … is any run of them."
fn fits(pattern: [Char], mark: [Char]) -> Bool {
  first = pattern.first() else return mark.is_empty()
  if first == '…' {
    return fits(pattern[1..], mark) or (not mark.is_empty() and fits(pattern, mark[1..]))
  }

  not mark.is_empty() and (first == '·' or first == mark[0]) and fits(pattern[1..], mark[1..])
}
