// Things that several marks can have in common, such as starting with K.
part proofs/pattern

import ./roster { Mark }

pub type Spot =
  | number  // all of the mark's digits, which tells 2 from 12
  | from_start(skipped: Size)
  | from_end(skipped: Size)
  | anywhere
  | between(before: Size, after: Size)  // all but this many characters at the start and the end

pub data Pattern { spot: Spot, text: Text } where text.is_ascii()

// Where a pattern looks, apart from what it looks for. A number can have any size.
pub data Shape { spot: Spot, size: Size? }

pub fn Pattern.shape(self) -> Shape {
  Shape { spot: @spot, size: if @spot is :number { none } else { @text.size } }
}

// 1 if the pattern counts from the start of a mark, -1 if from the end, and otherwise 0.
pub fn Pattern.direction(self) -> Int {
  match @spot {
    :from_start(_) => 1
    :from_end(_) => -1
    :number | :anywhere | :between(_, _) => 0
  }
}

// Whether a mark really has this pattern.
pub spec fn Pattern.fits(self, mark: [u8]) -> Bool {
  match @spot {
    :number => mark.filter(byte => '0' <= byte <= '9') == @text.bytes
    :from_start(skipped) => appears_at(mark, @text, skipped)
    :from_end(skipped) => appears_at(mark, @text, mark.size - skipped - @text.size)
    :anywhere => any start in 0..=mark.size { appears_at(mark, @text, start) }
    :between(before, after) =>
      mark.size == before + @text.size + after and appears_at(mark, @text, before)
  }
}

pub fn Pattern.matches(self, mark: Str) -> Bool {
  claim result == @fits(mark)

  match @spot {
    :number => digits(mark) == @text
    :from_start(skipped) => skipped <= mark.size and mark.bytes[skipped..].starts_with(@text)
    :from_end(skipped) =>
      skipped <= mark.size and mark.bytes[..mark.size - skipped].ends_with(@text)
    :anywhere => mark.contains(@text)
    :between(before, after) =>
      before + after <= mark.size and mark.bytes[before..mark.size - after] == @text.bytes
  }
}

// The screen's legend: "· is any character, and … is any run of them."
spec fn reads_as(title: [u8], mark: [u8]) -> Bool {
  decreases title.size + mark.size

  if title.is_empty() { return mark.is_empty() }
  if title.starts_with("…") {
    return reads_as(title["…".size..], mark) or (mark.size > 0 and reads_as(title, mark[1..]))
  }

  if mark.is_empty() { return false }
  if title.starts_with("·") { return reads_as(title["·".size..], mark[1..]) }
  title[0] == mark[0] and reads_as(title[1..], mark[1..])
}

pub fn Pattern.title(self) -> Text {
  // By the legend, it stands for just the marks that have the pattern. A number on its own has a
  // legend of its own.
  claim if @spot is :number {
    result == @text
  } else {
    every mark: Mark { reads_as(result, mark) == @fits(mark) }
  } by {
    prove every mark: Mark { @spot is :number or reads_as(result, mark) == @fits(mark) } by {
      reads_title(self, mark)
    }
  }

  match @spot {
    :number => @text
    :from_start(skipped) => "{"·".repeat(skipped)}{@text}…"
    :from_end(skipped) => "…{@text}{"·".repeat(skipped)}"
    :anywhere => "…{@text}…"
    :between(before, after) => "{"·".repeat(before)}{@text}{"·".repeat(after)}"
  }
}

// The patterns to guess from in a mark, starting with those that a person is likeliest to have
// meant.
pub fn patterns_in(mark: Mark) -> List<Pattern> {
  var found = List<Pattern>()
  if not digits(mark).is_empty() { found.push(Pattern { spot: :number, text: digits(mark) }) }

  var pieces = List<(Size, Size)>()
  for start in 0..mark.size {
    for end in start + 1..=mark.size { pieces.push((start, end)) }
  }

  for (start, end) in pieces {
    found.push(Pattern { spot: :from_start(start), text: mark[start..end] })
  }

  for (start, end) in pieces {
    found.push(Pattern { spot: :from_end(mark.size - end), text: mark[start..end] })
  }

  for (start, end) in pieces {
    found.push_unique(Pattern { spot: :anywhere, text: mark[start..end] })
  }

  found
}

fn digits(mark: Str) -> Text { mark.bytes.filter(byte => byte.is_digit()).utf8_lossy() }
