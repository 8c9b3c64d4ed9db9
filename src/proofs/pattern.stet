// Why a pattern's title means just what the pattern does.
part of pattern

spec fn dots(count: Int) -> [u8] { "·".bytes.repeat(count) }

proof fn reads_dots(count: Int, rest: [u8], mark: [u8]) {
  require count >= 0
  decreases count
  claim reads_as(dots(count) + rest, mark) == (count <= mark.size and reads_as(rest, mark[count..]))

  if count > 0 {
    dot_first(count)
    if mark.size > 0 { reads_dots(count - 1, rest, mark[1..]) }
  }
}

proof fn reads_text(text: [u8], rest: [u8], mark: [u8]) {
  require text.is_ascii()
  claim reads_as(text + rest, mark)
    == (appears_at(mark, text, 0) and reads_as(rest, mark[text.size..]))

  if text.size > 0 and mark.size > 0 { reads_text(text[1..], rest, mark[1..]) }
}

proof fn reads_run(rest: [u8], mark: [u8]) {
  claim reads_as("…".bytes + rest, mark)
    == any start in 0..=mark.size { reads_as(rest, mark[start..]) }

  if mark.size > 0 { reads_run(rest, mark[1..]) }
}

proof fn dot_first(count: Int) {
  require count > 0
  decreases count
  claim dots(count) == "·".bytes + dots(count - 1)

  if count > 1 { dot_first(count - 1) }
}

proof fn reads_from_start(skipped: Int, text: [u8], mark: [u8]) {
  require skipped >= 0, text.is_ascii()
  claim reads_as(dots(skipped) + text + "…".bytes, mark) == appears_at(mark, text, skipped)

  reads_dots(skipped, text + "…".bytes, mark)
  if skipped <= mark.size {
    reads_text(text, "…", mark[skipped..])
    if skipped + text.size <= mark.size { reads_run([], mark[skipped + text.size..]) }
  }
}

proof fn reads_between(before: Int, text: [u8], after: Int, mark: [u8]) {
  require before >= 0, after >= 0, text.is_ascii()
  claim reads_as(dots(before) + text + dots(after), mark)
    == (mark.size == before + text.size + after and appears_at(mark, text, before))

  reads_dots(before, text + dots(after), mark)
  if before <= mark.size {
    reads_text(text, dots(after), mark[before..])
    if before + text.size <= mark.size { reads_dots(after, [], mark[before + text.size..]) }
  }
}

proof fn reads_from_end(text: [u8], skipped: Int, mark: [u8]) {
  require skipped >= 0, text.is_ascii()
  claim reads_as("…".bytes + text + dots(skipped), mark)
    == appears_at(mark, text, mark.size - skipped - text.size)

  reads_between(0, text, skipped, mark)
  if mark.size > 0 { reads_from_end(text, skipped, mark[1..]) }
}

proof fn reads_anywhere(text: [u8], mark: [u8]) {
  require text.is_ascii()
  claim reads_as("…".bytes + text + "…".bytes, mark)
    == any start in 0..=mark.size { appears_at(mark, text, start) }

  reads_from_start(0, text, mark)
  if mark.size > 0 {
    reads_anywhere(text, mark[1..])
    prove every start in 1..=mark.size {
      appears_at(mark, text, start) == appears_at(mark[1..], text, start - 1)
    }
  }
}

proof fn reads_title(pattern: Pattern, mark: [u8]) {
  claim match pattern.spot {
    :number => true
    :from_start(skipped) =>
      reads_as(dots(skipped) + pattern.text.bytes + "…".bytes, mark) == pattern.fits(mark)
    :from_end(skipped) =>
      reads_as("…".bytes + pattern.text.bytes + dots(skipped), mark) == pattern.fits(mark)
    :anywhere => reads_as("…".bytes + pattern.text.bytes + "…".bytes, mark) == pattern.fits(mark)
    :between(before, after) =>
      reads_as(dots(before) + pattern.text.bytes + dots(after), mark) == pattern.fits(mark)
  }

  match pattern.spot {
    :number => {}
    :from_start(skipped) => reads_from_start(skipped, pattern.text, mark)
    :from_end(skipped) => reads_from_end(pattern.text, skipped, mark)
    :anywhere => reads_anywhere(pattern.text, mark)
    :between(before, after) => reads_between(before, pattern.text, after, mark)
  }
}
