// The evening report's screen.
import extra/term_ui as ui
import extra/tui { Run }
import ./codebook { Codebook }
import ./look
import ./report { Confusion, Outcome, Report }

pub fn show(report: Report) {
  ui.panel("Evening report", height: :fill, padding: (1, 0), () => ui.scroll("report", () => {
    ui.label(
      "Fed {report.fed}   Wrong door {report.wrong_door}   Late {report.late.size}",
      style: look.strong,
    )
    if not report.late.is_empty() { ui.text("Still out at the bell: {report.late.join("  ")}") }

    heading("What your marks capture")
    for book in report.codebooks { capture_bar(book) }

    heading("Marks you confused")
    if report.confusions.is_empty() { ui.label("None. No tin took a wrong turn.") }
    for slip in report.confusions { confusion(slip) }

    heading("Your code, as another carrier would read it")
    for book in report.codebooks { clues(book) }
    ui.label(
      "The first match wins. · is any character, and … is any run of them.",
      style: look.faint,
    )
  }))
}

fn heading(title: Str) {
  ui.label("")
  ui.label(title, style: look.heading)
}

fn capture_bar(book: Codebook) {
  ui.row(gap: 1, () => {
    ui.label(book.part.title, width: :fixed(look.entry_indent - 1))
    ui.progress_bar(
      book.captured(),
      book.tins.size,
      style: look.part_style(book.part),
      width: :fixed(40),
    )
    ui.label("{book.captured()} of {book.tins.size} tins")
  })
}

fn clues(book: Codebook) {
  var runs = List<Run>()
  for clue in book.clues {
    runs.push(Run { text: clue.pattern.title(), style: look.part_style(book.part) })
    runs.push(Run { text: "{look.unbroken(" {clue.meaning.title()}")}  " })
  }

  unread = book.unread()
  if book.clues.is_empty() {
    runs.push(Run { text: "No pattern found.", style: look.bad })
  } else if not unread.is_empty() {
    runs.push(Run {
      text: "{look.unbroken("Can't tell from")} {unread.join(" ")}",
      style: look.bad,
    })
  }

  look.entry(book.part.title, runs)
}

fn confusion(slip: Confusion) {
  lookalike = if slip.lookalike is some(other) { " with {other}" } else { "" }
  ui.styled_text([
    Run { text: "{slip.mark}{lookalike}".pad_end(16), style: look.strong },
    Run { text: "sent to {slip.sent.title()}, not " },
    Run { text: slip.wanted.title(), style: look.part_style(slip.wanted.part()) },
    Run { text: " ({ending(slip.outcome)})", style: look.faint },
  ])
}

table ending(outcome: Outcome) -> Str {
  :fed        => "put right"
  :wrong_door => "wrong door"
  :late       => "late"
}
