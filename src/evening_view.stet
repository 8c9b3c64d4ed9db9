// The evening report's screen.
import extra/term_ui as ui
import extra/tui { Run, Style, row_width }
import ./codebook { Codebook }
import ./look
import ./report { Confusion, Outcome, Report }
import ./week { Tally, weekdays }

pub fn show(report: Report) {
  ui.panel(
    "Evening report (↑ and ↓ scroll)",
    height: :fill,
    padding: (1, 0),
    () => ui.scroll("report", () => {
      ui.label(
        "Fed {report.fed}   Wrong door {report.wrong_door}   Late {report.late.size}",
        style: look.strong,
      )
      if not report.late.is_empty() { ui.text("Still out at the bell: {report.late.join("  ")}") }

      heading("What your marks capture")
      for book in report.codebooks {
        score_bar(book.part.title, book.captured(), book.tins.size, look.part_style(book.part))
      }

      heading("Marks you confused")
      if report.confusions.is_empty() { ui.label("None. No tin took a wrong turn.") }
      for slip in report.confusions { confusion(slip) }

      heading("Your code, as another carrier would read it")
      ui.with_size(height: :fit, (columns, _) => {
        for book in report.codebooks { clues(book, columns) }
      })

      legend(report.codebooks)
    }),
  )
}

pub fn show_payday(tallies: [Tally]) {
  total = Tally.total(tallies)
  ui.panel("Payday", height: :fill, gap: 1, padding: (3, 1), () => {
    for index, day in tallies { score_bar(weekdays[index], day.fed, day.tins, look.brass) }
    ui.label("You fed {total.fed} of {total.tins}, and earned Rs {total.rupees().with_commas()}.")
    ui.label(total.reputation(), style: look.strong)
    ui.label("Your customers and their marks will all be back on Monday.", style: look.faint)
  })
}

fn heading(title: Str) {
  ui.label("")
  ui.label(title, style: look.heading)
}

fn score_bar(name: Str, score: Size, tins: Size, style: Style) {
  ui.row(gap: 1, () => {
    ui.label(name, width: :fixed(look.entry_indent - 1))
    ui.progress_bar(score, tins, style: style, width: :fixed(40))
    ui.label("{score} of {tins} tins")
  })
}

// Text that's left to wrap can break beside a … or a ·, which changes what a clue says. So this
// starts a new line itself, before any clue that wouldn't fit.
fn clues(book: Codebook, columns: Size) {
  gap = "  "
  var runs = List<Run>(), column = look.entry_indent
  for clue in book.clues {
    whole = [
      Run { text: clue.pattern.title(), style: look.part_style(book.part) },
      Run { text: look.unbroken(" = {clue.meaning.title()}") },
    ]
    if column + row_width(whole) > columns {
      runs.push(Run { text: "\n" })
      column = look.entry_indent
    }

    runs.extend(whole)
    runs.push(Run { text: gap })
    column += row_width(whole) + gap.size
  }

  unread = book.unread()
  if book.clues.is_empty() {
    runs.push(Run { text: "No pattern found.", style: look.bad })
  } else if not unread.is_empty() {
    runs.push(Run { text: "\nCan't tell from {unread.join(" ")}", style: look.bad })
  }

  look.entry(book.part.title, runs)
}

// Explains every way of writing a pattern that the clues use.
fn legend(books: [Codebook]) {
  if books.any(book => book.clues.any(clue => clue.pattern.spot is :number)) {
    ui.label(
      "A number on its own is all of a mark's digits: 12 fits K12, but not 123.",
      style: look.faint,
    )
  }

  ui.label("The first match wins. · is any character, and … is any run of them.", style: look.faint)
}

fn confusion(slip: Confusion) {
  lookalike = if slip.lookalike is some(other) { " with {other}" } else { "" }
  ui.styled_text([
    Run { text: "{slip.mark}{lookalike}".pad_end(16), style: look.strong },
    Run { text: "sent to {slip.sent.title()}, not " },
    Run { text: slip.wanted.title(), style: look.part_style(slip.wanted.part()) },
    Run { text: " ({ending(slip.outcome)})", style: look.faint },
  ])
}

table ending(outcome: Outcome) -> Str {
  :fed        => "put right"
  :wrong_door => "wrong door"
  :late       => "late"
}
