// The evening report's screen.
import extra/term_ui as ui
import extra/tui { Run }
import ./look
import ./report { Confusion, Outcome, Report }

pub fn show(report: Report) {
  ui.panel("Evening report", height: :fill, padding: (1, 0), () => ui.scroll("report", () => {
    ui.label(
      "Fed {report.fed}   Wrong door {report.wrong_door}   Late {report.late.size}",
      style: look.strong,
    )
    if not report.late.is_empty() { ui.text("Still out at the bell: {report.late.join("  ")}") }

    heading("Marks you confused")
    if report.confusions.is_empty() { ui.label("None. No tin took a wrong turn.") }
    for slip in report.confusions { confusion(slip) }
  }))
}

fn heading(title: Str) {
  ui.label("")
  ui.label(title, style: look.heading)
}

fn confusion(slip: Confusion) {
  lookalike = if slip.lookalike is some(other) { " with {other}" } else { "" }
  ui.styled_text([
    Run { text: "{slip.mark}{lookalike}".pad_end(16), style: look.strong },
    Run { text: "sent to {slip.sent.title()}, not " },
    Run { text: slip.wanted.title(), style: look.part_style(slip.wanted.part()) },
    Run { text: " ({ending(slip.outcome)})", style: look.faint },
  ])
}

table ending(outcome: Outcome) -> Str {
  :fed        => "put right"
  :wrong_door => "wrong door"
  :late       => "late"
}
