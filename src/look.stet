// The colours and pictures that the screens share.
import extra/term_ui as ui
import extra/tui { Run, Style }
import ./address { Part }
import ./roster { max_mark_size }

pub const faint = Style { dim: true }
pub const strong = Style { bold: true }
pub const heading = Style { bold: true, underline: true }
pub const bad = Style { color: :red, bold: true }
pub const alarm = Style { color: :red, bold: true, reverse: true }
pub const brass = Style { color: :yellow }
pub const paint = Style { color: :yellow, bold: true, reverse: true }

// Each part of an address has the same colour on every screen.
pub table part_style(part: Part) -> Style {
  :station  => Style { color: :cyan, bold: true }
  :building => Style { color: :green, bold: true }
  :floor    => Style { color: :magenta, bold: true }
}

pub const entry_indent = 12

// A name, with text beside it that wraps.
pub fn entry(name: Str, runs: List<Run>) {
  ui.row(height: :fit, () => {
    ui.label(name, style: faint, width: :fixed(entry_indent))
    ui.styled_text(runs, width: :fill)
  })
}

// Keeps these words on one line.
pub fn unbroken(words: Str) -> Text { words.replace(" ", "\u{a0}") }

const tin_picture = [
  "    ╭───────╮    ",
  "╭───┴───────┴───╮",
  "│               │",
  "╞═══════════════╡",
  "│ ░           ▒▒│",
  "│ ░           ▒▒│",
  "╰───────────────╯",
]

pub fn tin(mark: Str) {
  spaced = mark.pad_end(max_mark_size).char_list().map(char => "{char}").join(" ")
  ui.canvas(
    width: :fixed(tin_picture[0].char_count()),
    height: :fixed(tin_picture.size),
    (edit frame) => {
      for row, line in tin_picture { frame.put(0, row, line, Style {}) }
      frame.put(3, 2, "  {spaced}  ", paint)
    },
  )
}
