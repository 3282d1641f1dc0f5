// Lays out text that may have names in Urdu, or another script that's written from right to left.
// Left alone, a display would turn the columns beside such a name around too, and swap From and To.

import unicode

const left_to_right_mark = "\u{200e}"

// These are the blocks that Unicode keeps for right-to-left scripts and their digits.
fn is_right_to_left(c: Char) -> Bool {
  Int(c) is 0x590..=0x8ff | 0xfb1d..=0xfdff | 0xfe70..=0xfeff | 0x10800..=0x10fff
    | 0x1e800..=0x1efff
}

// Returns text that stays where it's put in a line. The marks are invisible, and take no room.
pub fn isolated(text: Str) -> Text {
  if not text.char_list().any(is_right_to_left) { return text }
  "{left_to_right_mark}{text}{left_to_right_mark}"
}

// Lines up the rows as unicode.format_table does, which would leave out the marks.
pub fn columns(rows: [List<Text>], alignments: [unicode.Align]) -> Text {
  require rows.all(row => row.size <= alignments.size)

  var widths = List.filled(alignments.size, 0)
  for row in rows {
    for column, cell in row {
      widths[column] = max(widths[column], unicode.display_width(cell))
    }
  }

  var page = ""
  for row in rows {
    cells = List.filled_by(row.size, column => match alignments[column] {
      :left => unicode.pad_end(isolated(row[column]), widths[column])
      :right => unicode.pad_start(isolated(row[column]), widths[column])
    })

    page.add("{cells.join("  ").trim_end()}\n")
  }

  page
}
