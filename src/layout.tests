test "other text is lined up just as unicode.format_table does it" {
  rows: List<List<Text>> = [
    ["", "°C", "To"],
    ["染色 jet", "1,000"],
    ["Cafe\u{301}", "", "x"],
    ["a"],
    ["b", "2", "drain"],
  ]
  alignments = [unicode.Align.left, :right, :left]
  expect columns(rows, alignments) == unicode.format_table(rows, alignments)
}

expect isolated("Tank é") == "Tank é"
expect isolated("Jet ٢") == "\u{200e}Jet ٢\u{200e}"
