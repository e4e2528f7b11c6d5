fn shown_rows(text: [u8]) -> List<Text> {
  var shown = List<Text>()
  each_row(text, row => shown.push(match row {
    :cells(cells) => cells.map(cell => cell.utf8_lossy()).join("|")
    :unreadable(reason) => "<{reason.name}>"
  }))

  shown
}

test "cells lose their quotes, spaces and line endings" {
  expect shown_rows("a, b\r\n\"c\",\"\"\r\n\"d,e\",\"f\"\"g\"\nh,i")
    == ["a|b", "c|", "d,e|f\"g", "h|i"]
}

test "a damaged line costs only itself" {
  expect shown_rows(concat(["a,\"b\nc,d\n\ne,", [0xff], "\nf,g\"\n"]))
    == ["<malformed_row>", "c|d", "<blank_line>", "<not_utf8>", "<malformed_row>"]
}

expect shown_rows("\u{feff}") == ["<blank_line>"]
expect shown_rows("a\rb,c\n") == ["<malformed_row>"]

table Piece | text: Str {
  letter    | "a"
  symbol    | "ɪ"
  long      | "a label that crosses from one block of bytes to the next"
  comma     | ","
  quote     | "\""
  quoted    | ",\"b\","
  space     | " "
  cr        | "\r"
  lf        | "\n"
  crlf      | "\r\n"
  bom       | "\u{feff}"
}

test "the fast splitter agrees with the CSV library" (pieces: List<Piece>) {
  text = pieces.map(piece => piece.text).join("")

  // `lines` drops one byte-order mark, so it's given one of its own.
  marked = "\u{feff}{text}"
  expected = marked.lines().map(line => split_line(line).join("|") catch e { "<{e.name}>" })
  expect shown_rows(text) == expected
}
