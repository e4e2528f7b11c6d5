// Lines of two cells can be ordinary here.
fn shown_rows(text: [u8]) -> List<Text> {
  padded = concat([text, "\n,".repeat(window_size / 2)])
  var shown = List<Text>(), block = Block(2), at = 0
  while at < text.size {
    window = padded[at..at + window_size]
    block.read(window, text.size - at)
    if block.size() == 0 { return shown + [shown_plainly(text[at..])] }
    for line in 0..block.line_count {
      shown.push(
        if has_line(block.ordinary, line) {
          [0, 1].map(column => block.cell(window, line, column).utf8_lossy()).join("|")
        } else {
          shown_plainly(block.line(window, line))
        }
      )
    }

    at += block.size()
  }

  shown
}

fn shown_plainly(line: [u8]) -> Text {
  split_line(line).join("|") catch e { "<{e.name}>" }
}

test "cells lose their quotes, spaces and line endings" {
  expect shown_rows("a, b\r\n\"c\",\"\"\r\n\"d,e\",\"f\"\"g\"\nh,i")
    == ["a|b", "c|", "d,e|f\"g", "h|i"]
}

test "a damaged line costs only itself" {
  expect shown_rows(concat(["a,\"b\nc,d\n\ne,", [0xff], "\nf,g\"\n"]))
    == ["<malformed_row>", "c|d", "<blank_line>", "<not_utf8>", "<malformed_row>"]
}

expect shown_rows("\u{feff}") == ["<blank_line>"]
expect shown_rows("a\rb,c\n") == ["<malformed_row>"]

const edge_bytes: [u8; 10] = ['a', 0x7f, 0x80, 0xbf, 0xc0, 0xc1, 0xc2, 0xdf, 0xe0, 0xff]

test "a line is ordinary only if it's UTF-8" {
  pair = [edge_bytes[each(0..10)], edge_bytes[each(0..10)]]
  line = concat(["x".repeat(each(0, 63)), pair, ",b"])
  expect shown_rows(concat([line, "\n", line, "\n"])) == [shown_plainly(line), shown_plainly(line)]
}

table Piece | text: Str {
  letter    | "a"
  symbol    | "ɪ"
  long      | "a label that crosses from one block of bytes to the next"
  comma     | ","
  quote     | "\""
  quoted    | ",\"b\","
  space     | " "
  cr        | "\r"
  lf        | "\n"
  crlf      | "\r\n"
  bom       | "\u{feff}"
}

test "the fast splitter agrees with the CSV library" (pieces: List<Piece>) {
  text = pieces.map(piece => piece.text).join("")

  // `lines` drops one byte-order mark, so it's given one of its own.
  marked = "\u{feff}{text}"
  expected = marked.lines().map(line => shown_plainly(line))
  expect shown_rows(text) == expected
}
