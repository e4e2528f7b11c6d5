import system { FakeDisk }

with Fs, Disk, FileInfo, FileControl = FakeDisk.new()

table Piece | text: Str {
  letter    | "a"
  word      | "a few more bytes"
  feed      | "\n"
}

fn batches_of(text: Str, batch_bytes: Size) -> List<Text> {
  io.save("in.csv", "h\n{text}")
  plan = Plan { start: 2, end: 2 + text.size, batch_bytes }
  file = io.open("in.csv")
  var buffer = List<u8>()
  List.filled_by(plan.count(), number => {
    (start, end) = plan.read(file, number, edit buffer)
    buffer[start..end].utf8_lossy()
  })
}

test "each line is in one batch, whole" (pieces: List<Piece>, batch_bytes: u8) {
  text = pieces.map(piece => piece.text).join("")
  var found = batches_of(text, 1 + batch_bytes % 40).filter(batch => not batch.is_empty())
  expect found.join("") == text
  found.pop()
  expect found.all(batch => batch.ends_with("\n"))
}

test "a line may go on far past its batch" {
  long = "{"a".repeat(2500)}\n"
  expect batches_of("{long}b", 1000) == [long, "", "b"]
}

test "a file that has shrunk isn't taken for a short one" {
  io.save("in.csv", "h\na\n")
  var buffer = List<u8>()
  plan = Plan { start: 2, end: 6, batch_bytes: 100 }
  expect plan.read(io.open("in.csv"), 0, edit buffer) fails io.Error { reason: :changed, .. }
}
