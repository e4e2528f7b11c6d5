expect read_cell("") is none

test "a scale from 0.5 to 3 is read as a formant would be" {
  cell = each("0.5", ".5", "3", "3.", "+1.3", "12e-1", "0.03E2", "001.25", "1.23456789012345")
  expect read_cell(cell) is some(scale) and cell.to_f32() == scale
}

test "any other scale is bad, however near the range it is" {
  cell =
    each("NA", "NaN", "inf", "1e999", "0", "-1.4", "0.49", "3.01", "1,4", "0.49999999", "3.0000001")
  expect read_cell(cell) fails Reason.bad_scale
}

type Halves = Int where 0 <= it <= 6

test "the median is the lower middle scale, however the rows are split" (
  parts: List<List<Halves>>,
) {
  var whole = Measured(), given = List<F32>()
  for halves in parts {
    cells = halves.map(count => F32(count) / 2.0)
    var piece = Measured()
    piece.add(cells[..cells.size / 2])
    piece.add(cells[cells.size / 2..])
    whole.extend(piece)
    given.append(cells.filter(cell => cell != blank))
  }

  expect whole.median() == given.sorted_by(scale => scale).get((given.size - 1) / 2)
}
