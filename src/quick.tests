fn decimal_of(cell: [u8]) -> F32? {
  found = decimal_digits(concat([cell, ",1.2,345"]).load_le64(0), u64(cell.size))
  value = decimal_value(u32.wrap(found), u32(found >> 32))
  if value.is_nan() { none } else { value }
}

test "a short decimal is read as the library reads it" (seed: u32) {
  number = "{1 + Int(seed) * 48_271 % each(999, 9_999_999)}"
  for point in 0..=number.size {
    cell = "{number[..point]}.{number[point..]}"
    expect decimal_of(cell) == cell.to_f32()
  }

  expect decimal_of("{number}7") == "{number}7".to_f32()
}

test "any other cell is left for the library" {
  expect decimal_of(each("", ".", "0", "1.2.3", "1..2", "123456.78", "NA")) is none
  for byte in 0..256 {
    if u8(byte).is_digit() or byte == '.' { continue }
    for at in 0..8 {
      var cell = copy "19191919".bytes
      cell[at] = u8(byte)
      expect decimal_of(cell) is none
    }
  }
}
