type Thousandths = Int where 0 <= it < 31_999

test "numbers are written as to_fixed writes them" (n: Thousandths) {
  value = (F32(n) + each(F32(0), 0.4, 0.6)) / 1000.0
  var out = [u8(0); 8]
  size = store_barks(edit out, 0, thousandths_in(value))
  expect out[..size].utf8_lossy() == ",{value.to_fixed(3)}"
}

test "the values that vector code rounds are all in the table" {
  limit = F32(barks_limit) / 1000.0
  for bits in (limit - 1.0).bits()..limit.bits() by 64 {
    value = F32.from_bits(bits | 63)
    if is_barks(value) { expect tabled(value) == thousandths_in(value) }
  }

  expect not is_barks(each(limit, -0.001, F32.infinity(), F32.nan()))
  expect thousandths_in(-0.0) == 0
}

test "every group of four digits is right" {
  for number in 0..10_000 {
    expect (four_digits(u32(number)) | 0x3030_3030).le_bytes().utf8_lossy() == number.zero_pad(4)
  }
}

test "whole numbers are written as usual" (any_number: u32) {
  number = each(Int(any_number), any_number % word_limit, 9999, 10_000, word_limit - 1, word_limit)
  var out = List<u8>()
  add_whole(edit out, number)
  expect out.utf8_lossy() == "{number}"
}

test "fractions are written as to_fixed writes them, even at a tie" {
  (places, quarters_in_one) = each((3, 4000), (4, 40_000))
  values = List.filled_by(quarters_in_one + 14, i => F64(i - 4) / F64(quarters_in_one))
  for value in values + [-0.0, 1e-320] {
    var out = List<u8>()
    add_fraction(edit out, value, places)
    expect out.utf8_lossy() == value.to_fixed(places)
  }
}
