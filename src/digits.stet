// Writes numbers as text that's packed into a word, with the first byte lowest.

// Whole numbers below this fit in a word.
pub const word_limit = 100_000_000

// Returns the four digits of a number below 10,000, as bytes from 0 to 9.
inline fn four_digits(number: u32) -> u32 {
  hundreds = (number *% 5243) >> 19
  pairs = hundreds | ((number -% hundreds *% 100) <<% 16)
  tens = ((pairs *% 103) >> 10) & 0x000f_000f
  tens | ((pairs -% tens *% 10) <<% 8)
}

// Returns the eight digits of a number below `word_limit`, for `store_whole`.
pub inline fn of_whole(number: u32) -> u64 {
  high = u32((u64(number) * 109_951_163) >> 40)
  u64(four_digits(high)) | (u64(four_digits(number -% high *% 10_000)) << 32)
}

// Stores the digits of a number above 0, and returns their size. It overwrites 8 bytes.
pub inline fn store_whole(edit out: [u8], at: Size, word: u64) -> Size {
  require at + 8 <= out.size

  zeros = word.trailing_zeros() & 56
  out.store_le64(at, (word | 0x3030_3030_3030_3030) >> zeros)
  8 - zeros / 8
}

pub fn add_whole(edit out: List<u8>, number: Int) {
  if not (0 < number < word_limit) { return out.extend_number(number, 10) }
  word = of_whole(u32(number))
  zeros = word.trailing_zeros() & 56
  out.put_le64((word | 0x3030_3030_3030_3030) >> zeros)
  out.truncate(out.size - zeros / 8)
}

// Appends a number as `to_fixed` gives it, and is quick for nearly any from 0 to 1.
pub inline fn add_fraction(edit out: List<u8>, value: F64, places: Size) {
  require places == 3 or places == 4

  one = if places == 3 { 1000 } else { 10_000 }
  scaled = value * F64(one)
  if (value > 0.0 or value.bits() == 0)
      and (scaled + 0.5).to_int(0, one) is some(nearest)
      and (scaled - F64(nearest)).abs() < 0.499 {
    out.extend(if nearest == one { "1." } else { "0." })
    out.extend((four_digits(u32(nearest % one)) | 0x3030_3030).le_bytes()[4 - places..])
  } else {
    out.extend(value.to_fixed(places))
  }
}

// Barks run from about 0 to 27, and distances a little further.
const barks_limit = 1 << 15

// A count of thousandths that `barks_texts` has.
pub type TabledBarks = u16 where it < barks_limit

// This has a comma and three decimals for each count of thousandths. The top three bits hold the
// size.
const barks_texts: List<u64> = List.filled_by(barks_limit, thousandths => {
  text = ",{thousandths / 1000}.{(thousandths % 1000).zero_pad(3)}"
  text.bytes.load_le64_padded() | (u64(text.size) << 61)
})

pub inline fn is_barks(value: F32) -> Bool { (0.0 <= value) & (value < 32.0) }

// Adding this to a whole number leaves that number in the float's low bits.
const two_to_52 = 4_503_599_627_370_496.0

// Rounds a value that passes `is_barks` to thousandths.
pub inline fn thousandths_in(value: F32) -> u16 {
  u16.wrap(((F64(value) * 1000.0 + 0.5).floor() + two_to_52).bits())
}

// Stores a comma and a number with three decimals, and returns their size. It overwrites 8 bytes.
pub inline fn store_barks(edit out: [u8], at: Size, thousandths: TabledBarks) -> Size {
  require at + 8 <= out.size

  claim never panics

  word = barks_texts[thousandths]
  out.store_le64(at, word)
  Int(word >> 61)
}

// Rounds any value to thousandths, or returns none if the table doesn't have them.
inline fn tabled(value: F32) -> TabledBarks? {
  claim never panics

  u16(try (F64(value) * 1000.0 + 0.5).floor().to_int(0, barks_limit - 1))
}

// Appends a comma and any number, with three decimals.
pub inline fn add_barks(edit out: List<u8>, value: F32) {
  thousandths = tabled(value) else return out.extend(",{value.to_fixed(3)}")
  at = out.size
  out.put_le64(0)
  size = store_barks(edit out, at, thousandths)
  out.truncate(at + size)
}
