fn plain_median(values: [F32]) -> F32 {
  ordered = values.sorted_by(value => value)
  (ordered[(values.size - 1) / 2] + ordered[values.size / 2]) / 2.0
}

fn padded(take values: List<F32>) -> List<F32> {
  values.grow_to(values.size.round_up(lanes), F32.infinity())
  values
}

test "the median is the middle of the sorted values" (first: u16, rest: List<u16>) {
  numbers = rest + [first]
  spread = numbers.map(number => F32(number) + 1.0)

  // These have many ties, and floats that are next to each other.
  close = numbers.map(number => F32.from_bits(F32(500).bits() + number % 4))
  expect of_both(padded(spread), padded(close), numbers.size)
    == (plain_median(spread), plain_median(close))
}
