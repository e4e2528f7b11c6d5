import ./clouds { Cloud }

type Count = Int where 0 <= it <= 48
type LabelSize = Int where 0 <= it <= 80

test "the lines are those that plain formatting gives" (count: Count, size: LabelSize, seed: u16) {
  first_line = each(2, 9990, digits.word_limit - 60, 1 << 40)
  labels = List.filled_by(size, i => u8(',' + i)).utf8_lossy()
  values = List.filled_by(3 * 64, i => F32((seed + 7919 * i) % 27_000) / 1000.0)
  outcome = Outcome {
    rows: List.filled_by(64, i => Size(i + i / 2)),
    z1: values[..64],
    z2: values[64..128],
    distances: values[128..],
    rejected: [],
  }

  kept = Kept {
    vowel: 0,
    start: 16,
    cloud: Cloud.of(values[..count], values[..count], values[..count]),
  }

  var expected = "", out = Buffer()
  for i in kept.start..kept.end() {
    numbers = [outcome.z1[i], outcome.z2[i], outcome.distances[i]].map(value => value.to_fixed(3))
    expected.add("{first_line + outcome.rows[i]}{labels},{numbers.join(",")}\n")
  }

  for _ in 0..2 { add(edit out, outcome, kept, labels, first_line) }
  expect out.text().utf8_lossy() == expected.repeat(2)
}

test "a value at either end of the table of Barks, or beyond it, is written in full" {
  (value, text) = each(
    (F32(-0.53), "-0.530"),
    (F32(-0.001), "-0.001"),
    (F32(-0.0004), "0.000"),
    (F32(31.999998), "32.000"),
    (F32(32.767), "32.767"),
    (F32(32.768), "32.768"),
    (F32(70), "70.000"),
  )
  labels = ",".repeat(each(1, 2 * stride + 1))
  values = List.filled(lanes, value)
  outcome = Outcome {
    rows: List.filled(lanes, Size(0)),
    z1: values,
    z2: values,
    distances: values,
    rejected: [],
  }

  kept = Kept { vowel: 0, start: 0, cloud: Cloud.of(values[..1], values[..1], values[..1]) }

  var out = Buffer()
  add(edit out, outcome, kept, labels, 2)
  expect out.text().utf8_lossy() == "2{labels},{text},{text},{text}\n"
}
