fn verdict_at(overlap: F64, p: F64) -> Verdict {
  (a, b) = (Side { vowel: 0, count: 3 }, Side { vowel: 1, count: 3 })
  pair = Contrast { a, b, overlap, difference: Difference { pillai: 0.5, p } }
  pair.verdict(Thresholds { apart_below: 0.5, significance: 0.05 })
}

test "a verdict goes by unrounded values, and one that's at a threshold isn't below it" {
  expect verdict_at(0.499_999, 0.049_999) == :apart
  expect verdict_at(0.499_999, 0.05) == :unclear
  expect verdict_at(0.5, each(0.0, 1.0)) == :overlapping
}
