fn screen_all(f1: [F32], f2: [F32]) -> List<Reason?> {
  var marks = List.filled(f1.size, u32(0))
  screen(f1, f2, edit marks, 1)
  List.filled_by(f1.size, i => if marks[i] == 1 {
    some(why_implausible(f1[i], f2[i]))
  } else {
    none
  })
}

fn screened(f1: F32, f2: F32) -> Reason? { screen_all([f1], [f2])[0] }

test "the limits themselves are plausible" {
  expect screened(150.0, 400.0) is none
  expect screened(2000.0, 5000.0) is none
}

test "each kind of impossible measurement has its reason" {
  expect screened(each(149.9, 2000.1, 0.0, -500.0, F32.nan()), 2500.0) == :f1_out_of_range
  expect screened(300.0, each(399.9, 5000.1, F32.infinity(), F32.nan())) == :f2_out_of_range
  expect screened(900.0, each(900.0, 899.0)) == :formants_crossed
}

fn plain_reason(f1: Int, f2: Int) -> Reason? {
  if f1 < 150 or f1 > 2000 { return :f1_out_of_range }
  if f2 < 400 or f2 > 5000 { return :f2_out_of_range }
  if f2 <= f1 { :formants_crossed } else { none }
}

type Hertz = Int where 0 <= it <= 6000

test "the kernels agree with plain arithmetic" (pairs: List<(Hertz, Hertz)>) {
  var f1 = pairs.map(pair => F32(pair.0))
  var f2 = pairs.map(pair => F32(pair.1))
  expect screen_all(f1, f2) == pairs.map(pair => plain_reason(pair.0, pair.1))

  scale_to_barks(edit f1, 1.25)
  scale_to_barks(edit f2, 1.25)
  var found = List.filled(pairs.size, F32(0))
  measure_distances(f1, f2, Point { z1: 3.0, z2: 14.0 }, edit found)
  for i, pair in pairs {
    z1 = 26.81 / (1.0 + 1960.0 * 1.25 / F64(pair.0)) - 0.53
    z2 = 26.81 / (1.0 + 1960.0 * 1.25 / F64(pair.1)) - 0.53
    expect (F64(found[i]) - (z1 - 3.0).hypot(z2 - 14.0)).abs() < 0.00001
  }
}

test "the Bark scale matches Zwicker's band edges" {
  for band, hertz in [300, 400, 510, 630, 770, 920, 1080, 1270, 1480, 1720, 2000, 2320, 2700] {
    expect (bark(F32(hertz)) - F32(band + 3)).abs() < 0.05
  }
}
