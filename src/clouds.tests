import math
import random

fn cloud_at(points: [(F64, F64)]) -> Cloud {
  z1 = points.map(point => F32(point.0))
  Cloud.of(z1, points.map(point => F32(point.1)), z1)
}

fn shape_of(points: [(F64, F64)]) -> Shape {
  cloud_at(points).shape(3) else panic("the test gave too few points")
}

test "clouds add up, and have a shape from the minimum on" {
  var cloud = Cloud()
  cloud.add(cloud_at([(1.0, 10.0), (3.0, 14.0)]))
  cloud.add(cloud_at([(1.0, 10.0), (3.0, 14.0), (2.0, 12.0)]))
  expect cloud.shape(6) is none
  spread = Spread { variance1: 1.0001, variance2: 4.0001, covariance: 2.0 }
  expect cloud.shape(5) == Shape { count: 5, z1: 2.0, z2: 12.0, spread, distance: 2.0 }
}

test "the sums are the library's, to the last bit" {
  count = each(0..130)
  z1 = List.filled_by(count, i => F32(i + 2).sqrt())
  z2 = List.filled_by(count, i => F32(i + 2).ln())
  distances = List.filled_by(count, i => F32(-i).exp())
  expect Cloud.of(z1, z2, distances) == Cloud {
    count,
    z1: math.sum_of(z1, x => F64(x)),
    z2: math.sum_of(z2, y => F64(y)),
    z1_z1: math.sum_of(z1, x => F64(x) * F64(x)),
    z1_z2: math.sum_of_pairs(z1, z2, (x, y) => F64(x) * F64(y)),
    z2_z2: math.sum_of(z2, y => F64(y) * F64(y)),
    distance: math.sum_of(distances, distance => F64(distance)),
  }
}

fn density(shape: Shape, z1: F64, z2: F64) -> F64 {
  (s1, s2) = (shape.spread.variance1.sqrt(), shape.spread.variance2.sqrt())
  (x, y, r) = ((z1 - shape.z1) / s1, (z2 - shape.z2) / s2, shape.spread.covariance / (s1 * s2))
  height = (-(x * x - 2.0 * r * x * y + y * y) / (2.0 * (1.0 - r * r))).exp()
  height / (math.tau * s1 * s2 * (1.0 - r * r).sqrt())
}

test "the overlap is the integral that defines it" {
  a = shape_of([(4.0, 9.0), (5.0, 10.5), (6.0, 11.0), (5.5, 9.5)])
  b = shape_of([(5.0, 12.0), (6.0, 10.5), (6.5, 11.0), (5.5, 11.0)])
  var integral = 0.0
  for i in 0..200 {
    for j in 0..200 {
      (z1, z2) = (F64(i) / 10.0, F64(j) / 10.0)
      integral += (density(a, z1, z2) * density(b, z1, z2)).sqrt() / 100.0
    }
  }

  expect 0.1 < integral < 0.9
  expect (overlap(a, b) - integral).abs() < 1e-9
}

test "identical samples still have an overlap" {
  spot = shape_of([(3.3, 13.7); 3])
  expect (overlap(spot, spot) - 1.0).abs() < 1e-9
  expect overlap(spot, shape_of([(4.3, 13.7); 3])) < 1e-9
}

type Points = List<(u8, u8)> where it.size >= 3

test "an overlap is from 0 to 1, and the same both ways" (first: Points, second: Points) {
  a = shape_of(first.map(point => (F64(point.0) / 10.0, F64(point.1) / 10.0)))
  b = shape_of(second.map(point => (F64(point.0) / 10.0, F64(point.1) / 10.0)))
  expect 0.0 <= overlap(a, b) <= 1.0 + 1e-9
  expect overlap(a, b) == overlap(b, a)
}

test "Pillai's score weighs each side's spread by its count" {
  a = shape_of([(1.0, 9.0), (2.0, 9.0), (3.0, 9.0)])
  b = shape_of([(4.0, 9.0), (4.0, 9.0), (6.0, 9.0), (8.0, 9.0), (8.0, 9.0)])

  // Along one line, it's the share of the squares that's between the two vowels.
  (between, within) = (30.0, 18.0 + 6.0 * least_variance)
  expect (difference(a, b).pillai - between / (between + within)).abs() < 1e-12
  expect (difference(a, b).p - (within / (between + within)).pow(2.5)).abs() < 1e-12
  expect difference(b, a) == difference(a, b)
  expect difference(a, a) == Difference { pillai: 0.0, p: 1.0 }
}

fn normal_shape(edit rng: random.Rng, count: Size) -> Shape {
  shape_of(List.filled_by(count, _ => {
    (radius, angle) = ((-2.0 * (1.0 - rng.float()).ln()).sqrt(), math.tau * rng.float())
    (5.0 + 0.3 * radius * angle.cos(), 12.0 + 0.5 * radius * (angle + 1.0).sin())
  }))
}

test "p is below 0.05 for one in twenty children who merge two vowels" {
  (a, b) = each((3, 3), (3, 12), (20, 20))
  var rng = random.new(1), significant = 0
  for _ in 0..4000 {
    first = normal_shape(edit rng, a)
    if difference(first, normal_shape(edit rng, b)).p < 0.05 { significant += 1 }
  }

  expect 160 <= significant <= 240  // That's three standard deviations either side of 200.
}

test "p is right for any number of samples, and is 0 when it's too small to hold" {
  (count, gap) = (each(3, 4, 1000, 10_000_000), each(0.0005, 0.1, 20.0))
  a = Shape { ..shape_of([(1.0, 9.0), (2.0, 8.0), (3.0, 9.0)]), count }
  Difference { pillai, p } = difference(a, Shape { ..a, z1: a.z1 + gap })
  expected = (1.0 - pillai).pow(F64(2 * count - 3) / 2.0)
  expect (p - expected).abs() <= 1e-8 * expected
}
