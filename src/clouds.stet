// Sums up a set of samples, and compares two such sets. A Cloud's sums are private, and the only
// way to a statistic is `Cloud.shape`, which asks for the lab's minimum.
import cpu/simd512
import ./minimums { MinSamples }

// The sums of F1 and F2 in Bark, of their products, and of the distances from the adult target.
pub type Cloud {
  pub readonly count: Int = 0,
  z1: F64 = 0.0,
  z2: F64 = 0.0,
  z1_z1: F64 = 0.0,
  z1_z2: F64 = 0.0,
  z2_z2: F64 = 0.0,
  distance: F64 = 0.0,
}

pub fn Cloud.new() -> Cloud { Cloud {} }

// A Cloud's six sums, each in n parts.
data Parts<n> { sums: [[F64; n]; 6] }

// Adds the n samples from `at` on, one to each part.
inline fn Parts.add<n>(edit self, z1: [F32], z2: [F32], distances: [F32], at: Size) {
  require at + n <= z1.size, z2.size == z1.size, distances.size == z1.size

  for k in 0..n {
    (x, y) = (F64(z1[at + k]), F64(z2[at + k]))
    @sums[0][k] += x
    @sums[1][k] += y
    @sums[2][k] += x * x
    @sums[3][k] += x * y
    @sums[4][k] += y * y
    @sums[5][k] += F64(distances[at + k])
  }
}

inline fn Parts.merge<n>(edit self, other: Parts<n>) {
  for sum in 0..6 {
    for k in 0..n { @sums[sum][k] += other.sums[sum][k] }
  }
}

// Takes all six sums in one pass. It adds in the order that `math.sum` does, for the same rounding.
pub simd fn Cloud.of(z1: [F32], z2: [F32], distances: [F32]) -> Cloud {
  require z2.size == z1.size, distances.size == z1.size

  claim result.count == z1.size

  simd512.enable()
  count = z1.size
  var four = Parts { sums: [[0.0; 4]; 6] }, at: Size = 0
  if count >= 32 {
    zero = Parts { sums: [[0.0; 8]; 6] }
    var a = copy zero, b = copy zero, c = copy zero, d = copy zero
    while at + 32 <= count {
      a.add(z1, z2, distances, at)
      b.add(z1, z2, distances, at + 8)
      c.add(z1, z2, distances, at + 16)
      d.add(z1, z2, distances, at + 24)
      at += 32
    }

    a.merge(c)
    b.merge(d)
    if at + 16 <= count {
      a.add(z1, z2, distances, at)
      b.add(z1, z2, distances, at + 8)
      at += 16
    }

    a.merge(b)
    if at + 8 <= count {
      a.add(z1, z2, distances, at)
      at += 8
    }

    for sum in 0..6 {
      for k in 0..4 { four.sums[sum][k] = a.sums[sum][k] + a.sums[sum][k + 4] }
    }
  }

  while count >= 16 and at + 4 <= count {
    four.add(z1, z2, distances, at)
    at += 4
  }

  var one = Parts { sums: [[0.0; 1]; 6] }
  for sum in 0..6 {
    parts = four.sums[sum]
    one.sums[sum][0] = (parts[0] + parts[2]) + (parts[1] + parts[3])
  }

  for i in at..count { one.add(z1, z2, distances, i) }

  Cloud {
    count,
    z1: one.sums[0][0],
    z2: one.sums[1][0],
    z1_z1: one.sums[2][0],
    z1_z2: one.sums[3][0],
    z2_z2: one.sums[4][0],
    distance: one.sums[5][0],
  }
}

pub fn Cloud.add(edit self, other: Cloud) {
  claim @count == old @count + other.count

  @count += other.count
  @z1 += other.z1
  @z2 += other.z2
  @z1_z1 += other.z1_z1
  @z1_z2 += other.z1_z2
  @z2_z2 += other.z2_z2
  @distance += other.distance
}

// A covariance matrix.
pub data Spread { variance1: F64, variance2: F64, covariance: F64 }

fn Spread.determinant(self) -> F64 { @variance1 * @variance2 - @covariance * @covariance }

// Returns dᵀS⁻¹d, where S is this matrix and d is the difference of the two means.
fn Spread.squared_gap(self, a: Shape, b: Shape) -> F64 {
  (d1, d2) = (a.z1 - b.z1, a.z2 - b.z2)
  (d1 * d1 * @variance2 - 2.0 * d1 * d2 * @covariance + d2 * d2 * @variance1) / @determinant()
}

// The normal distribution that fits a cloud, and its samples' mean distance from the adult target.
pub type Shape {
  count: Int,
  pub readonly z1: F64,
  pub readonly z2: F64,
  pub readonly spread: Spread,
  pub readonly distance: F64,
}

// This is added to each variance, so that samples which are identical or in a line still have an
// area. It's 0.01 Bark squared, which is about what rounding to the nearest Hz or two hides.
const least_variance = 0.0001

pub fn Cloud.shape(self, minimum: MinSamples) -> Shape? {
  claim (result is not none) == (@count >= minimum)

  if @count < minimum { return none }
  n = F64(@count)
  (z1, z2) = (@z1 / n, @z2 / n)
  spread = Spread {
    variance1: (@z1_z1 - n * z1 * z1) / (n - 1.0) + least_variance,
    variance2: (@z2_z2 - n * z2 * z2) / (n - 1.0) + least_variance,
    covariance: (@z1_z2 - n * z1 * z2) / (n - 1.0),
  }

  Shape { count: @count, z1, z2, spread, distance: @distance / n }
}

// Returns the Bhattacharyya coefficient, which is 1 for the same shape and near 0 for separate
// ones.
pub fn overlap(a: Shape, b: Shape) -> F64 {
  both = Spread {
    variance1: (a.spread.variance1 + b.spread.variance1) / 2.0,
    variance2: (a.spread.variance2 + b.spread.variance2) / 2.0,
    covariance: (a.spread.covariance + b.spread.covariance) / 2.0,
  }

  likeness = (a.spread.determinant() * b.spread.determinant()).sqrt() / both.determinant()
  (-both.squared_gap(a, b) / 8.0).exp() * likeness.sqrt()
}

pub fn is_apart(overlap: F64, apart_below: F64) -> Bool { overlap < apart_below }

// Pillai's score runs from 0 for the same mean to 1 for distant ones, and p is the chance of so
// high a score if the two vowels were really one.
pub data Difference { pillai: F64, p: F64 }

pub fn difference(a: Shape, b: Shape) -> Difference {
  (a_weight, b_weight) = (F64(a.count - 1), F64(b.count - 1))
  within = Spread {
    variance1: a_weight * a.spread.variance1 + b_weight * b.spread.variance1,
    variance2: a_weight * a.spread.variance2 + b_weight * b.spread.variance2,
    covariance: a_weight * a.spread.covariance + b_weight * b.spread.covariance,
  }

  total = a.count + b.count
  h = F64(a.count) * F64(b.count) / F64(total) * within.squared_gap(a, b)

  // A whole power of the root is several times quicker than `pow`.
  Difference { pillai: h / (1.0 + h), p: 1.0 / (1.0 + h).sqrt().powi(total - 3) }
}
