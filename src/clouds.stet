// Sums up a set of samples, and compares two such sets. A Cloud's sums are private, and the only
// way to a statistic is `Cloud.shape`, which asks for the lab's minimum.
import math
import ./normalize { Minimum }

// The sums of F1 and F2 in Bark, of their products, and of the distances from the adult target.
pub type Cloud {
  pub readonly count: Int = 0,
  z1: F64 = 0.0,
  z2: F64 = 0.0,
  z1_z1: F64 = 0.0,
  z1_z2: F64 = 0.0,
  z2_z2: F64 = 0.0,
  distance: F64 = 0.0,
}

fn total(values: [F32]) -> F64 { math.sum_of(values, value => F64(value)) }
fn total_product(a: [F32], b: [F32]) -> F64 { math.sum_of_pairs(a, b, (x, y) => F64(x) * F64(y)) }

pub fn Cloud.new() -> Cloud { Cloud {} }

// The lists have an item for each sample.
pub fn Cloud.of(z1: [F32], z2: [F32], distances: [F32]) -> Cloud {
  claim result.count == z1.size

  Cloud {
    count: z1.size,
    z1: total(z1),
    z2: total(z2),
    z1_z1: total_product(z1, z1),
    z1_z2: total_product(z1, z2),
    z2_z2: total_product(z2, z2),
    distance: total(distances),
  }
}

pub fn Cloud.add(edit self, other: Cloud) {
  claim @count == old @count + other.count

  @count += other.count
  @z1 += other.z1
  @z2 += other.z2
  @z1_z1 += other.z1_z1
  @z1_z2 += other.z1_z2
  @z2_z2 += other.z2_z2
  @distance += other.distance
}

// A covariance matrix.
pub data Spread { variance1: F64, variance2: F64, covariance: F64 }

fn Spread.determinant(self) -> F64 { @variance1 * @variance2 - @covariance * @covariance }

// The normal distribution that fits a cloud, and its samples' mean distance from the adult target.
pub type Shape {
  pub readonly z1: F64,
  pub readonly z2: F64,
  pub readonly spread: Spread,
  pub readonly distance: F64,
}

// This is added to each variance, so that samples which are identical or in a line still have an
// area. It's 0.01 Bark squared, which is about what rounding to the nearest Hz or two hides.
const least_variance = 0.0001

pub fn Cloud.shape(self, minimum: Minimum) -> Shape? {
  claim (result is not none) == (@count >= minimum)

  if @count < minimum { return none }
  n = F64(@count)
  (z1, z2) = (@z1 / n, @z2 / n)
  spread = Spread {
    variance1: (@z1_z1 - n * z1 * z1) / (n - 1.0) + least_variance,
    variance2: (@z2_z2 - n * z2 * z2) / (n - 1.0) + least_variance,
    covariance: (@z1_z2 - n * z1 * z2) / (n - 1.0),
  }

  Shape { z1, z2, spread, distance: @distance / n }
}

// Returns the Bhattacharyya coefficient, which is 1 for the same shape and near 0 for separate
// ones.
pub fn overlap(a: Shape, b: Shape) -> F64 {
  both = Spread {
    variance1: (a.spread.variance1 + b.spread.variance1) / 2.0,
    variance2: (a.spread.variance2 + b.spread.variance2) / 2.0,
    covariance: (a.spread.covariance + b.spread.covariance) / 2.0,
  }

  (d1, d2) = (a.z1 - b.z1, a.z2 - b.z2)
  gap = d1 * d1 * both.variance2 - 2.0 * d1 * d2 * both.covariance + d2 * d2 * both.variance1
  likeness = (a.spread.determinant() * b.spread.determinant()).sqrt() / both.determinant()
  (-gap / both.determinant() / 8.0).exp() * likeness.sqrt()
}
