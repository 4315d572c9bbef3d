// Returns Pearson's correlation, or none if either list doesn't vary. The sums are whole numbers,
// so that test is exact.
pub fn correlation(xs: [Int], ys: [Int]) -> F64? {
  require xs.size == ys.size

  (x_spread, y_spread) = (scaled_covariance(xs, xs), scaled_covariance(ys, ys))
  if x_spread == 0 or y_spread == 0 { return none }
  F64(scaled_covariance(xs, ys)) / (F64(x_spread) * F64(y_spread)).sqrt()
}

// Returns the covariance times the square of the lists' size.
fn scaled_covariance(xs: [Int], ys: [Int]) -> Int {
  require xs.size == ys.size

  var products = 0
  for at, x in xs { products += x * ys[at] }
  xs.size * products - xs.sum() * ys.sum()
}

expect correlation([1, 2, 3], [10, 20, 30]) == 1.0
expect correlation([1, 2, 3], [5, 3, 1]) == -1.0
expect correlation([1, 2, 3], [1, 3, 2]) == 0.5
expect correlation([4, 4, 4], [1, 3, 2]) is none
expect correlation([1, 3, 2], [4, 4, 4]) is none
expect correlation([], []) is none
