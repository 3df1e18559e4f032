// Linear least squares in n unknowns, which all have the same unit.

pub type NormalEquations<n> { matrix: [[F64; n]; n], right_side: [F64; n] }

pub fn NormalEquations.new<n>() -> NormalEquations<n> {
  NormalEquations { matrix: [[0.0; n]; n], right_side: [0.0; n] }
}

// Adds the equation `coefficients . unknowns = value`.
pub fn NormalEquations.add(edit self, coefficients: [F64; n], value: F64, weight: F64) {
  for row in 0..n {
    weighted = weight * coefficients[row]
    @right_side[row] += weighted * value
    for column in 0..n { @matrix[row][column] += weighted * coefficients[column] }
  }
}

// `covariances` are those that the unknowns would have if each value's variance were 1.
pub data Solution<n> { unknowns: [F64; n], covariances: [[F64; n]; n] }

// Below this share of the largest diagonal entry, an unknown would magnify the noise a thousand
// times more than the best one does, so it counts as undetermined.
const smallest_pivot = 1e-6

// Returns none if the equations can't tell the unknowns apart.
pub fn NormalEquations.solve(self) -> Solution<n>? {
  inverse = try invert(@matrix)
  var solution = Solution { unknowns: [0.0; n], covariances: inverse }
  for row in 0..n {
    for column in 0..n {
      solution.unknowns[row] += inverse[row][column] * @right_side[column]
    }
  }

  solution
}

// Gauss-Jordan elimination in place. A symmetric, positive matrix needs no rows to be swapped.
fn invert<n>(matrix: [[F64; n]; n]) -> [[F64; n]; n]? {
  var largest = 0.0, inverse = matrix
  for at in 0..n { largest = max(largest, matrix[at][at]) }
  for at in 0..n {
    pivot = inverse[at][at]
    if not (pivot > smallest_pivot * largest) { return none }
    inverse[at][at] = 1.0
    var pivot_row = inverse[at]
    for edit entry in pivot_row { entry /= pivot }
    for edit row in inverse {
      factor = replace(edit row[at], 0.0)
      for column in 0..n { row[column] -= factor * pivot_row[column] }
    }

    inverse[at] = pivot_row
  }

  inverse
}
