// Each point is an x, a y and a weight. The unknowns are the intercept and the slope.
fn fit_line(points: [(F64, F64, F64)]) -> Solution<2>? {
  var equations = NormalEquations.new<2>()
  for (x, y, weight) in points { equations.add([1.0, x], y, weight) }
  equations.solve()
}

test "a line through three points, worked by hand" {
  line = fit_line([(0.0, 1.0, 1.0), (1.0, 3.0, 1.0), (2.0, 4.0, 1.0)]) else panic("there's a line")
  expect line.unknowns[0].is_near(7.0 / 6.0, 1e-12) and line.unknowns[1].is_near(1.5, 1e-12)
  expect line.covariances[0][0].is_near(5.0 / 6.0, 1e-12)
  expect line.covariances[1][1].is_near(0.5, 1e-12)
  expect line.covariances[0][1].is_near(-0.5, 1e-12)
}

test "a point with no weight doesn't count" {
  line = fit_line([(0.0, 1.0, 1.0), (1.0, 3.0, 2.0), (2.0, 99.0, 0.0)]) else panic("there's a line")
  expect line.unknowns[0].is_near(1.0, 1e-12) and line.unknowns[1].is_near(2.0, 1e-12)
}

test "points at one x, or very nearly, have no line" {
  expect fit_line([]) is none
  expect fit_line([(1.0, 1.0, 1.0), (each(1.0, 1.0001), 3.0, 1.0)]) is none
}
