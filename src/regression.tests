fn are_close(actual: [F64], expected: [F64]) -> Bool {
  if actual.size != expected.size { return false }
  for at, x in expected {
    if not (actual[at] - x).abs() <= 1e-12 * x.abs() { return false }
  }

  true
}

// The expected values come from solving the normal equations in exact fractions.
test "agrees with exact arithmetic" {
  fitted = fit(
    [3.0, 7.0, 4.0, 12.0, 9.0, 15.0, 11.0],
    [[1990.0, 1991.0, 1992.0, 1993.0, 1994.0, 1995.0, 1996.0], [2.0, 5.0, 1.0, 7.0, 3.0, 8.0, 2.0]],
  )
  expect are_close(fitted.estimates, [1.3253424657534247, 0.9863013698630136, -2636.6384540117415])
  expect are_close(fitted.standard_errors, [
    0.070509104311769, 0.05624680721115357, 140.4736034642949,
  ])
  expect are_close([fitted.r_squared], [0.995346088816811])
}

test "a model that the data can't settle is refused" {
  outcome = [1.0, 5.0, 2.0, 4.0]
  expect fit(outcome[..2], [[1.0, 2.0]]) fails :too_few_rows
  expect fit(outcome, [[0.0, 0.0, 0.0, 0.0]]) fails :collinear(0)
  expect fit(outcome[..3], [[0.1, 0.1, 0.1]]) fails :collinear(0)
  expect fit(outcome, [[1.0, 2.0, 3.0, 7.0], [1.1, 1.2, 1.3, 1.7]]) fails :collinear(1)
}
