// Ordinary least squares with a constant, and classical standard errors.
import ./statistics { mean }

// The lists have an item for each regressor, and then one for the constant.
pub data Fit { estimates: List<F64>, standard_errors: List<F64>, r_squared: F64 }

pub type NoFit = too_few_rows | collinear(Int)

// A regressor is collinear if the constant and the earlier ones explain all but this share of its
// length. What's left is then mostly rounding error.
const collinear_share = 1e-10

// Uses modified Gram-Schmidt on the centered columns, which loses far fewer digits than the normal
// equations do. No value may be missing.
pub fn fit(outcome: [F64], regressors: [List<F64>]) -> Fit {
  if outcome.size <= regressors.size + 1 { fail NoFit.too_few_rows }

  // A sum can be off by a rounding for each of its terms.
  worst_rounding = 4.0 * F64(outcome.size + regressors.size) * F64.epsilon()
  scales = regressors.map(regressor => scale_of(regressor))
  var basis = List<Blend>(), errors = List<F64>(), means = List<F64>(), is_doubtful = false
  for at, regressor in regressors {
    column = regressor.map(x => x / scales[at])
    means.push(mean(column))
    errors.push(worst_rounding * length(column))
    var leftover = Blend(column, at)
    leftover.remove(basis)
    if not leftover.stands_out(column, errors) { is_doubtful = true }
    basis.push(leftover.unit())
  }

  if is_doubtful { check_collinearity(regressors) }

  var residuals = centered(outcome), slopes = List.filled(regressors.size, 0.0)
  total_squares = dot(residuals, residuals)
  for unit in basis {
    overlap = dot(unit.values, residuals)
    add_multiple(edit residuals, -overlap, unit.values)
    add_multiple(edit slopes, overlap, unit.weights)
  }

  residual_squares = dot(residuals, residuals)
  variance = residual_squares / F64(outcome.size - regressors.size - 1)
  var estimates = slopes + [mean(outcome) - dot(slopes, means)]
  var standard_errors = variance_factors(basis, means, outcome.size).map(x => (x * variance).sqrt())
  for at, scale in scales {
    estimates[at] /= scale
    standard_errors[at] /= scale
  }

  Fit { estimates, standard_errors, r_squared: 1.0 - residual_squares / total_squares }
}

// Goes through the regressors as `fit` does, but takes the constant and the earlier ones out twice.
// The second time removes the errors of the first one's sums, which grow with the number of rows.
// That leaves just the rounding of each value by itself.
fn check_collinearity(regressors: [List<F64>]) {
  var basis = List<Blend>(), errors = List<F64>()
  for at, regressor in regressors {
    scale = scale_of(regressor)
    column = regressor.map(x => x / scale)
    var leftover = Blend(column, at)

    // A value was rounded when it was read or derived, and is again at each step here.
    errors.push(F64.epsilon() * (length(column) + F64(regressors.size) * length(leftover.values)))
    leftover.remove(basis)
    leftover.values = centered(leftover.values)
    leftover.remove(basis)
    if not leftover.stands_out(column, errors) { fail NoFit.collinear(at) }
    basis.push(leftover.unit())
  }
}

// A power of two that's close to the largest value. Dividing by it changes no digits, and keeps the
// squares from overflowing or vanishing.
fn scale_of(values: [F64]) -> F64 {
  var largest = F64.smallest_normal()
  for value in values { largest = largest.max_ignoring_nan(value.abs()) }
  F64.from_bits(largest.bits() & F64.infinity().bits())
}

// `values` is the sum of the first few regressors, each one scaled, centered and times its weight.
data Blend { values: List<F64>, weights: List<F64> }

// The regressor at this position, by itself.
fn Blend.new(column: [F64], at: Size) -> Blend {
  Blend { values: centered(column), weights: List.filled(at, 0.0) + [1.0] }
}

// Takes out all that these unit vectors explain.
fn Blend.remove(edit self, basis: [Blend]) {
  for unit in basis {
    overlap = dot(unit.values, @values)
    add_multiple(edit @values, -overlap, unit.values)
    add_multiple(edit @weights, -overlap, unit.weights)
  }
}

// Whether what's left of `column` is surely over the limit, if each regressor may be off by its
// item of `errors`. Those of large regressors can swamp a small one, such as their difference.
fn Blend.stands_out(self, column: [F64], errors: [F64]) -> Bool {
  length(@values) > collinear_share * length(column) + dot(@weights.map(x => x.abs()), errors)
}

fn Blend.unit(self) -> Blend {
  divisor = length(@values)
  Blend { values: @values.map(x => x / divisor), weights: @weights.map(x => x / divisor) }
}

// Returns the diagonal of the inverse of X'X, with the constant last.
fn variance_factors(basis: [Blend], means: [F64], row_count: Int) -> List<F64> {
  var factors = List.filled(means.size, 0.0), constant = 1.0 / F64(row_count)
  for unit in basis {
    for at, weight in unit.weights { factors[at] += weight * weight }
    constant += dot(unit.weights, means).powi(2)
  }

  factors + [constant]
}

fn centered(values: [F64]) -> List<F64> {
  center = mean(values)
  values.map(value => value - center)
}

fn length(values: [F64]) -> F64 { dot(values, values).sqrt() }

fn dot(xs: [F64], ys: [F64]) -> F64 {
  var total = 0.0
  for at, x in xs { total += x * ys[at] }
  total
}

fn add_multiple(edit xs: [F64], factor: F64, ys: [F64]) {
  for at, y in ys { xs[at] += factor * y }
}
