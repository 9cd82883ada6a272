// Ordinary least squares with a constant, and classical standard errors.
//
// The regressors are turned into unit vectors at right angles by modified Gram-Schmidt, which loses
// far fewer digits than the normal equations do. Centering each one first takes out the constant.
import ./statistics { mean }

// The lists have an item for each regressor, and then one for the constant.
pub data Fit { estimates: List<F64>, standard_errors: List<F64>, r_squared: F64 }

pub type NoFit = too_few_rows | collinear(Int)

// A regressor is collinear if the constant and the earlier ones explain all but this share of its
// length. What's left is then mostly rounding error.
const collinear_share = 1e-10

// The quick pass allows for the rounding of this many sums, since a column goes through several:
// for its mean, its overlaps and its length. It's a safe margin, and not an exact count. A larger
// one would only call for the careful pass more often.
const rounding_margin = 4.0

// No value may be missing.
pub fn fit(outcome: [F64], regressors: [List<F64>]) -> Fit {
  if outcome.size <= regressors.size + 1 { fail NoFit.too_few_rows }

  var basis = Basis { pass: :quick, regressor_count: regressors.size }, is_doubtful = false
  for regressor in regressors {
    if not basis.add(regressor) { is_doubtful = true }
  }

  if is_doubtful { check_collinearity(regressors) }
  basis.solve(outcome).scaled_back(basis.scales)
}

fn check_collinearity(regressors: [List<F64>]) {
  var basis = Basis { pass: :careful, regressor_count: regressors.size }
  for at, regressor in regressors {
    if not basis.add(regressor) { fail NoFit.collinear(at) }
  }
}

// The estimates come from the quick pass. It can show that a regressor isn't collinear, but not
// that it is, since the rounding of its sums grows with the number of rows. The careful pass takes
// the constant and the earlier regressors out twice. The second time removes the rounding of the
// first one's sums, which leaves just that of each value by itself.
type Pass = quick | careful

// The lists have an item for each regressor that's been added.
data Basis {
  pass: Pass,
  regressor_count: Size,   // How many there will be.
  scales: List<F64> = [],  // What it was divided by. All the rest describe it after that.
  means: List<F64> = [],
  rounding_bounds: List<F64> = [],  // How far rounding may have moved it, as a length.
  units: List<Blend> = [],          // What the earlier ones leave of it, at length 1.
}

// Returns whether the regressor is surely not collinear with those before it.
fn Basis.add(edit self, regressor: [F64]) -> Bool {
  scale = scale_of(regressor)
  column = regressor.map(x => x / scale)
  center = mean(column)
  var leftover = Blend {
    values: column.map(x => x - center),
    weights: List.filled(@units.size, 0.0) + [1.0],
  }

  @scales.push(scale)
  @means.push(center)
  @rounding_bounds.push(@rounding_bound(column, leftover.values))
  leftover.remove(@units)
  if @pass is :careful {
    leftover.values = centered(leftover.values)
    leftover.remove(@units)
  }

  @units.push(leftover.unit())
  leftover.stands_out(column, @rounding_bounds)
}

fn Basis.rounding_bound(self, column: [F64], centered_column: [F64]) -> F64 {
  match @pass {
    // A sum can be off by a rounding for each of its terms, and each earlier regressor adds one.
    :quick => rounding_margin * F64(column.size + @regressor_count) * F64.epsilon() * length(column)

    // A value was rounded when it was read or derived, and is again as each regressor is taken out.
    :careful => F64.epsilon() * (length(column) + F64(@regressor_count) * length(centered_column))
  }
}

// Fits the outcome to the scaled regressors.
fn Basis.solve(self, outcome: [F64]) -> Fit {
  var residuals = centered(outcome), slopes = List.filled(@units.size, 0.0)
  total_squares = dot(residuals, residuals)
  for unit in @units {
    overlap = dot(unit.values, residuals)
    add_multiple(edit residuals, -overlap, unit.values)
    add_multiple(edit slopes, overlap, unit.weights)
  }

  residual_squares = dot(residuals, residuals)
  variance = residual_squares / F64(outcome.size - @units.size - 1)
  Fit {
    estimates: slopes + [mean(outcome) - dot(slopes, @means)],
    standard_errors: @variance_factors(outcome.size).map(x => (x * variance).sqrt()),
    r_squared: 1.0 - residual_squares / total_squares,
  }
}

// Returns the diagonal of the inverse of X'X, with the constant last.
fn Basis.variance_factors(self, row_count: Int) -> List<F64> {
  var factors = List.filled(@units.size, 0.0), constant = 1.0 / F64(row_count)
  for unit in @units {
    for at, weight in unit.weights { factors[at] += weight * weight }
    constant += dot(unit.weights, @means).powi(2)
  }

  factors + [constant]
}

// The same fit, in the regressors' own units. The constant was never scaled.
fn Fit.scaled_back(take self, scales: [F64]) -> Fit {
  for at, scale in scales {
    @estimates[at] /= scale
    @standard_errors[at] /= scale
  }

  self
}

// Infinity has every bit of a float's exponent set, and none of its sign or its fraction.
const exponent_bits = F64.infinity().bits()

// A power of two that's close to the largest value. Dividing by it changes no digits, and keeps the
// squares from overflowing or vanishing.
fn scale_of(values: [F64]) -> F64 {
  var largest = F64.smallest_normal()  // A smaller float has no exponent bits, and would give 0.
  for value in values { largest = largest.max_ignoring_nan(value.abs()) }
  F64.from_bits(largest.bits() & exponent_bits)  // Keeping just these rounds it down to a power.
}

// `values` is the sum of the first few regressors, each one scaled, centered and times its weight.
data Blend { values: List<F64>, weights: List<F64> }

// Takes out all that these unit vectors explain.
fn Blend.remove(edit self, units: [Blend]) {
  for unit in units {
    overlap = dot(unit.values, @values)
    add_multiple(edit @values, -overlap, unit.values)
    add_multiple(edit @weights, -overlap, unit.weights)
  }
}

// Whether what's left of `column` is surely over the limit, if each regressor may be off by its
// rounding bound. Those of large regressors can swamp a small one, such as their difference.
fn Blend.stands_out(self, column: [F64], rounding_bounds: [F64]) -> Bool {
  rounding = dot(@weights.map(x => x.abs()), rounding_bounds)
  length(@values) > collinear_share * length(column) + rounding
}

fn Blend.unit(self) -> Blend {
  divisor = length(@values)
  Blend { values: @values.map(x => x / divisor), weights: @weights.map(x => x / divisor) }
}

fn centered(values: [F64]) -> List<F64> {
  center = mean(values)
  values.map(value => value - center)
}

fn length(values: [F64]) -> F64 { dot(values, values).sqrt() }

fn dot(xs: [F64], ys: [F64]) -> F64 {
  var total = 0.0
  for at, x in xs { total += x * ys[at] }
  total
}

fn add_multiple(edit xs: [F64], factor: F64, ys: [F64]) {
  for at, y in ys { xs[at] += factor * y }
}
