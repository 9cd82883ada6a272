// Ordinary least squares with a constant, and classical standard errors.
import ./statistics { mean }

// The lists have an item for each regressor, and then one for the constant.
pub data Fit { estimates: List<F64>, standard_errors: List<F64>, r_squared: F64 }

pub type NoFit = too_few_rows | collinear(Int)

// A regressor is collinear if the constant and the earlier ones explain all but this share of its
// length. What's left is then mostly rounding error.
const collinear_share = 1e-10

// Uses modified Gram-Schmidt on the centered columns, which loses far fewer digits than the normal
// equations do. No value may be missing.
pub fn fit(outcome: [F64], regressors: [List<F64>]) -> Fit {
  if outcome.size <= regressors.size + 1 { fail NoFit.too_few_rows }

  // Each of `basis` is a unit vector, and the same item of `recipes` has the weights that make it
  // from the centered regressors.
  var basis = List<List<F64>>(), recipes = List<List<F64>>()
  for at, regressor in regressors {
    var direction = centered(regressor)
    var recipe = List.filled_by(regressors.size, other => if other == at { 1.0 } else { 0.0 })
    for earlier, unit in basis {
      overlap = dot(unit, direction)
      add_multiple(edit direction, -overlap, unit)
      add_multiple(edit recipe, -overlap, recipes[earlier])
    }

    length = dot(direction, direction).sqrt()
    if length <= collinear_share * dot(regressor, regressor).sqrt() { fail NoFit.collinear(at) }
    basis.push(direction.map(x => x / length))
    recipes.push(recipe.map(x => x / length))
  }

  var residuals = centered(outcome), slopes = List.filled(regressors.size, 0.0)
  total_squares = dot(residuals, residuals)
  for at, unit in basis {
    overlap = dot(unit, residuals)
    add_multiple(edit residuals, -overlap, unit)
    add_multiple(edit slopes, overlap, recipes[at])
  }

  residual_squares = dot(residuals, residuals)
  variance = residual_squares / F64(outcome.size - regressors.size - 1)
  means = regressors.map(regressor => mean(regressor))
  Fit {
    estimates: slopes + [mean(outcome) - dot(slopes, means)],
    standard_errors: variance_factors(recipes, means, outcome.size).map(x => (x * variance).sqrt()),
    r_squared: 1.0 - residual_squares / total_squares,
  }
}

// Returns the diagonal of the inverse of X'X, with the constant last.
fn variance_factors(recipes: [List<F64>], means: [F64], row_count: Int) -> List<F64> {
  var factors = List.filled(means.size, 0.0), constant = 1.0 / F64(row_count)
  for recipe in recipes {
    for at, weight in recipe { factors[at] += weight * weight }
    constant += dot(recipe, means).powi(2)
  }

  factors + [constant]
}

fn centered(values: [F64]) -> List<F64> {
  center = mean(values)
  values.map(value => value - center)
}

fn dot(xs: [F64], ys: [F64]) -> F64 {
  var total = 0.0
  for at, x in xs { total += x * ys[at] }
  total
}

fn add_multiple(edit xs: [F64], factor: F64, ys: [F64]) {
  for at, y in ys { xs[at] += factor * y }
}
