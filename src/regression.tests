import random
import server/scenarios { CommandResult, run_command, write_file }
import ./command { failure, with_script }
import ./samples { times }

fn are_close(actual: [F64], expected: [F64]) -> Bool {
  if actual.size != expected.size { return false }
  for at, x in expected {
    if not (actual[at] - x).abs() <= 1e-12 * x.abs() { return false }
  }

  true
}

// The expected values come from solving the normal equations in exact fractions.
test "agrees with exact arithmetic" {
  fitted = fit(
    [3.0, 7.0, 4.0, 12.0, 9.0, 15.0, 11.0],
    [[1990.0, 1991.0, 1992.0, 1993.0, 1994.0, 1995.0, 1996.0], [2.0, 5.0, 1.0, 7.0, 3.0, 8.0, 2.0]],
  )
  expect are_close(fitted.estimates, [1.3253424657534247, 0.9863013698630136, -2636.6384540117415])
  expect are_close(fitted.standard_errors, [
    0.070509104311769, 0.05624680721115357, 140.4736034642949,
  ])
  expect are_close([fitted.r_squared], [0.995346088816811])
}

test "a model that the data can't settle is refused" {
  outcome = [1.0, 5.0, 2.0, 4.0]
  expect fit(outcome[..2], [[1.0, 2.0]]) fails :too_few_rows
  expect fit(outcome, [[0.0, 0.0, 0.0, 0.0]]) fails :collinear(0)
  expect fit(outcome[..3], [[0.1, 0.1, 0.1]]) fails :collinear(0)
  expect fit(outcome, [[1.0, 2.0, 3.0, 7.0], [1.1, 1.2, 1.3, 1.7]]) fails :collinear(1)
}

type Dummies = List<(Bool, Bool)> where it.size <= 12

// Returns two columns of 0 and 1. Every pair is among their rows, so neither follows from the
// other.
fn independent_columns(drawn: Dummies) -> (List<F64>, List<F64>) {
  rows = drawn + [(false, false), (false, false), (true, false), (false, true), (true, true)]
  (rows.map(row => if row.0 { 1.0 } else { 0.0 }), rows.map(row => if row.1 { 1.0 } else { 0.0 }))
}

fn blend(a: F64, us: [F64], b: F64, vs: [F64], constant: F64) -> List<F64> {
  List.filled_by(us.size, at => a * us[at] + b * vs[at] + constant)
}

// The units are powers of two, so that every value here is exact.
test "columns that aren't collinear are fitted, in any units and however close they come" (
  drawn: Dummies,
) {
  (us, vs) = independent_columns(drawn)
  outcome = blend(2.0, us, -3.0, vs, 5.0)
  unit = F64(2).powi(each(-100, -20, 0, 20, 100))
  for power in 0..=9 {
    large = F64(10).powi(power)
    far_from_zero = blend(0.0, us, unit, vs, large * unit)
    close_to_first = blend(large * unit, us, unit, vs, 0.0)
    for (second, first_slope) in [(far_from_zero, 2.0), (close_to_first, 2.0 + 3.0 * large)] {
      estimates = fit(outcome, [us, second]).estimates
      expect (estimates[0] / first_slope - 1.0).abs() < 1e-5
      expect (estimates[1] * unit + 3.0).abs() < 1e-5
    }
  }
}

test "a calendar year, its square and its cube are fitted" {
  (start, count) = (each(1800, 1950, 2020), each(6, 10, 50))
  years = List.filled_by(count, at => F64(start + at))
  outcome = List.filled_by(count, at => F64(at * at * at))
  powers = [years, years.map(year => year * year), years.map(year => year * year * year)]
  expect (fit(outcome, powers).estimates[2] - 1.0).abs() < 1e-5
}

test "a column that follows from the others is refused, in any units and despite its rounding" (
  drawn: Dummies,
  a: i8,
  b: i8,
) {
  (us, vs) = independent_columns(drawn)
  unit = each(1e-30, 1e-6, 1.0, 1e6, 1e30)
  for start in [0.0, 0.1, 1999.7] {
    first = blend(0.3, us, 0.0, vs, start)
    second = blend(0.0, us, 0.7, vs, start)
    third = blend(F64(a) / 7.0, first, F64(b) / 7.0, second, 0.1).map(x => x * unit)
    expect fit(us, [first, second, third]) fails :collinear(2)
  }
}

test "two calendar years and their difference are refused, however many rows there are" {
  count = each(1000, 100_000)
  date = List.filled_by(count, at => F64(20_200 + at % 10) / 10.0)
  hired = List.filled_by(count, at => F64(20_190 + at % 7) / 10.0)
  tenure = List.filled_by(count, at => date[at] - hired[at])
  expect fit(List.filled_by(count, at => F64(at % 17)), [date, hired, tenure]) fails :collinear(2)
}

type Digits = Int where 0 <= it <= 15
type Places = Int where 0 <= it <= 3

// Times near 10^`offset`, spread over 10^`spread`, which end within 10^`gap` of their start.
// They're counted in the last of their decimal places.
data Spells { seed: u64, offset: Digits, spread: Digits, gap: Digits, places: Places }

// Returns the starts, the stops and the lengths, each rounded as it would be when read from a file.
fn Spells.columns(self, count: Size) -> List<List<F64>> {
  var rng = random.new(@seed)
  starts = List.filled_by(count, _ => 10.pow(@offset) + rng.below(10.pow(@spread) + 1))
  lengths = List.filled_by(count, _ => rng.below(10.pow(@gap) + 1))
  stops = List.filled_by(count, at => starts[at] + lengths[at])
  [starts, stops, lengths].map(ticks => ticks.map(tick => F64(tick) / F64(10.pow(@places))))
}

fn expect_refused_in_any_order(columns: [List<F64>]) {
  outcome = List.filled_by(columns[0].size, at => F64(at % 17))
  for order in [[0, 1, 2], [0, 2, 1], [1, 0, 2], [1, 2, 0], [2, 0, 1], [2, 1, 0]] {
    expect fit(outcome, order.map(at => copy columns[at])) fails :collinear(_)
  }
}

test "exactly collinear columns are refused in any order, at any size and in any units" (
  spells: Spells,
) {
  columns = spells.columns(each(5, 40, 1000))
  for power in [-1000, -535, 0, 500, 970] {
    expect_refused_in_any_order(columns.map(values => values.map(x => x * F64(2).powi(power))))
  }
}

test "exactly collinear columns are refused in many rows" {
  (offset, spread, gap) = each((4, 1, 1), (9, 3, 2), (9, 9, 2), (12, 12, 4), (15, 7, 7))
  spells = Spells { seed: 1, offset, spread, gap, places: each(0, 3) }
  expect_refused_in_any_order(spells.columns(100_000))
}

test "a length that's a little off from its two times is fitted, in any number of rows" {
  spells = Spells { seed: 1, offset: 9, spread: each(3, 9), gap: 2, places: 0 }
  var columns = spells.columns(each(5, 1000, 100_000))
  columns[2][0] += 1.0
  expect (fit(columns[2], columns).estimates[2] - 1.0).abs() < 1e-3
}

test "a calendar year and its square aren't collinear" with scenarios {
  script = "load \"y.csv\"\nderive year2 = year * year\ntable t regress y on year, year2"
  years = "year,y\n2001,3\n2002,1\n2003,4\n2004,1\n2005,5\n2006,9\n"
  with_script(script, [("y.csv", years)], () => {
    expect run_command("run paper --data data") == CommandResult {
      stdout: """
        Table t: regress y on year, year2
        term         estimate  std_error
        year         -2431.71    1157.31
        year2        0.607143   0.288822
        (constant)    2434848    1159336
        (rows)              6          .
        (R squared)  0.791609          .

        """,
    }
  })
}

test "two Unix times are fitted, but not with their difference" with scenarios {
  script = "load \"v.csv\"\ntable t regress y on start, stop"
  with_script(script, [("v.csv", times)], () => {
    expect run_command("run paper --data data") == CommandResult {
      stdout: """
        Table t: regress y on start, stop
        term           estimate  std_error
        start         0.0111740  0.0525239
        stop         -0.0109797  0.0531547
        (constant)      -330230    3768379
        (rows)                5          .
        (R squared)   0.0326848          .

        """,
    }

    write_file(
      "paper",
      "load \"v.csv\"\nderive secs = stop - start\ntable t regress y on start, stop, secs",
    )
    message = "paper:3: `secs` is collinear with the constant and the columns before it"
    expect run_command("slice paper t --data data")
      == failure(1, "{message}. The slice alone fails too: {message}")
  })
}

test "a dummy for every region is collinear with the constant" with scenarios {
  script = `
    load "w.csv"
    for r in north, south, west
      derive {r} = region == "{r}"
    end
    table t regress wage on north, south, west, age
    `
  people = """
    region,age,wage
    north,30,10
    south,41,14
    west,25,9
    north,52,21
    south,33,12
    west,47,20
    north,38,13
    """
  with_script(script, [("w.csv", people)], () => {
    expect run_command("run paper --data data")
      == failure(1, "paper:5: `west` is collinear with the constant and the columns before it")
  })
}
