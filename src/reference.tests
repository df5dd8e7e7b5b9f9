// A slow, plain account of a fit's peak, slopes and information, to judge the program by. The two
// share no code: it tries a grid, integrates hand-made derivatives, and inverts by cofactors.
import ./background { Background }
import ./model { Parameter, Parameters }
import ./samples
import ./series { Series }

type Square = [[F64; 3]; 3]

// The matrix is in the units that README.md gives for the condition number.
pub type Fisher { units: [F64; 3], matrix: Square }

pub fn fisher(series: Series, source: Parameters<F64>) -> Fisher {
  units = [source.initial_rate, source.half_life, source.dead_time + 1.0 / source.initial_rate]
  var matrix = [[0.0; 3]; 3]
  for interval in series.intervals {
    start = interval.start - series.intervals[0].start
    mean = samples.mean_count(source, start, interval.live)
    slopes = count_slopes(source, start, interval.live)
    for i in 0..3 {
      for j in 0..3 {
        matrix[i][j] += slopes[i] * units[i] * slopes[j] * units[j] / mean
      }
    }
  }

  Fisher { units, matrix }
}

// Returns the log-likelihood's derivative by a parameter, in standard deviations of that
// derivative.
pub fn score(
  series: Series,
  source: Parameters<F64>,
  parameter: Parameter,
  background: Background = :ignored,
) -> F64 {
  var rise = 0.0, variance = 0.0
  for Term { count, mean, slopes } in terms(series, source, background) {
    slope = slopes[Int(parameter)]
    rise += (count / mean - 1.0) * slope
    variance += slope * slope / mean
  }

  rise / variance.sqrt()
}

// Returns the highest log-likelihood on a grid of sources, from no dead time to a load of e^200.
pub fn best_on_grid(series: Series) -> F64 {
  first = series.intervals[0].start
  last = series.intervals[series.intervals.size - 1]
  span = last.start + last.live - first

  var best = -F64.infinity()
  for rung in 0..=24 {
    log_undercount = (F64(rung) * 0.221).expm1()
    load = log_undercount.expm1()

    // This steps through the load that's left at the end, where the counts begin to fall.
    for tenths in -40..=40 {
      mean_lives = log_undercount + F64(tenths) / 10.0
      if mean_lives <= 0.0 { continue }

      // At a given load and half-life, the best rate is the one that matches the total count.
      half_life = span * F64(2).ln() / mean_lives
      unit_rate = samples.source(1.0, half_life, load)
      rate = series.total_count()
        / series.intervals.sum(each => samples.mean_count(unit_rate, each.start - first, each.live))
      best = max(best, samples.log_likelihood(series, samples.source(rate, half_life, load / rate)))
    }
  }

  best
}

data Term { count: F64, mean: F64, slopes: [F64; 4] }

// Returns a term for each interval of the series, and of any blank.
fn terms(series: Series, source: Parameters<F64>, background: Background) -> List<Term> {
  var all = series.intervals.map(interval => {
    start = interval.start - series.intervals[0].start
    mean = samples.mean_count(source, start, interval.live)
    Term { count: F64(interval.count), mean, slopes: count_slopes(source, start, interval.live) }
  })

  if background is :fitted(blank) {
    for interval in blank.intervals {
      slopes = count_slopes(Parameters { ..source, initial_rate: 0.0 }, 0.0, interval.live)
      mean = samples.mean_blank_count(source, interval.live)
      all.push(Term { count: F64(interval.count), mean, slopes: [0.0, 0.0, slopes[2], slopes[3]] })
    }
  }

  all
}

// Returns the expected count's derivative by each parameter, by Simpson's rule.
fn count_slopes(source: Parameters<F64>, start: F64, live: F64) -> [F64; 4] {
  pieces = 200
  var slopes = [0.0; 4]
  for i in 0..=pieces {
    half_lives = (start + live * F64(i) / F64(pieces)) / source.half_life
    rate = source.initial_rate * (-half_lives).exp2()
    weight = if i == 0 or i == pieces { 1.0 } else if i % 2 == 1 { 4.0 } else { 2.0 }
    true_rate = rate + (source.background else 0.0)
    share = weight * live / F64(3 * pieces) / (1.0 + true_rate * source.dead_time).powi(2)
    slopes[0] += share * rate / source.initial_rate
    slopes[1] += share * rate * half_lives * F64(2).ln() / source.half_life
    slopes[2] -= share * true_rate * true_rate
    slopes[3] += share
  }

  slopes
}

pub fn Fisher.standard_error(self, parameter: Parameter) -> F64 {
  i = Int(parameter)
  inverse(@matrix)[i][i].sqrt() * @units[i]
}

pub fn Fisher.condition_number(self) -> F64 {
  largest_eigenvalue(@matrix) * largest_eigenvalue(inverse(@matrix))
}

pub fn Fisher.likeness(self, a: Parameter, b: Parameter) -> F64 {
  (i, j) = (Int(a), Int(b))
  @matrix[i][j].abs() / (@matrix[i][i] * @matrix[j][j]).sqrt()
}

pub fn Fisher.greatest_likeness(self) -> F64 {
  with_rate = max(@likeness(:initial_rate, :half_life), @likeness(:initial_rate, :dead_time))
  max(with_rate, @likeness(:half_life, :dead_time))
}

fn inverse(m: Square) -> Square {
  var inverted = [[0.0; 3]; 3]
  determinant = [0, 1, 2].sum(j => m[0][j] * cofactor(m, 0, j))
  for i in 0..3 {
    for j in 0..3 { inverted[j][i] = cofactor(m, i, j) / determinant }
  }

  inverted
}

fn cofactor(m: Square, i: Int, j: Int) -> F64 {
  (below, last, right, far) = ((i + 1) % 3, (i + 2) % 3, (j + 1) % 3, (j + 2) % 3)
  m[below][right] * m[last][far] - m[below][far] * m[last][right]
}

// Squaring again and again leaves only the part of a matrix that has its largest eigenvalue.
fn largest_eigenvalue(m: Square) -> F64 {
  var power = copy m
  for _ in 0..30 {
    power = product(power, power, 1.0 / diagonal_sum(power).powi(2))
  }

  diagonal_sum(product(m, power, 1.0)) / diagonal_sum(power)
}

fn product(a: Square, b: Square, factor: F64) -> Square {
  var both = [[0.0; 3]; 3]
  for i in 0..3 {
    for j in 0..3 { both[i][j] = factor * [0, 1, 2].sum(k => a[i][k] * b[k][j]) }
  }

  both
}

fn diagonal_sum(m: Square) -> F64 { m[0][0] + m[1][1] + m[2][2] }
