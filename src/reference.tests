// A slow, plain account of a fit's peak, slopes and information, to judge the program by. The two
// share no code: it tries a grid, integrates hand-made derivatives, and inverts by cofactors.
import ./background { Background }
import ./model { Parameter, Parameters }
import ./samples
import ./series { Series }

type Square = List<List<F64>>

fn square(size: Size, entry: fn(Int, Int) -> F64) -> Square {
  List.filled_by(size, i => List.filled_by(size, j => entry(i, j)))
}

// The matrix is in the units that README.md gives for the condition number.
pub type Fisher { units: [F64; 4], matrix: Square }

pub fn fisher(series: Series, estimates: Parameters<F64>, background: Background) -> Fisher {
  var source = copy estimates, size = 3
  if background is :fitted(blank) {
    live = (series.intervals + blank.intervals).sum(interval => interval.live)
    if estimates.get(:background) * live < 1.0 { source.background = 1.0 / live }
    size = 4
  }

  all = terms(series, source, background)
  raw = square(4, (i, j) => all.sum(term => term.slopes[i] * term.slopes[j] / term.mean))
  units = [
    source.initial_rate,
    source.half_life,
    source.dead_time + 1.0 / (source.initial_rate + source.get(:background)),
    source.initial_rate * (raw[0][0] / raw[3][3]).sqrt(),
  ]

  Fisher { units, matrix: square(size, (i, j) => raw[i][j] * units[i] * units[j]) }
}

// Returns the log-likelihood's derivative by a parameter, in standard deviations of that
// derivative.
pub fn score(
  series: Series,
  source: Parameters<F64>,
  parameter: Parameter,
  background: Background,
) -> F64 {
  var rise = 0.0, variance = 0.0
  for Term { count, mean, slopes } in terms(series, source, background) {
    slope = slopes[Int(parameter)]
    rise += (count / mean - 1.0) * slope
    variance += slope * slope / mean
  }

  rise / variance.sqrt()
}

// Returns the highest log-likelihood on a grid of sources, from no dead time to a load of e^200.
pub fn best_on_grid(series: Series) -> F64 {
  first = series.intervals[0].start
  last = series.intervals[series.intervals.size - 1]
  span = last.start + last.live - first

  var best = -F64.infinity()
  for rung in 0..=24 {
    log_undercount = (F64(rung) * 0.221).expm1()
    load = log_undercount.expm1()

    // This steps through the load that's left at the end, where the counts begin to fall.
    for tenths in -40..=40 {
      mean_lives = log_undercount + F64(tenths) / 10.0
      if mean_lives <= 0.0 { continue }

      // At a given load and half-life, the best rate is the one that matches the total count.
      half_life = span * F64(2).ln() / mean_lives
      unit_rate = samples.source(1.0, half_life, load)
      rate = series.total_count()
        / series.intervals.sum(each => samples.mean_count(unit_rate, each.start - first, each.live))
      best = max(best, samples.log_likelihood(series, samples.source(rate, half_life, load / rate)))
    }
  }

  best
}

data Term { count: F64, mean: F64, slopes: [F64; 4] }

// Returns a term for each interval of the series, and of any blank.
fn terms(series: Series, source: Parameters<F64>, background: Background) -> List<Term> {
  var all = series.intervals.map(interval => {
    start = interval.start - series.intervals[0].start
    mean = samples.mean_count(source, start, interval.live)
    Term { count: F64(interval.count), mean, slopes: count_slopes(source, start, interval.live) }
  })

  if background is :fitted(blank) {
    for interval in blank.intervals {
      slopes = count_slopes(Parameters { ..source, initial_rate: 0.0 }, 0.0, interval.live)
      mean = samples.mean_blank_count(source, interval.live)
      all.push(Term { count: F64(interval.count), mean, slopes: [0.0, 0.0, slopes[2], slopes[3]] })
    }
  }

  all
}

// Returns the expected count's derivative by each parameter, by Simpson's rule.
fn count_slopes(source: Parameters<F64>, start: F64, live: F64) -> [F64; 4] {
  pieces = 200
  var slopes = [0.0; 4]
  for i in 0..=pieces {
    half_lives = (start + live * F64(i) / F64(pieces)) / source.half_life
    rate = source.initial_rate * (-half_lives).exp2()
    weight = if i == 0 or i == pieces { 1.0 } else if i % 2 == 1 { 4.0 } else { 2.0 }
    true_rate = rate + (source.background else 0.0)
    share = weight * live / F64(3 * pieces) / (1.0 + true_rate * source.dead_time).powi(2)
    slopes[0] += share * rate / source.initial_rate
    slopes[1] += share * rate * half_lives * F64(2).ln() / source.half_life
    slopes[2] -= share * true_rate * true_rate
    slopes[3] += share
  }

  slopes
}

pub fn Fisher.standard_error(self, parameter: Parameter) -> F64 {
  i = Int(parameter)
  inverse(@matrix)[i][i].sqrt() * @units[i]
}

// The textbook propagation of errors, from the covariance of the initial rate and the half-life.
pub fn Fisher.rate_error(self, source: Parameters<F64>, elapsed: F64) -> F64 {
  rate = samples.true_rate(source, elapsed)
  by_rate = rate / source.initial_rate * @units[0]
  by_half_life = rate * F64(2).ln() * elapsed / source.half_life.powi(2) * @units[1]
  covariance = inverse(@matrix)
  variance = by_rate * by_rate * covariance[0][0]
    + 2.0 * by_rate * by_half_life * covariance[0][1]
    + by_half_life * by_half_life * covariance[1][1]
  variance.sqrt()
}

pub fn Fisher.condition_number(self) -> F64 {
  largest_eigenvalue(@matrix) * largest_eigenvalue(inverse(@matrix))
}

pub fn Fisher.likeness(self, a: Parameter, b: Parameter) -> F64 {
  (i, j) = (Int(a), Int(b))
  @matrix[i][j].abs() / (@matrix[i][i] * @matrix[j][j]).sqrt()
}

pub fn Fisher.greatest_likeness(self) -> F64 {
  var greatest = 0.0
  for j in 0..@matrix.size {
    for i in 0..j {
      greatest = max(greatest, @likeness(Parameter.all[i], Parameter.all[j]))
    }
  }

  greatest
}

fn inverse(m: Square) -> Square { square(m.size, (i, j) => cofactor(m, j, i) / determinant(m)) }

fn determinant(m: Square) -> F64 {
  if m.is_empty() { 1.0 } else { sum_to(m.size, j => m[0][j] * cofactor(m, 0, j)) }
}

fn cofactor(m: Square, row: Int, column: Int) -> F64 {
  var minor = copy m
  _ = minor.remove(row)
  for edit rest in minor { _ = rest.remove(column) }
  if (row + column) % 2 == 0 { determinant(minor) } else { -determinant(minor) }
}

// Squaring again and again leaves only the part of a matrix that has its largest eigenvalue.
fn largest_eigenvalue(m: Square) -> F64 {
  var power = copy m
  for _ in 0..30 {
    power = product(power, power, 1.0 / diagonal_sum(power).powi(2))
  }

  diagonal_sum(product(m, power, 1.0)) / diagonal_sum(power)
}

fn product(a: Square, b: Square, factor: F64) -> Square {
  square(a.size, (i, j) => factor * sum_to(a.size, k => a[i][k] * b[k][j]))
}

fn diagonal_sum(m: Square) -> F64 { sum_to(m.size, i => m[i][i]) }

fn sum_to(size: Size, term: fn(Int) -> F64) -> F64 { List.filled_by(size, i => term(i)).sum() }

// The textbook deviance of a series and any blank.
pub fn deviance(series: Series, source: Parameters<F64>, background: Background) -> F64 {
  var sum = series.intervals.sum(interval => {
    start = interval.start - series.intervals[0].start
    count_deviance(F64(interval.count), samples.mean_count(source, start, interval.live))
  })

  if background is :fitted(blank) {
    for interval in blank.intervals {
      sum += count_deviance(F64(interval.count), samples.mean_blank_count(source, interval.live))
    }
  }

  sum
}

// The textbook deviance of one count.
pub fn count_deviance(count: F64, mean: F64) -> F64 {
  if count == 0.0 { return 2.0 * mean }
  2.0 * (mean - count + count * ((count - mean) / mean).log1p())
}

// Returns the least deviance with the half-life or the background held at the source's. It starts
// from the source's own load and from a few others, one of them with a much shorter half-life
// if that's free.
pub fn refitted_deviance(
  series: Series,
  source: Parameters<F64>,
  background: Background,
  held: Parameter,
) -> F64 {
  own_load = source.initial_rate * source.dead_time
  observed = source.initial_rate / (1.0 + own_load)
  starts = [(own_load, 0.0), (0.1, 0.0), (10.0, 0.0), (1e4, 0.0), (100.0, -2.0)]
  least = starts.map(((load, shift)) => {
    lowest_near([0.0, load.log1p().sqrt(), shift], ((x, y, z)) => {
      // The squares keep the dead time and the background within their bounds.
      rate = observed * (x + y * y).exp()
      var other = Parameters { ..source, initial_rate: rate, dead_time: (y * y).expm1() / rate }
      if held == :background {
        other.half_life *= z.exp()
      } else if background is :fitted(_) {
        other.background = (source.get(:background).sqrt() + z / series.total_live().sqrt()).powi(2)
      }

      deviance(series, other, background)
    })
  })

  least.min() else panic("there are starts")
}

data Corner { at: [F64; 3], value: F64 }

// Nelder and Mead's search, which is begun again twice in case its simplex has collapsed.
fn lowest_near(start: [F64; 3], f: fn((F64, F64, F64)) -> F64) -> F64 {
  var best = corner_at(start, f)
  for size in [0.1, 0.01, 0.001] {
    var corners: List<Corner> = [best]
    for i in 0..3 {
      var at = copy best.at
      at[i] += size
      corners.push(corner_at(at, f))
    }

    for _ in 0..500 {
      corners.sort_by(corner => corner.value)
      if corners[3].value - corners[0].value < 1e-5 { break }
      improve(edit corners, f)
    }

    best = corners.min_by(corner => corner.value) else panic("there are four")
  }

  best.value
}

fn corner_at(at: [F64; 3], f: fn((F64, F64, F64)) -> F64) -> Corner {
  value = f((at[0], at[1], at[2]))
  Corner { at, value: if value.is_nan() { F64.infinity() } else { value } }
}

// Moves the worst corner along its line through the middle of the others, or else shrinks them all.
fn improve(edit corners: List<Corner>, f: fn((F64, F64, F64)) -> F64) {
  middle = between(between(corners[0].at, corners[1].at, 0.5), corners[2].at, 1.0 / 3.0)
  tries = [0.5, 2.0, 3.0].map(share => corner_at(between(corners[3].at, middle, share), f))
  next = tries.min_by(corner => corner.value) else panic("there are three")
  if next.value < corners[3].value {
    corners[3] = next
  } else {
    for i in 1..4 {
      corners[i] = corner_at(between(corners[0].at, corners[i].at, 0.5), f)
    }
  }
}

fn between(a: [F64; 3], b: [F64; 3], share: F64) -> [F64; 3] {
  [a[0] + share * (b[0] - a[0]), a[1] + share * (b[1] - a[1]), a[2] + share * (b[2] - a[2])]
}
