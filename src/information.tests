import ./reference
import ./samples { source, with_background }

fn of_finite(matrix: Matrix) -> Information {
  of_matrix(matrix, [1.0; 4]) else panic("it's finite")
}

fn of_source(truth: Parameters<F64>, size: Size, live: F64) -> Information {
  at(Measurement(samples.noiseless(truth, size, live), :ignored), truth) else panic("it's finite")
}

test "a matrix that can be inverted by hand" {
  // The eigenvalues are 0.2, 1 and 1.8.
  information = of_matrix(
    [[1.0, 0.8, 0.0], [0.8, 1.0, 0.0], [0.0, 0.0, 1.0]],
    [0.5, 0.1, 1e-6, 0.0],
  ) else panic("it's finite")
  expect information.condition_number().is_near(9.0, 1e-12)
  expect information.standard_error(:initial_rate).is_near(10.0 / 12.0, 1e-12)
  expect information.standard_error(:half_life).is_near(2.0 / 12.0, 1e-12)
  expect information.standard_error(:dead_time).is_near(1e-6, 1e-18)
}

test "the matrix matches one from finite differences of the textbook count" {
  (rate, half_life, dead_time) = (2e3, 100.0, 2e-3)
  truth = source(rate, half_life, dead_time)
  moved = [-1e-5, 1e-5].map(h => [
    source(rate * (1.0 + h), half_life, dead_time),
    source(rate, half_life * (1.0 + h), dead_time),
    source(rate, half_life, dead_time + h * (dead_time + 1.0 / rate)),
  ])

  (i, j) = (each(0..3), each(0..3))
  var entry = 0.0
  for interval in 0..20 {
    start = 40.0 * F64(interval)
    slopes = [i, j].map(k => {
      counts = moved.map(side => samples.mean_count(side[k], start, 40.0))
      (counts[1] - counts[0]) / 2e-5
    })

    entry += slopes[0] * slopes[1] / samples.mean_count(truth, start, 40.0)
  }

  expect (of_source(truth, 20, 40.0).matrix[i][j] / entry).is_near(1.0, 1e-8)
}

test "the pair that's named is the one whose effects are alike" {
  (a, b) = each((0, 1), (0, 2), (1, 2))
  var matrix: Matrix = [[1.0, 0.1, 0.1], [0.1, 1.0, 0.1], [0.1, 0.1, 1.0]]
  matrix[a][b] = each(0.9999, 1.0)
  matrix[b][a] = matrix[a][b]
  expect of_finite(matrix).confounded_pair() == (Parameter.all[a], Parameter.all[b])
}

test "a parameter that has no effect makes the matrix singular" {
  information = of_finite([[1.0, 0.5, 0.0], [0.5, 1.0, 0.0], [0.0, 0.0, 0.0]])
  expect information.condition_number() == F64.infinity()
  expect information.confounded_pair().1 == :dead_time
}

test "fewer than three intervals make the matrix singular" {
  expect of_source(source(1e4, 10.0, 1e-5), each(1, 2), 10.0).condition_number() == F64.infinity()
}

test "the unit of time doesn't change the condition number" {
  seconds = of_source(source(1e4, 600.0, 1e-5), 30, 60.0)
  minutes = of_source(source(6e5, 10.0, 1e-5 / 60.0), 30, 1.0)
  expect (seconds.condition_number() / minutes.condition_number()).is_near(1.0, 1e-9)
}

test "a matrix that overflowed has no condition number" {
  expect of_matrix(List.filled(3, List.filled(3, each(F64.infinity(), F64.nan()))), [1.0; 4])
    is none
}

test "the closest of three likenesses is named, whatever its sign and the parameters' scales" {
  (a, b) = each((0, 1), (0, 2), (1, 2))
  var cosines: Matrix = [[1.0, 0.6, 0.6], [0.6, 1.0, 0.6], [0.6, 0.6, 1.0]]
  cosines[a][b] = 0.7
  cosines[b][a] = 0.7

  scales = each([1e3, 1.0, -1e-3], [-1e-3, 1e3, 1.0], [1.0, -1e-3, 1e3])
  var matrix = copy cosines
  for i in 0..3 {
    for j in 0..3 { matrix[i][j] *= scales[i] * scales[j] }
  }

  expect of_finite(matrix).confounded_pair() == (Parameter.all[a], Parameter.all[b])
}

test "a matrix is singular only where rounding error hides its smallest eigenvalue" {
  (smallest, expected) = each((2e-14, 5e13), (5e-15, F64.infinity()), (-1e-3, F64.infinity()))
  information = of_finite([[1.0, 0.0, 0.0], [0.0, smallest, 0.0], [0.0, 0.0, 0.5]])
  expect information.condition_number() == expected
}

test "with a fitted background, the closest of six pairs is named, in the table's order" {
  (a, b) = each((0, 1), (0, 2), (1, 2), (0, 3), (1, 3), (2, 3))
  var matrix = List.filled(4, List.filled(4, 0.6))
  for i in 0..4 { matrix[i][i] = 1.0 }
  matrix[a][b] = each(0.7, -0.7)
  matrix[b][a] = matrix[a][b]
  expect of_finite(matrix).confounded_pair() == (Parameter.all[a], Parameter.all[b])
}

test "with a background, the errors, the condition number and the pair match the reference's" (
  seed: u32,
) {
  experiment = samples.background_experiment(seed)
  samples.Experiment { truth, series } = experiment
  background = samples.background_for(experiment, each(samples.ways_to_allow), seed)
  estimates = if each(true, false) { truth } else { with_background(truth, 0.0) }

  actual = at(Measurement(series, background), estimates) else panic("it's finite")
  expected = reference.fisher(series, estimates, background)
  expect (actual.condition_number() / expected.condition_number()).is_near(1.0, 1e-6)
  for parameter in background.fitted_parameters() {
    expect (actual.standard_error(parameter) / expected.standard_error(parameter)).is_near(
      1.0,
      1e-6,
    )
  }

  pair = actual.confounded_pair()
  expect expected.likeness(pair.0, pair.1).is_near(expected.greatest_likeness(), 1e-9)
}

test "a low background isn't ill-conditioned, and empty intervals don't make it exactly known" {
  // One count in all 10,000 s would be a rate of 1e-4, and as uncertain as that.
  truth = with_background(source(1e4, 1.0, 1e-5), each(0.0, 1e-30, 1e-4))
  blank = samples.of_counts(9960.0, [0])
  matrix = at(Measurement(samples.noiseless(truth, 40, 1.0), :fitted(blank)), truth)
    else panic("it's finite")
  expect matrix.condition_number() < 1e3
  expect matrix.standard_error(:background).is_near(1e-4, 1e-6)
}

test "the rate's error at another time takes in the half-life's, and their correlation" {
  // Each has a variance of 25/9, and their covariance is -20/9.
  information = of_finite([[1.0, 0.8, 0.0], [0.8, 1.0, 0.0], [0.0, 0.0, 1.0]])
  (mean_lives, ninths) = each((0.0, 25.0), (0.8, 9.0), (1.0, 10.0), (-1.0, 90.0))
  error = information.relative_rate_error(mean_lives / F64(2).ln())
  expect (error * error).is_near(ninths / 9.0, 1e-12)
}

test "the rate's error at any time matches the reference's, however the background is given" (
  seed: u32,
) {
  experiment = samples.background_experiment(seed)
  samples.Experiment { truth, series } = experiment
  background = samples.background_for(experiment, each(samples.Way.all), seed)
  actual = at(Measurement(series, background), truth) else panic("it's finite")
  expected = reference.fisher(series, truth, background)
  for half_lives in [-100.0, -1.5, 0.0, 0.3, 2.0, 7.0, 100.0] {
    elapsed = half_lives * truth.half_life
    error = actual.relative_rate_error(half_lives) * samples.true_rate(truth, elapsed)
    expect (error / expected.rate_error(truth, elapsed)).is_near(1.0, 1e-6)
  }
}
