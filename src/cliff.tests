import ./model { Parameters }
import ./reference
import ./samples

fn misfit_of(counts: [Int], background: Background) -> F64 {
  best(Measurement(samples.of_counts(1.0, counts), background)).misfit
}

fn textbook_misfit(count: F64, mean: F64) -> F64 { reference.count_deviance(count, mean) / 2.0 }

// Tries a drop in each interval of one second, from one observed rate to another.
fn misfit_between(counts: [Int], level: F64, floor: F64) -> F64 {
  var least = F64.infinity()
  for drop in 0..counts.size {
    var misfit = 0.0
    for i, count in counts {
      mean = if i < drop {
        level
      } else if i > drop {
        floor
      } else {
        F64(count).clamp(floor, level)
      }

      misfit += textbook_misfit(F64(count), mean)
    }

    least = min(least, misfit)
  }

  least
}

test "the best cliff drops during the last interval with counts, or just after it" {
  // The level is 10 each time.
  uneven = 12.0 * F64(1.2).ln() + 8.0 * F64(0.8).ln()
  expect misfit_without_background(samples.of_counts(2.0, [12, 8, 3, 0])).is_near(uneven, 1e-12)
  expect misfit_without_background(samples.of_counts(2.0, [8, 12, 0, 0])).is_near(uneven, 1e-12)
  expect misfit_without_background(samples.of_counts(2.0, [0, 20]))
    .is_near(20.0 * F64(2).ln(), 1e-12)
  expect misfit_without_background(samples.of_counts(2.0, [each(0, 10), 0])).is_near(0.0, 1e-12)
}

test "real parameters come as near to the cliff as floats allow" {
  // The detector sees 5 counts a second until 4.6 s, which is 900 half-lives.
  steep = samples.source(5.0 * F64(900).exp2(), 4.6 / 900.0, 0.2)
  series = samples.of_counts(2.0, [12, 8, 3, 0])
  expect likelihood.misfit(Measurement(series, :ignored), steep)
    .is_near(misfit_without_background(series), 1e-9)
}

test "a held background with no source is matched by the dead time, if it's high enough" {
  expect misfit_of([40, 40, 40], :held(each(40.0, 41.0, 1e6))).is_near(0.0, 1e-12)
}

test "a drop to a held background is matched, between intervals or partway through one" {
  // A dead time of 1/100 s would bring the background down to 20.
  floor = each(20, 22, 25)
  expect misfit_of([100, 100, each(100, 60), floor, floor], :held(25.0)).is_near(0.0, 1e-12)
}

test "no dead time raises a held background, or lowers it further than the level allows" {
  expect misfit_of([100, 100, 100, 30, 30, 30], :held(25.0))
    .is_near(2.0 * textbook_misfit(30.0, 25.0), 1e-12)
  expect misfit_of([100, 100, 10, 10], :held(25.0)) > 5.0
}

test "the best cliff is the best on a grid of dead times and levels" (drawn: [u8; 5], rate: u8) {
  counts = drawn.map(count => Int(count) + 1)
  held = (F64(rate) / 25.0).exp2()

  var least = F64.infinity()
  for i in 0..=100 {
    floor = min(held, 256.0) * (F64(i) / 100.0).powi(2)
    highest = if floor < held { min(1.0 / (1.0 / floor - 1.0 / held), 256.0) } else { 256.0 }
    for j in 0..=40 {
      level = floor + max(highest - floor, 0.0) * F64(j) / 40.0
      least = min(least, misfit_between(counts, level, floor))
    }
  }

  found = misfit_of(counts, :held(held))
  expect 0.9 * least - 1.0 <= found <= least + 1e-9
}

// A separate scan of the dead time found these peaks.
test "both peaks are found where two dead times suit a saturated cliff" {
  (before, after) = (Pool { count: 3.0, live: 0.03 }, Pool { count: 850.0, live: 2000.0 })
  [(high, _), (low, _)] = rates(before, after, :held(0.5)) else panic("it's saturated")
  expect high.is_near(62.31, 0.01) and low.is_near(3.430, 0.001)
}

test "a vanishing background gives the cliff that drops to nothing" (drawn: [u8; 4]) {
  counts = drawn.map(count => Int(count) + 100) + [0, 0]
  expect misfit_of(counts, :held(1e-200)).is_near(misfit_of(counts, :ignored), 1e-9)
}

test "real parameters come as near to a saturated cliff as floats allow" {
  // The detector sees 100 counts a second until 2.5 s, which is 900 half-lives, and then 20.
  steep = Parameters {
    initial_rate: 125.0 * F64(900).exp2(),
    half_life: 2.5 / 900.0,
    dead_time: 0.01,
    background: 25.0,
  }

  measurement = Measurement(samples.of_counts(1.0, [110, 90, 60, 24, 16]), :held(25.0))
  expect likelihood.misfit(measurement, steep).is_near(best(measurement).misfit, 1e-9)
}

test "the misfit stays precise with huge counts" {
  (level, floor) = (4_000_000_000_000_000_000, 1_000_000_000_000_000_000)
  counts = [level - 2_000_000_000, level + 2_000_000_000, floor, floor]
  expect misfit_of(counts, :held(1e18)).is_near(1.0, 1e-3)
}

test "a fitted background matches any drop, but no rise" {
  no_blank: Background = :fitted(Series())
  expect misfit_of([100, 100, each(100, 60), 7, 7], no_blank).is_near(0.0, 1e-12)
  expect misfit_of([100, 100, 0, 0], no_blank).is_near(0.0, 1e-12)
  expect misfit_of([10, 30], no_blank)
    .is_near(textbook_misfit(10.0, 20.0) + textbook_misfit(30.0, 20.0), 1e-12)
}

test "a cliff's floor has to suit the blank too" {
  blank: Background = :fitted(samples.of_counts(1.0, [30, 30]))
  pooled = 2.0 * (textbook_misfit(10.0, 20.0) + textbook_misfit(30.0, 20.0))
  expect misfit_of([100, 100, 10, 10], blank).is_near(pooled, 1e-12)
  expect misfit_of([10, 10], blank).is_near(pooled, 1e-12)
  expect misfit_of([100, 100], blank).is_near(0.0, 1e-12)
}

test "with a blank, the best cliff is the best on a grid of floors and levels" (
  drawn: [u8; 5],
  in_blank: u8,
) {
  counts = drawn.map(count => Int(count) + 1)
  var least = F64.infinity()
  for i in 0..=64 {
    floor = (F64(i) / 4.0).powi(2)
    for j in i..=64 {
      misfit = misfit_between(counts, (F64(j) / 4.0).powi(2), floor)
      least = min(least, misfit + textbook_misfit(F64(in_blank), floor))
    }
  }

  found = misfit_of(counts, :fitted(samples.of_counts(1.0, [Int(in_blank)])))
  expect least - 0.5 <= found <= least + 1e-9
}
