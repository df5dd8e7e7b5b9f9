import ./samples

test "an estimate shows enough digits for its standard error" {
  expect measured(153.21432, 0.185) == "153.214"
  expect measured(153.21432109, 0.0000185) == "153.2143211"
  expect measured(3.970241e-6, 7.25e-8) == "3.97024e-06"
  expect measured(0.0, 7.25e-8) == "0"
}

test "a dead time on its bound is pointed out" {
  series = samples.of_counts(10.0, [8200, 4000, 2000, 1000])
  text = of_fit(series, fit.of(series, fit.default_limit))
  expect text.contains("The dead time is at its bound of zero")
  expect text.contains("with 1 degree of freedom")
}

test "a fit through every point has residuals that are numbers" (extra: u8) {
  series = samples.of_counts(10.0, [7000 + Int(extra), 4000, 2000])
  text = of_fit(series, fit.of(series, fit.default_limit))
  expect text.contains("The deviance is 0.00, with 0 degrees of freedom")
  expect text.count(" 0.00\n") == 3
}

test "a refusal names its pair" {
  expect of_refusal(:ill_conditioned((:initial_rate, :half_life), 2.5e7), 1e6)
    == "the data can't tell the initial rate from the half-life: "
      + "the condition number is 2.5e+07, and the limit is 1000000"
  expect of_refusal(:unsettled((:half_life, :dead_time)), 1e6)
    == "the data can't tell the half-life from the dead time: "
      + "the search found no peak in the likelihood"
}

test "a condition number is never rounded to the other side of the limit" {
  series = samples.of_counts(1.0, [900, 500, 260, 130])
  expect of_fit(series, fit.of(series, 653.895)).contains("is 653.89, and the limit is 653.895.")

  (number, limit, shown) = each((286.54, 286.52, "286.54"), (1000000.5, 1e6, "1000000.5"))
  expect of_refusal(:ill_conditioned((:initial_rate, :dead_time), number), limit)
    .ends_with("the condition number is {shown}, and the limit is {limit}")
}

test "a condition number one float from the limit is shown on its own side" (thousandths: u32) {
  limit = 1.0 + F64(thousandths) / 1000.0
  number = limit.nextafter(each(0.0, limit, F64.infinity()))
  shown = condition_text(number, limit).to_float() else panic("it's a number")
  expect (shown > limit) == (number > limit)
  expect (shown / number).is_near(1.0, 5e-4)
}
