fn add_two(first: (F64, F64), second: (F64, F64)) {
  var series = Series()
  series.add(Interval { start: first.0, live: first.1, count: 1 })
  series.add(Interval { start: second.0, live: second.1, count: 0 })
}

test "intervals may touch or leave a gap" {
  add_two((0.0, 10.0), (10.0, 5.0))
  add_two((-20.0, 10.0), (35.0, 5.0))
}

test "intervals that touch as written aren't taken to overlap" (start: i32, live: u16) {
  milliseconds = Int(live) + 1
  seconds = [Int(start), milliseconds, Int(start) + milliseconds].map(n => F64.from_decimal(n, -3))
  add_two((seconds[0], seconds[1]), (seconds[2], 1.0))
}

test "an overlap is rejected, even a small one on a late clock" {
  expect add_two((0.0, 10.0), (9.0, 5.0)) fails :overlap
  expect add_two((0.1, 0.2), (0.299999999999, 5.0)) fails :overlap
  expect add_two((1.8e9, 10.0), (1800000009.99999, 5.0)) fails :overlap
}

test "an earlier or equal start is out of order" {
  expect add_two((10.0, 1.0), (each(0.0, 10.0), 1.0)) fails :out_of_order
}

test "an interval needs live time, an end and a count of zero or more" {
  expect add_two((0.0, each(0.0, -0.0, -1.0)), (10.0, 1.0)) fails :no_live_time
  expect add_two((0.0, 1.0), (1e308, 1e308)) fails :endless

  var series = Series()
  expect series.add(Interval { start: 0.0, live: 1.0, count: -1 }) fails :negative_count
}
