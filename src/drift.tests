const hour = 3_600_000

test "a clock is taken to be right until its first sample, which is believed" {
  var drift = Drift {}
  expect drift.on_clock(hour) == hour
  drift.learn(hour, hour + 72_000)
  expect drift.ppm == 20_000 and drift.on_clock(hour / 2) == 1_836_000
}

test "the estimate follows a clock whose rate changes" (from: Ppm, to: Ppm) {
  var drift = Drift { ppm: from }
  for _ in 0..40 { drift.learn(10 * million, 10 * (million + to)) }
  expect drift.ppm is some(ppm) and (ppm - to).abs() <= 5
}

test "one odd sample moves the estimate only a quarter of the way" {
  var drift = Drift { ppm: 1000 }
  drift.learn(million, million - 7000)
  expect drift.ppm == -1000
}

test "a reset clock, or a very short time, teaches nothing" {
  (true_ms, clock_ms) = each(
    (hour, -5 * hour),
    (hour, hour / 2),
    (-hour, hour),
    (0, 0),
    (9999, 10_500),
    (min_sample_ms, 999_999_999_999_999),
  )
  var drift = Drift { ppm: 1000 }
  drift.learn(true_ms, clock_ms)
  expect drift.ppm == 1000
}
