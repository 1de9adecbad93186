test "the clock starts again each day" {
  expect (day_number(1439), clock_text(1439)) == (1, "23:59")
  expect (day_number(1445), clock_text(1445)) == (2, "00:05")
}

test "riding rises smoothly into the evening rush" {
  expect [16 * 60, 16 * 60 + 30, 17 * 60].map(now => percent_riding(now)) == [42, 62, 82]
  expect not is_rush(1019) and is_rush(1020) and is_rush(1440 + 1199) and not is_rush(1200)
}

test "a whole day holds all of the riding, wherever it starts" (start: u16) {
  expect (share_of_riding(start, 24) - 1.0).abs() < 0.001
}

test "the air is hottest in the afternoon" {
  expect Weather.summer.air(15 * 60) == 32_000 and Weather.summer.air(4 * 60) == 24_000
}
