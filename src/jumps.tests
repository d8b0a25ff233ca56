fn is_jump(before: u16, after: u16, gap: Duration) -> Bool {
  var trend = Trend(before, 1h)
  trend.observe(after, 1h + gap)
}

test "twenty players can come or go at once, and one more every two seconds" {
  expect not is_jump(50, each(30, 70), 0s) and is_jump(50, each(29, 71), 1s)
  expect not is_jump(50, each(15, 85), 30s) and is_jump(50, each(14, 86), 30s)
  expect is_jump(0, 65535, 1h) and is_jump(65535, 0, 1h)
}

test "small, quick steps add up to a jump" {
  var trend = Trend(0, 0s)
  expect not trend.observe(10, 1ms) and not trend.observe(20, 2ms) and trend.observe(30, 3ms)
}

test "a quiet hour doesn't save up for a jump, and a jump counts once" {
  var trend = Trend(0, 0s)
  expect not trend.observe(0, 1h)
    and trend.observe(90, 1h + 30s)
    and not trend.observe(90, 1h + 31s)
}

test "an exodus excuses a fall for five minutes, and never a rise" {
  var trend = Trend(500, 0s)
  trend.expect_exodus(0s)
  expect not trend.observe(0, 1s) and trend.observe(500, 2s)
  expect not trend.observe(300, 5m - 1us) and trend.observe(0, 5m)
}

test "it agrees with comparing each pair of announcements" (steps: List<(u8, u8)>) {
  var trend = Trend(0, 0s), since_jump: List<(Int, Int)> = [(0, 0)], second = 0
  for (population, gap) in steps {
    second += gap
    expected = since_jump.any(((then, was)) => 2 * (was - population).abs() > 40 + second - then)
    expect trend.observe(population, Duration.from_seconds(second)) == expected
    if expected { since_jump.clear() }
    since_jump.push((second, population))
  }
}
