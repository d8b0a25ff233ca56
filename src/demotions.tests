test "a demotion lasts for half an hour after the latest jump" {
  var demotions = Demotions()
  demotions.demote(1m)
  demotions.demote(11m)
  expect demotions.covers(each(1m + 1us, 11m, 41m))
  expect not demotions.covers(each(1m, 41m + 1us))
}

test "a new demotion leaves an earlier one, and the gap after it, as they were" {
  var demotions = Demotions()
  demotions.demote(0s)
  demotions.demote(90m)
  expect demotions.covers(30m) and not demotions.covers(31m) and demotions.covers(91m)
}

test "a host that keeps jumping doesn't take more and more memory" {
  gap = each(1s, 30m, 30m + 1us, 2h)
  var demotions = Demotions()
  for turn in 0..100 {
    demotions.demote(gap * turn)
    expect demotions.spells.size <= 4
  }
}
