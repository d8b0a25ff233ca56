const today = Moment.from_seconds(1_800_000_000)

test "a higher population ranks first, whatever the resets" (a: u16, b: u16, reset: Moment?) {
  expect (Standing(a, none).rank(:liveliest) < Standing(b, reset).rank(:liveliest)) == (a > b)
}

test "a later reset ranks first, and none ranks last, whatever the populations" (crowds: [u16; 5]) {
  resets: List<Moment?> = [today + 24h * 2_900_000, today + 1s, today, Moment.epoch(), none]
  ranks = List.filled_by(5, at => Standing(crowds[at], resets[at]).rank(:freshest))
  expect ranks.is_sorted() and Set.of(ranks).size == 5
}

test "a snapshot lasts as long as its searches, and no more than 61 are kept" {
  var standings = Standings()
  standings.add(Standing(999, none))
  for minute in 0..130 {
    uptime = standings.next_due()
    standings.record([Standing(u16(minute), none)], uptime)
    expect standings.snapshots.size <= 61
    for began in [uptime, uptime + 1m - 1us, max(uptime - 1h, 0s)] {
      expect standings.as_of(began).standing(0) == Standing(u16(began.seconds() / 60), none)
    }
  }
}
