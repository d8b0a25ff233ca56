fn zone_named(name: Str) -> Zone { tzdata.load(name) else panic("no such zone") }

fn moment(text: Str) -> Moment { time.parse(text) else panic("not a timestamp") }

fn schedule(first: Str, at: Str, repeat: Repeat) -> Schedule {
  Schedule {
    first: Date.parse(first) else panic("not a date"),
    time: TimeOfDay.parse(at) else panic("not a time"),
    repeat,
  }
}

fn in_stockholm(resets: Schedule, start: Str) -> Moment? {
  resets.next_from(zone_named("Europe/Stockholm"), moment(start))
}

fn last_in_stockholm(resets: Schedule, start: Str) -> Moment? {
  resets.last_before(zone_named("Europe/Stockholm"), moment(start))
}

test "a single reset is the last one once it has passed, and ever after" {
  resets = schedule("2027-01-07", "19:00", :once)
  expect last_in_stockholm(resets, each("2020-01-01T00:00:00Z", "2027-01-07T18:00:00Z")) is none
  expect last_in_stockholm(resets, each("2027-01-07T18:00:01Z", "9000-01-01T00:00:00Z"))
    == moment("2027-01-07T18:00:00Z")
}

test "a single reset is next until it has passed" {
  resets = schedule("2027-01-07", "19:00", :once)
  expect in_stockholm(resets, "2020-01-01T00:00:00Z") == moment("2027-01-07T18:00:00Z")
  expect in_stockholm(resets, "2027-01-07T18:00:00Z") == moment("2027-01-07T18:00:00Z")
  expect in_stockholm(resets, "2027-01-07T18:00:01Z") is none
}

test "a fortnightly reset keeps its local time in summer" {
  resets = schedule("2027-01-07", "19:00", :every_days(14))
  expect in_stockholm(resets, "2027-03-05T00:00:00Z") == moment("2027-03-18T18:00:00Z")
  expect in_stockholm(resets, "2027-03-19T00:00:00Z") == moment("2027-04-01T17:00:00Z")
}

test "a skipped 02:30 is 03:30, and a repeated one happens only the first time" {
  resets = schedule("2027-01-01", "02:30", :every_days(1))
  expect in_stockholm(resets, "2027-03-28T00:00:00Z") == moment("2027-03-28T01:30:00Z")
  expect in_stockholm(resets, "2027-10-31T00:00:00Z") == moment("2027-10-31T00:30:00Z")
  expect in_stockholm(resets, "2027-10-31T00:31:00Z") == moment("2027-11-01T01:30:00Z")
}

test "a reset on the 31st falls on the last day of a short month, and then goes back" {
  resets = schedule("2027-01-31", "12:00", :monthly_on_date)
  expect in_stockholm(resets, "2028-02-01T00:00:00Z") == moment("2028-02-29T11:00:00Z")
  expect in_stockholm(resets, "2028-03-01T00:00:00Z") == moment("2028-03-31T10:00:00Z")
}

test "the fourth Thursday isn't always the last" {
  fourth = schedule("2027-01-28", "19:00", :monthly_on_weekday)
  last = Schedule { ..fourth, repeat: :monthly_on_last_weekday }
  expect in_stockholm(fourth, "2027-04-01T00:00:00Z") == moment("2027-04-22T17:00:00Z")
  expect in_stockholm(last, "2027-04-01T00:00:00Z") == moment("2027-04-29T17:00:00Z")
  expect fourth.is_consistent() and last.is_consistent()
  expect not schedule("2027-04-29", "19:00", :monthly_on_weekday).is_consistent()
  expect not schedule("2027-04-22", "19:00", :monthly_on_last_weekday).is_consistent()
}

test "a schedule can begin long ago, and ends with the calendar" {
  daily = schedule("1971-01-01", "12:00", :every_days(1))
  expect in_stockholm(daily, "9000-01-01T00:00:00Z") == moment("9000-01-01T11:00:00Z")
  expect in_stockholm(daily, "9999-12-31T12:00:00Z") is none
  expect last_in_stockholm(daily, "9999-12-31T12:00:00Z") == moment("9999-12-31T11:00:00Z")
}

// The model tests each day of the calendar in turn.
fn is_reset_day(resets: Schedule, day: Date) -> Bool {
  first = resets.first
  month_size = time.days_in_month(day.year, day.month)
  same_weekday = day.weekday() == first.weekday()
  match resets.repeat {
    :once => day == first
    :every_days(days) => time.days_between(first, day) % days == 0
    :monthly_on_date => day.day == first.day or (day.day == month_size and first.day > month_size)
    :monthly_on_weekday => same_weekday and (day.day + 6) / 7 == (first.day + 6) / 7
    :monthly_on_last_weekday => same_weekday and day.day + 7 > month_size
  }
}

fn model_resets(resets: Schedule, clocks: Zone, days: Int) -> List<Moment> {
  List
    .filled_by(days, n => resets.first.plus_days(n) else panic("the calendar ended"))
    .filter(day => is_reset_day(resets, day))
    .map(date => match clocks.to_moment(LocalTime { date, time: resets.time }) {
      :unique(moment) | :ambiguous(moment, _) | :skipped(_, moment) => moment
    })
}

test "both resets agree with a walk through the calendar, on both sides of the date line" {
  clocks = zone_named(each("Europe/Stockholm", "Pacific/Kiritimati", "Pacific/Pago_Pago"))
  repeat: Repeat = each(
    :once,
    :every_days(1),
    :every_days(2),
    :every_days(14),
    :monthly_on_date,
    :monthly_on_weekday,
    :monthly_on_last_weekday,
  )

  for day in 1..=31 {
    for at in ["00:00", "23:59"] {
      resets = schedule("2027-01-{day.zero_pad(2)}", at, repeat)
      if not resets.is_consistent() { continue }

      // Each reset is the next one from just after the one before it, up to its own moment.
      var start = moment("2026-01-01T00:00:00Z"), last: Moment? = none
      for reset in model_resets(resets, clocks, 430) {
        expect resets.next_from(clocks, start) == reset and resets.next_from(clocks, reset) == reset
        expect [start, reset].all(now => resets.last_before(clocks, now) == last)
        start = reset + 1us
        last = reset
      }
    }
  }
}

// The proof that no reset is passed over assumes this.
test "no zone is as much as a day behind UTC" {
  for name in tzdata.names() {
    clocks = zone_named(name)
    for quarter in 0..4 * 70 {
      expect clocks.offset_at(moment("1970-12-31T00:00:00Z") + 24h * 91 * quarter).seconds > -86_400
    }
  }
}

// The proof that no later reset has passed assumes that a schedule's resets never run backward.
test "no zone leaps forward by more than a day" {
  start = moment("1970-12-31T00:00:00Z")
  for name in tzdata.names() {
    clocks = zone_named(name)
    offsets =
      List.filled_by(4 * 70, quarter => clocks.offset_at(start + 24h * 91 * quarter).seconds)
    for at in 1..offsets.size { expect Int(offsets[at]) - offsets[at - 1] <= 86_400 }
  }
}

test "every zone in the tz database is known, by its old names too" {
  once = schedule("2027-01-07", "19:00", :once)
  for zone_name in tzdata.names() + ["US/Eastern", "Asia/Calcutta"] {
    expect ZonedSchedule { schedule: once, zone_name }.resets_near(Moment.epoch()) is not none
  }
}

fn nearby_in_stockholm(resets: Schedule, now: Moment) -> NearbyResets {
  zoned = ZonedSchedule { schedule: resets, zone_name: "Europe/Stockholm" }
  zoned.resets_near(now) else panic("no such zone")
}

test "once the announced reset has passed, the one after it is next" {
  now = moment("2027-01-07T17:59:00Z")
  weekly = nearby_in_stockholm(schedule("2027-01-07", "19:00", :every_days(7)), now)
  expect weekly.next(now + 1m) == moment("2027-01-07T18:00:00Z")
  expect weekly.next(now + 2m) == moment("2027-01-14T18:00:00Z")
  expect nearby_in_stockholm(schedule("2027-01-07", "19:00", :once), now).next(now + 2m) is none
}

test "a listing's last reset is its schedule's, whenever that was announced" (minutes: i16) {
  resets = schedule("2027-01-07", "19:00", each(Repeat.once, :every_days(1), :every_days(7)))
  first = moment("2027-01-07T18:00:00Z")
  nearby = nearby_in_stockholm(resets, first + each(-1m, 0s, 1m, 100h))
  var zones = Zones()
  for now in [first, first + 1us, first + 24h, first + 24h + 1us, first + 1m * minutes] {
    expect zones.last_reset(nearby, now) == nearby.last(now)
    expect nearby.last(now) == resets.last_before(zone_named("Europe/Stockholm"), now)
  }
}

test "on the day that Samoa skipped, two resets fell together" {
  resets = schedule("2011-12-01", "12:00", :every_days(1))
  (clocks, both) = (zone_named("Pacific/Apia"), moment("2011-12-30T22:00:00Z"))
  expect resets.last_before(clocks, both) == both - 24h
  expect resets.last_before(clocks, both + each(1us, 24h)) == both
}
