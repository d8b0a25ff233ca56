// Works out when a world is next erased, and when it last was.
import time { Date, TimeOfDay }
import tzdata
import zone { LocalTime, Zone }

pub type Days = u16 where it >= 1

// The monthly ones take their date or weekday from the first reset.
pub type Repeat =
  | once
  | every_days(Days)
  | monthly_on_date     // or on the last day of a month that's too short
  | monthly_on_weekday  // such as the second Thursday
  | monthly_on_last_weekday

// Resets follow the host's own clocks, so one at 19:00 stays there through summer time.
pub data Schedule { first: Date, time: TimeOfDay, repeat: Repeat }

// A fifth Thursday doesn't come each month, and not every Thursday is a last one.
pub fn Schedule.is_consistent(self) -> Bool {
  match @repeat {
    :monthly_on_weekday => @first.day <= 28
    :monthly_on_last_weekday => @date_of(0) == @first
    :once | :every_days(_) | :monthly_on_date => true
  }
}

// The first reset is number 0. Returns none if there's no such reset before the year 10000.
fn Schedule.date_of(self, number: u32) -> Date? {
  // A recurring reset only stops with the calendar, whose last day is number 2,932,896.
  claim if result is none {
    match @repeat {
      :once => number > 0
      :every_days(days) => @first.day_number() + number * days > 2_932_896
      else => 12 * @first.year + @first.month + number >= 12 * 10_000
    }
  }

  match @repeat {
    :once => if number == 0 { @first } else { none }
    :every_days(days) => @first.plus_days(Int(number) * days)
    :monthly_on_date => @first.plus_months(number)
    :monthly_on_weekday => {
      week_start = (try @first.plus_months(number)).with_day(1 + (Int(@first.day) - 1) / 7 * 7)
      week_start.plus_days((@first.weekday() - week_start.weekday()).floor_mod(7))
    }
    :monthly_on_last_weekday => {
      month_end = (try @first.plus_months(number)).year_month().last_day()
      month_end.plus_days(-(month_end.weekday() - @first.weekday()).floor_mod(7))
    }
  }
}

// A time that the clocks repeat or skip is read as in iCalendar (RFC 5545).
fn Schedule.reset(self, clocks: Zone, number: u32) -> Moment? {
  match clocks.to_moment(LocalTime { date: try @date_of(number), time: @time }) {
    :unique(moment) | :ambiguous(moment, _) | :skipped(_, moment) => moment
  }
}

// Returns how many resets are surely over by `today`, a date in UTC, so that a schedule that began
// long ago costs no more than a new one. No zone is as much as a day behind UTC.
fn Schedule.surely_past(self, today: Date) -> u32 {
  claim every number: u32 {
    if number < result and @date_of(number) is some(date) { time.days_between(date, today) >= 2 }
  }

  claim result == 0 or @date_of(result - 1) is not none

  count = match @repeat {
    :once => 0
    :every_days(days) => (time.days_between(@first, today) - 1) / days
    :monthly_on_date | :monthly_on_weekday | :monthly_on_last_weekday =>
      @first.year_month().months_until(today.year_month()) - 1
  }

  u32(max(count, 0))
}

// Returns the first reset at or after `start`, or none if there are no more.
pub fn Schedule.next_from(self, clocks: Zone, start: Moment) -> Moment? {
  claim if result is some(reset) { reset >= start }

  spec is_ordinary = @is_ordinary(clocks, start)

  // It's one of the schedule's resets, and every one before it is over.
  claim if result is some(reset) and is_ordinary {
    any number: u32 {
      @reset(clocks, number) == reset and @are_over(clocks, number, start)
    }
  }

  claim if result is none and is_ordinary {
    every number: u32 { @reset(clocks, number) is not some(reset) or reset < start }
  }

  @reset(clocks, @count_past(clocks, start))
}

// Returns the latest reset before `start`, or none if the first is still to come.
pub fn Schedule.last_before(self, clocks: Zone, start: Moment) -> Moment? {
  // It's one of the schedule's resets and has passed, and no later one has.
  claim if result is some(last) and @is_ordinary(clocks, start) {
    last < start and any number: u32 { @reset(clocks, number) == last }
  }

  claim if @is_ordinary(clocks, start) and @runs_in_order(clocks) {
    every number: u32 {
      if @reset(clocks, number) is some(reset) and reset < start {
        result is some(last) and reset <= last
      }
    }
  }

  count = @count_past(clocks, start)
  if count == 0 { none } else { @reset(clocks, count - 1) }
}

// Returns how many resets are before `start`, which is also the number of the next.
fn Schedule.count_past(self, clocks: Zone, start: Moment) -> u32 {
  claim @reset(clocks, result) is not some(next) or next >= start
  claim if @is_ordinary(clocks, start) { @are_over(clocks, result, start) }
  claim result == 0 or @date_of(result - 1) is not none

  var number = @surely_past(time.date(start))
  loop {
    reset = @reset(clocks, number) else return number
    if reset >= start { return number }
    number += 1
  }
}

pub data ZonedSchedule { schedule: Schedule, zone_name: Text }

// A listing's schedule, with its last reset before `since` and its first two from then on, so that
// a query seldom has to load a zone. Resets are about a day apart at least, and hosts announce far
// more often.
pub data NearbyResets {
  announced: ZonedSchedule? = none,
  since: Moment = Moment.epoch(),
  previous: Moment? = none,
  first: Moment? = none,
  second: Moment? = none,
}

// `tzdata.load` takes longer to find that a name is unknown than the rest of a refusal takes.
const zone_names: Set<Text> = Set.of(tzdata.names())

pub spec fn ZonedSchedule.has_known_zone(self) -> Bool {
  zone_names.has(@zone_name) and tzdata.load(@zone_name) is not none
}

// Returns none if the zone is unknown.
pub fn ZonedSchedule.resets_near(self, now: Moment) -> NearbyResets? {
  if not zone_names.has(@zone_name) { return none }
  clocks = try tzdata.load(@zone_name)
  previous = @schedule.last_before(clocks, now)
  first = @schedule.next_from(clocks, now)
  second = if first is some(reset) { @schedule.next_from(clocks, reset + 1us) } else { none }
  NearbyResets { announced: self, since: now, previous, first, second }
}

// Whether these settle the last reset and the next. They do unless the calendar has been moved.
pub fn NearbyResets.covers(self, now: Moment) -> Bool {
  @announced is none or @since <= now <= (@second else now)
}

pub fn NearbyResets.next(self, now: Moment) -> Moment? {
  if not @covers(now) and @announced is some(announced) {
    return announced.schedule.next_from(load_listed(announced.zone_name), now)
  }

  first = try @first
  if first >= now { first } else { @second }
}

pub fn NearbyResets.last(self, now: Moment) -> Moment? {
  if not @covers(now) and @announced is some(announced) {
    return announced.schedule.last_before(load_listed(announced.zone_name), now)
  }

  if @first is some(first) and first < now { first } else { @previous }
}

// The zones that one pass over the list has loaded. Loading one takes a hundred times as long as
// working out a reset.
pub type Zones { loaded: Map<Text, Zone> = Map() }
  claim every name, clocks in @loaded {
    tzdata.load(name) is some(real) and identical(clocks, real)
  }

pub fn Zones.new() -> Zones { Zones {} }

pub fn Zones.last_reset(edit self, resets: NearbyResets, now: Moment) -> Moment? {
  claim result == resets.last(now)

  if not resets.covers(now) and resets.announced is some(announced) {
    clocks = @loaded.get_or_insert_by(announced.zone_name, () => load_listed(announced.zone_name))
    return announced.schedule.last_before(clocks, now)
  }

  resets.last(now)
}

fn load_listed(zone_name: Str) -> Zone {
  tzdata.load(zone_name) else panic("an unknown zone is never listed")
}

// ## Proofs

// What the claims about passing over no reset assume.
pub spec fn Schedule.is_ordinary(self, clocks: Zone, start: Moment) -> Bool {
  start >= Moment.epoch() and @lags_under_a_day(clocks)
}

// A Zone can be a week behind UTC, but it's tested that none in the tz database is a day behind.
spec fn Schedule.lags_under_a_day(self, clocks: Zone) -> Bool {
  every number: u32 {
    if @date_of(number) is some(date) and @reset(clocks, number) is some(reset) {
      reset < date.at(@time) + 24h
    }
  }
}

// What the claims about the last reset assume too. It holds unless a zone leaps by over a day.
pub spec fn Schedule.runs_in_order(self, clocks: Zone) -> Bool {
  every a: u32 {
    every b: u32 {
      if a <= b and @reset(clocks, a) is some(earlier) and @reset(clocks, b) is some(later) {
        earlier <= later
      }
    }
  }
}

// Whether the first `count` resets are all before `start`.
spec fn Schedule.are_over(self, clocks: Zone, count: u32, start: Moment) -> Bool {
  every number: u32 {
    if number < count and @reset(clocks, number) is some(reset) { reset < start }
  }
}

// Each date is the one that PROTOCOL.md's table gives.
pub proof fn dates_follow_the_protocol(schedule: Schedule, number: u32, date: Date) {
  require schedule.is_consistent(), schedule.date_of(number) == date

  spec first = schedule.first
  spec repeat = schedule.repeat
  spec is_in_month = 12 * (date.year - first.year) + date.month - first.month == number
  spec month_size = time.days_in_month(date.year, date.month)
  claim if repeat == :once { number == 0 and date == first }
  claim if repeat is :every_days(days) { time.days_between(first, date) == number * days }
  claim if repeat == :monthly_on_date { is_in_month and date.day == min(first.day, month_size) }
  claim if repeat is :monthly_on_weekday | :monthly_on_last_weekday {
    date.weekday() == first.weekday()
  }

  claim if repeat == :monthly_on_weekday {
    is_in_month and (date.day + 6) / 7 == (first.day + 6) / 7
  }

  claim if repeat == :monthly_on_last_weekday { is_in_month and date.day + 7 > month_size }

  if first.plus_months(number) is some(month) {
    week_start = month.with_day(1 + (first.day - 1) / 7 * 7)
    month_end = month.year_month().last_day()
    in_the_same_month(week_start, date)  // The first four weeks fit in every month.
    in_the_same_month(month_end, date)
    lands_on(week_start, first.weekday(), date)
    lands_on(month_end, first.weekday(), date)
  }
}

proof fn lands_on(from: Date, weekday: Int, to: Date) {
  require 1 <= weekday <= 7

  claim if from.plus_days((weekday - from.weekday()).floor_mod(7)) == to { to.weekday() == weekday }
  claim if from.plus_days(-(from.weekday() - weekday).floor_mod(7)) == to {
    to.weekday() == weekday
  }
}

proof fn in_the_same_month(from: Date, to: Date) {
  spec day = from.day + time.days_between(from, to)
  claim if 1 <= day <= time.days_in_month(from.year, from.month) {
    to.year == from.year and to.month == from.month and to.day == day
  }
}
