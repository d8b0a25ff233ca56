// Works out when a world is next erased.
import time { Date, TimeOfDay }
import zone { LocalTime, Zone }

pub type Days = u16 where it >= 1

// The monthly ones take their date or weekday from the first reset.
pub type Repeat =
  | once
  | every_days(Days)
  | monthly_on_date     // or on the last day of a month that's too short
  | monthly_on_weekday  // such as the second Thursday
  | monthly_on_last_weekday

// Resets follow the host's own clocks, so one at 19:00 stays there through summer time.
pub data Schedule { first: Date, time: TimeOfDay, repeat: Repeat }

// A fifth Thursday doesn't come each month, and not every Thursday is a last one.
pub fn Schedule.is_consistent(self) -> Bool {
  match @repeat {
    :monthly_on_weekday => @first.day <= 28
    :monthly_on_last_weekday => @date_of(0) == @first
    :once | :every_days(_) | :monthly_on_date => true
  }
}

// The first reset is number 0. Returns none if there's no such reset before the year 10000.
fn Schedule.date_of(self, number: u32) -> Date? {
  match @repeat {
    :once => if number == 0 { @first } else { none }
    :every_days(days) => @first.plus_days(Int(number) * days)
    :monthly_on_date => @first.plus_months(number)
    :monthly_on_weekday => {
      week_start = (try @first.plus_months(number)).with_day(1 + (Int(@first.day) - 1) / 7 * 7)
      week_start.plus_days((@first.weekday() - week_start.weekday()).floor_mod(7))
    }
    :monthly_on_last_weekday => {
      month_end = (try @first.plus_months(number)).year_month().last_day()
      month_end.plus_days(-(month_end.weekday() - @first.weekday()).floor_mod(7))
    }
  }
}

// Returns how many resets are surely over by `today`, a date in UTC, so that a schedule that began
// long ago costs no more than a new one. No zone is as much as a day behind UTC.
fn Schedule.surely_past(self, today: Date) -> u32 {
  count = match @repeat {
    :once => 0
    :every_days(days) => (time.days_between(@first, today) - 1) / days
    :monthly_on_date | :monthly_on_weekday | :monthly_on_last_weekday =>
      @first.year_month().months_until(today.year_month()) - 1
  }

  u32(max(count, 0))
}

// Returns the first reset at or after `start`, or none if there are no more.
pub fn Schedule.next_from(self, clocks: Zone, start: Moment) -> Moment? {
  claim if result is some(reset) { reset >= start }

  var number = @surely_past(time.date(start))
  loop {
    // A time that the clocks repeat or skip is read as in iCalendar (RFC 5545).
    reset = match clocks.to_moment(LocalTime { date: try @date_of(number), time: @time }) {
      :unique(moment) | :ambiguous(moment, _) | :skipped(_, moment) => moment
    }

    if reset >= start { return reset }
    number += 1
  }
}

// A listing's next two resets, so that a query needs no calendar. Two are enough, since resets are
// about a day apart at least, and hosts announce far more often.
pub data Upcoming { first: Moment? = none, second: Moment? = none }

pub fn Schedule.upcoming(self, clocks: Zone, now: Moment) -> Upcoming {
  claim result.first == @next_from(clocks, now)
  claim result.second
    == if result.first is some(reset) { @next_from(clocks, reset + 1us) } else { none }

  first = @next_from(clocks, now) else return Upcoming {}
  Upcoming { first, second: @next_from(clocks, first + 1us) }
}

// If the server's clock has leapt past both, this is in the past. That's safer than none, which
// would promise that the world is never erased.
pub fn Upcoming.next(self, now: Moment) -> Moment? {
  // It never passes over a reset that's still to come.
  claim if @first is some(reset) and reset >= now { result == reset }
  claim if @first is some(reset) and reset < now { result == @second }

  first = try @first
  if first >= now { first } else { @second }
}
