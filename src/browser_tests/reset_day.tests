// Graces, and which changes of population demote a world around its reset.
import random
import ../client { Resets }
import ../rig { Rig, next_week, tonight }

test "a world can empty before its reset and fill after it, and is then measured from there" {
  last = each(70, 71)
  var rig = Rig()
  for step in 0..28 { expect not rig.report(18h + 45m + 30s * step, 60) }
  for step in 0..2 { expect not rig.report(18h + 59m + 30s * step, 0) }
  for step in 0..20 { expect not rig.report(19h + 30s * step, min(45 * step, 90)) }
  expect not rig.report(19h + 9m + 50s, 40)
  expect rig.report(19h + 10m + 10s, last) == (last == 71)
}

test "a reset earns a grace only with ten minutes' notice" {
  notice = each(8m, 10m - 1us, 10m)
  var rig = Rig()
  expect not rig.report(19h - notice, 0) and not rig.report(19h, 0)
  expect rig.report(19h + 10s, 60) == (notice < 10m)
}

test "a reset that's put off or called off keeps its grace only if that has begun" {
  changed = each(18h + 53m, 18h + 55m - 1us, 18h + 55m, 18h + 58m)
  resets: Resets? = if each(true, false) { next_week() } else { none }
  var rig = Rig()
  expect not rig.report(18h + 45m, 0)
  expect not rig.report(changed, 0, resets) and not rig.report(19h + 1m, 0, resets)
  expect rig.report(19h + 1m + 10s, 60, resets) == (changed < 18h + 55m)
}

test "a grace runs from five minutes before the reset until ten after, despite a withdrawal" {
  offset = each(-5m - 1us, -5m, 10m - 1us, 10m)
  var rig = Rig()
  expect not rig.report(18h + 45m, 0) and not rig.report(19h + offset - 2s, 0)
  if each(false, true) { rig.close_world(19h + offset - 1s) }
  expect rig.report(19h + offset, 90) == (offset < -5m or offset >= 10m)
}

test "a host can earn each grace during the one before, and so always have one" {
  var rig = Rig()
  expect not rig.report(18h + 50m, 0)
  for minute in 5..60 by 15 {
    resets = Resets { ..tonight(), time: (19, u8(minute)) }
    for step in 0..15 {
      at = 18h + 50m + 1m * (minute + step)
      announced = if step < 5 { resets } else { none }
      expect not rig.report(at, 100, announced) and not rig.report(at, 0, announced)
    }
  }
}

test "a demotion runs on through a grace, and ends on time" {
  var rig = Rig()
  expect not rig.report(18h + 35m, 0) and rig.report(18h + 35m, 90)
  expect rig.report(19h + 4m, 0) and rig.report(19h + 4m, 90)
  expect not rig.report(19h + 5m, 0)
}

test "an excuse for a fall outlasts the grace in which it began" {
  var rig = Rig()
  expect not rig.report(18h + 45m, 90)
  if each(false, true) {
    expect not rig.report(19h + 1m, 90)
    rig.close_world(19h + 9m)
  }

  expect not rig.report(19h + 9m + 50s, 90) and not rig.report(19h + 10m, 0)
  expect rig.report(19h + 10m, 90)
}

test "a grace is only around its reset, wherever the calendar is moved" {
  move = each(-24h, -4m, -3m, 11m, 12m, 24h)
  var rig = Rig()
  expect not rig.report(18h + 45m, 0) and not rig.report(18h + 58m, 0)
  rig.booted += move
  expect rig.report(18h + 58m, 90) == (move < -3m or move > 11m)
}

// ## A model of demotions, which keeps all that a host has said

data Report { at: Duration, population: Int, next_reset: Duration? }

// The `from`s are the earliest reports that a rise and a fall are compared with.
type Conduct {
  reports: List<Report> = [],
  excuses: List<Duration> = [],
  jumps: List<Duration> = [],
  rises_from: Size = 0,
  falls_from: Size = 0,
}

fn Conduct.has_grace(self, at: Duration) -> Bool {
  for number, notice in @reports {
    reset = notice.next_reset else continue
    is_kept = @reports[number..].all(later => later.next_reset == reset or later.at >= reset - 5m)
    if notice.at <= reset - 10m and is_kept and reset - 5m <= at < reset + 10m { return true }
  }

  false
}

// Returns whether the world is then demoted.
fn Conduct.hear(edit self, report: Report) -> Bool {
  Report { at, population, .. } = report
  if @reports.last() is some(last) and last.next_reset is some(reset) and reset <= at {
    @excuses.push(at)
  }

  may_fall = @excuses.any(since => at < since + 5m)
  rose = @reports[@rises_from..].any(was => 2s * (population - was.population - 20) > at - was.at)
  fell = @reports[@falls_from..].any(was => 2s * (was.population - population - 20) > at - was.at)
  has_grace = @has_grace(at)
  is_jump = not has_grace and (rose or fell and not may_fall)
  if is_jump { @jumps.push(at) }
  if is_jump or has_grace { @rises_from = @reports.size }
  if is_jump or has_grace or may_fall { @falls_from = @reports.size }
  @reports.push(report)
  @jumps.any(jump => at < jump + 30m)
}

test "however a host moves its resets, it's demoted by each jump outside a grace, and by no other" {
  var rng = random.new(each(0..20)), rig = Rig(), conduct = Conduct {}
  var at = 0s, population = 0, minute = 0, repeat: u8 = 0, in_grace = 0, demotions = 0
  for _ in 0..1000 {
    at += [0s, 10s, 10s, 30s, 1m, 2m][rng.below(6)] * if rng.below(30) == 0 { 10 } else { 1 }
    if rng.below(12) == 0 {
      minute = at.seconds() / 60 + rng.below(20)
      repeat = u8(rng.below(3))  // never, once or daily
    }

    if rng.below(30) == 0 and not conduct.reports.is_empty() {
      rig.close_world(at)
      conduct.excuses.push(at)
    }

    schedule = Resets { ..tonight(), repeat, days: 1, time: (u8(minute / 60), u8(minute % 60)) }
    resets = if repeat == 0 { none } else { schedule }
    next_reset =
      List.filled_by(repeat, day => 1m * minute + 24h * day).filter(reset => reset >= at).min()

    // A demotion would hide the next half hour's jumps, so most are only tried on copies.
    swing = Report { at, population: rng.below(100), next_reset }
    var trial_rig = copy rig, trial_conduct = copy conduct
    is_demoted = trial_conduct.hear(swing)
    expect trial_rig.report(at, swing.population, resets) == is_demoted
    if not is_demoted or rng.below(100) == 0 { population = swing.population }
    expect rig.report(at, population, resets) == conduct.hear(Report { ..swing, population })

    if conduct.has_grace(at) { in_grace += 1 }
    if is_demoted { demotions += 1 }
  }

  expect in_grace > 10 and demotions > 10  // Or else the checks above showed little.
}
