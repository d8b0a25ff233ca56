// Tells a plausible change in a world's population from an implausible one.
//
// Between any two announcements, twenty players can come or go, and one more for every two seconds.
// That covers more than neighboring ones, or a host could climb in many small, quick steps.

const crowd = 20
const time_per_player = 2s

// Players leave a world that's being erased or shut down, though not all at the stated second.
const exodus_time = 5m

// Two times stand for all the announcements since the last jump. Going by those announcements and
// the fastest plausible pace, the world can have started to fill no later than `filling_since`, and
// can be empty no sooner than `empty_by`.
pub type Trend { filling_since: Duration, empty_by: Duration, exodus_until: Duration = 0s }

pub fn Trend.new(population: u16, uptime: Duration) -> Trend {
  travel_time = time_per_player * population
  Trend { filling_since: uptime - travel_time, empty_by: uptime + travel_time }
}

// Makes any fall plausible for a while.
pub fn Trend.expect_exodus(edit self, uptime: Duration) { @exodus_until = uptime + exodus_time }

// Takes in an announcement, and returns true if it's a jump. Later ones are measured from a jump,
// so that it counts only once.
pub fn Trend.observe(edit self, population: u16, uptime: Duration) -> Bool {
  latest = Trend(population, uptime)
  if uptime < @exodus_until { @empty_by = latest.empty_by }

  slack = time_per_player * crowd
  is_jump = latest.filling_since + slack < @filling_since or latest.empty_by + slack < @empty_by
  if is_jump or latest.filling_since > @filling_since { @filling_since = latest.filling_since }
  if is_jump or latest.empty_by > @empty_by { @empty_by = latest.empty_by }
  is_jump
}
