// Tells a plausible change in a world's population from an implausible one.
//
// Between any two announcements, twenty players can come or go, and one more for every two seconds.
// That covers more than neighboring ones, or a host could climb in many small, quick steps.
import ./now { is_real_uptime }

const crowd = 20
const time_per_player = 2s

// Players leave a world that's being erased or shut down, though not all at the stated second.
const exodus_time = 5m

pub data Sample { population: u16, uptime: Duration }

// Two times stand for all the announcements since the last jump or grace. Going by those and the
// fastest plausible pace, the world can have started to fill no later than `filling_since`, and
// can be empty no sooner than `empty_by`.
pub type Trend {
  filling_since: Duration,
  empty_by: Duration,
  pub readonly exodus_until: Duration = 0s,

  // Those announcements, from which rises are measured, and the ones from which falls are.
  pub readonly before_rise: ProofOnly<List<Sample>>,
  pub readonly before_fall: ProofOnly<List<Sample>>,
}
  claim every sample in @before_rise { sample.filling_since() <= @filling_since }
  claim any sample in @before_rise { sample.filling_since() == @filling_since }
  claim every sample in @before_fall { sample.empty_by() <= @empty_by }
  claim any sample in @before_fall { sample.empty_by() == @empty_by }

spec fn Sample.filling_since(self) -> Duration { @uptime - time_per_player * @population }
spec fn Sample.empty_by(self) -> Duration { @uptime + time_per_player * @population }

// The rule as PROTOCOL.md gives it, which compares each pair of announcements.
pub spec fn Trend.is_jump(self, population: u16, uptime: Duration) -> Bool {
  (any earlier in @before_rise {
    is_implausible(population - earlier.population, uptime - earlier.uptime)
  })
    or uptime >= @exodus_until and any earlier in @before_fall {
      is_implausible(earlier.population - population, uptime - earlier.uptime)
    }
}

pub spec fn is_implausible(players: Int, gap: Duration) -> Bool {
  (players - 20) * 2_000_000 > gap.micros()
}

pub spec fn Trend.expecting_exodus(self, uptime: Duration) -> Trend {
  Trend { ..self, exodus_until: uptime + 5m }
}

// Whether this is `earlier` with one more announcement.
pub spec fn Trend.follows(
  self,
  earlier: Trend,
  population: u16,
  uptime: Duration,
  starts_over: Bool,
) -> Bool {
  sample = Sample { population, uptime }
  may_fall = uptime < earlier.exodus_until
  @exodus_until == earlier.exodus_until
    and @before_rise == (if starts_over { [sample] } else { earlier.before_rise + [sample] })
    and @before_fall
      == if starts_over or may_fall { [sample] } else { earlier.before_fall + [sample] }
}

pub fn Trend.new(population: u16, uptime: Duration) -> Trend {
  claim result.before_rise == [Sample { population, uptime }]
  claim result.before_fall == result.before_rise and result.exodus_until == 0s

  travel_time = time_per_player * population
  Trend {
    filling_since: uptime - travel_time,
    empty_by: uptime + travel_time,
    before_rise: proof_only([Sample { population, uptime }]),
    before_fall: proof_only([Sample { population, uptime }]),
  }
}

// Makes any fall plausible for a while.
pub fn Trend.expect_exodus(edit self, uptime: Duration) {
  claim self == (old self).expecting_exodus(uptime)

  @exodus_until = uptime + exodus_time
}

// Takes in an announcement without judging it. Later ones aren't compared with any before it.
pub fn Trend.start_over(edit self, population: u16, uptime: Duration) {
  claim @follows(old self, population, uptime, true)

  self = Trend { ..Trend(population, uptime), exodus_until: @exodus_until }
}

// Takes in an announcement, and returns true if it's a jump. Later ones are measured from a jump,
// so that it counts only once.
pub fn Trend.observe(edit self, population: u16, uptime: Duration) -> Bool {
  claim if is_real_uptime(uptime) { result == (old self).is_jump(population, uptime) }
  claim @follows(old self, population, uptime, result)

  latest = Trend(population, uptime)
  if uptime < @exodus_until { @empty_by = latest.empty_by }

  slack = time_per_player * crowd
  is_jump = latest.filling_since + slack < @filling_since or latest.empty_by + slack < @empty_by
  if is_jump or latest.filling_since > @filling_since { @filling_since = latest.filling_since }
  if is_jump or latest.empty_by > @empty_by { @empty_by = latest.empty_by }

  spec sample = Sample { population, uptime }
  @before_rise = proof_only(if is_jump { [sample] } else { @before_rise + [sample] })
  @before_fall =
    proof_only(if is_jump or uptime < @exodus_until { [sample] } else { @before_fall + [sample] })
  is_jump
}
