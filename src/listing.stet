// All that the server keeps about one world, and how its host's messages change that.
import addr { Endpoint }
import ./allowance { Allowance }
import ./changes
import ./demotions { Demotions, search_lifetime }
import ./graces { Graces, Notice }
import ./jumps { Sample, Trend }
import ./last_reset { RememberedResets }
import ./now { Now, is_real_uptime }
import ./resets { NearbyResets }
import ./stability { has_same_serial_and_demotions }
import ./stamps { Stamp, listing_lifetime }
import ./standings { Standing }
import ./world { World }

pub data Listing {
  serial: u64,  // These count up, and are never used again.
  address: Endpoint,
  world: World,
  resets: NearbyResets,
  remembered: RememberedResets = RememberedResets {},
  latest: Stamp,
  is_withdrawn: Bool = false,
  trend: Trend,
  graces: Graces,
  allowance: Allowance,
  demotions: Demotions = Demotions.new(),
}

pub fn Listing.new(
  serial: u64,
  address: Endpoint,
  take world: World,
  resets: NearbyResets,
  stamp: Stamp,
) -> Listing {
  Now { uptime, calendar } = stamp.heard
  trend = Trend(world.population, uptime)
  graces = Graces(Notice { heard: calendar, next_reset: resets.first })
  allowance = Allowance(uptime)
  Listing { serial, address, world, resets, latest: stamp, trend, graces, allowance }
}

pub fn Listing.is_shown(self, uptime: Duration) -> Bool {
  not @is_withdrawn and uptime < @latest.heard.uptime + listing_lifetime
}

// A demotion begins a microsecond after its jump, so that it can't move the world in a search that
// began at that instant. This looks that far ahead, so that the reply to a jump already reports it.
pub fn Listing.is_demoted_after(self, uptime: Duration) -> Bool { @demotions.covers(uptime + 1us) }

pub fn Listing.last_reset(self, calendar: Moment) -> Moment? {
  claim @remembered.has_as_last(result, @resets.last(calendar), calendar)

  @remembered.last_reset(@resets.last(calendar), calendar)
}

// What a world would be ranked by if a snapshot were taken.
pub spec fn Listing.standing(self, calendar: Moment) -> Standing {
  Standing(@world.population, @last_reset(calendar))
}

// A listing is kept until every search that could have shown it is over. A world that came back
// with a new serial could otherwise appear twice.
pub fn Listing.is_needed(self, uptime: Duration) -> Bool {
  uptime <= @latest.heard.uptime + listing_lifetime + search_lifetime
}

// Whether the next rise will be measured from the population that's shown.
pub spec fn Listing.is_measured(self) -> Bool {
  @trend.before_rise.has(Sample { population: @world.population, uptime: @latest.heard.uptime })
}

pub fn Listing.update(edit self, take world: World, resets: NearbyResets, stamp: Stamp) {
  proved require @allowance.has_one(stamp.heard.uptime)

  claim @address == old @address
    and has_same_serial_and_demotions(old self, self, stamp.heard.uptime)
  claim changes.is_announced(self, old world, resets, stamp)
    and @is_measured()
    and changes.carries_over(old self, self)
  claim @allowance.spent == old @allowance.spent + [stamp.heard.uptime]
  claim if is_real_uptime(stamp.heard.uptime) { changes.is_judged(old self, self) }

  Now { uptime, calendar } = stamp.heard
  @allowance.spend(uptime)
  if @resets.first is some(reset) and reset <= calendar { @trend.expect_exodus(uptime) }
  if @graces.covers(calendar) {
    @trend.start_over(world.population, uptime)
  } else if @trend.observe(world.population, uptime) {
    @demotions.demote(uptime)
  }

  @graces.observe(Notice { heard: calendar, next_reset: resets.first })
  @remembered.keep_from(@resets, resets.first, calendar)
  @world = world
  @resets = resets
  @latest = stamp
  @is_withdrawn = false
}

pub fn Listing.withdraw(edit self, stamp: Stamp) {
  @trend.expect_exodus(stamp.heard.uptime)
  @latest = stamp
  @is_withdrawn = true
}
