// The worlds that have been announced, in the order that they were first heard from.
import addr { Endpoint }
import ./demotions { Demotions }
import ./jumps { Trend }
import ./now { Now }
import ./resets { Upcoming }
import ./world { World }

// How long a world is shown after its latest announcement.
pub const listing_lifetime = 3m

// When the server heard a host's message, and the number that the host gave it.
pub data Stamp { heard: Now, sequence: u64 }

pub data Listing {
  serial: u64,  // These count up, and are never used again.
  address: Endpoint,
  world: World,
  resets: Upcoming,
  latest: Stamp,
  is_withdrawn: Bool = false,
  trend: Trend,
  demotions: Demotions = Demotions.new(),
}

pub fn Listing.is_shown(self, uptime: Duration) -> Bool {
  not @is_withdrawn and uptime < @latest.heard.uptime + listing_lifetime
}

// A message that was overtaken on its way would bring back free slots that are gone. A host that
// has lost count is believed again once its listing has lapsed.
fn Listing.has_newer_than(self, stamp: Stamp) -> Bool {
  stamp.sequence < @latest.sequence and stamp.heard.uptime < @latest.heard.uptime + listing_lifetime
}

pub type Rejection = overtaken

pub type Directory {
  pub readonly listings: List<Listing> = [],
  positions: Map<Endpoint, Size> = Map(),
  next_serial: u64 = 0,
}

pub fn Directory.new() -> Directory { Directory {} }

// Returns true if the world is demoted from now on.
pub fn Directory.announce(
  edit self,
  address: Endpoint,
  take world: World,
  resets: Upcoming,
  stamp: Stamp,
) -> Bool fails Rejection {
  if @positions.get(address) is some(at) {
    @listings[at].update(world, resets, stamp)
    @listings[at].demotions.covers(stamp.heard.uptime + 1us)
  } else {
    trend = Trend(world.population, stamp.heard.uptime)
    @positions[address] = @listings.size
    @listings.push(Listing { serial: @next_serial, address, world, resets, latest: stamp, trend })
    @next_serial += 1
    false
  }
}

fn Listing.update(edit self, take world: World, resets: Upcoming, stamp: Stamp) fails Rejection {
  if @has_newer_than(stamp) { fail :overtaken }
  Now { uptime, calendar } = stamp.heard
  if @resets.first is some(reset) and reset <= calendar { @trend.expect_exodus(uptime) }
  if @trend.observe(world.population, uptime) { @demotions.demote(uptime) }

  @world = world
  @resets = resets
  @latest = stamp
  @is_withdrawn = false
}

// The listing is only hidden, so a world that comes back has the same place as before, and can't
// shed a demotion or hide a jump that way.
pub fn Directory.withdraw(edit self, address: Endpoint, stamp: Stamp) fails Rejection {
  at = @positions.get(address) else return
  edit listing = @listings[at]
  if listing.has_newer_than(stamp) { fail :overtaken }
  listing.trend.expect_exodus(stamp.heard.uptime)
  listing.latest = stamp
  listing.is_withdrawn = true
}
