// The worlds that have been announced, in the order that they were first heard from.
import addr { Addr, Endpoint }
import ./demotions { Demotions, search_lifetime }
import ./jumps { Trend }
import ./now { Now }
import ./resets { Upcoming }
import ./sites { site_of }
import ./world { World }

// How long a world is shown after its latest announcement.
pub const listing_lifetime = 3m

// When the server heard a host's message, and the number that the host gave it.
pub data Stamp { heard: Now, sequence: u64 }

pub data Listing {
  serial: u64,  // These count up, and are never used again.
  address: Endpoint,
  world: World,
  resets: Upcoming,
  latest: Stamp,
  is_withdrawn: Bool = false,
  trend: Trend,
  demotions: Demotions = Demotions.new(),
}

pub fn Listing.is_shown(self, uptime: Duration) -> Bool {
  not @is_withdrawn and uptime < @latest.heard.uptime + listing_lifetime
}

// A message that was overtaken on its way would bring back free slots that are gone. A host that
// has lost count is believed again once its listing has lapsed.
fn Listing.has_newer_than(self, stamp: Stamp) -> Bool {
  stamp.sequence < @latest.sequence and stamp.heard.uptime < @latest.heard.uptime + listing_lifetime
}

// A listing is kept until every search that could have shown it is over. A world that came back
// with a new serial could otherwise appear twice.
fn Listing.is_needed(self, uptime: Duration) -> Bool {
  uptime <= @latest.heard.uptime + listing_lifetime + search_lifetime
}

// These count the listings that are hidden too.
pub data Quotas { worlds: Size, worlds_per_site: Size }

pub type Rejection = overtaken | list_full | site_full

pub type Directory {
  pub readonly listings: List<Listing> = [],
  positions: Map<Endpoint, Size> = Map(),
  site_counts: Map<Addr, Int> = Map(),
  next_serial: u64 = 0,
  quotas: Quotas,
}

pub fn Directory.new(quotas: Quotas) -> Directory { Directory { quotas } }

// Returns true if the world is demoted from now on.
pub fn Directory.announce(
  edit self,
  address: Endpoint,
  take world: World,
  resets: Upcoming,
  stamp: Stamp,
) -> Bool fails Rejection {
  if @positions.get(address) is some(at) {
    @listings[at].update(world, resets, stamp)
    @listings[at].demotions.covers(stamp.heard.uptime + 1us)
  } else {
    site = site_of(address.address)
    if @listings.size >= @quotas.worlds { fail :list_full }
    if (@site_counts.get(site) else 0) >= @quotas.worlds_per_site { fail :site_full }
    @site_counts.increment(site)
    trend = Trend(world.population, stamp.heard.uptime)
    @positions[address] = @listings.size
    @listings.push(Listing { serial: @next_serial, address, world, resets, latest: stamp, trend })
    @next_serial += 1
    false
  }
}

fn Listing.update(edit self, take world: World, resets: Upcoming, stamp: Stamp) fails Rejection {
  if @has_newer_than(stamp) { fail :overtaken }
  Now { uptime, calendar } = stamp.heard
  if @resets.first is some(reset) and reset <= calendar { @trend.expect_exodus(uptime) }
  if @trend.observe(world.population, uptime) { @demotions.demote(uptime) }

  @world = world
  @resets = resets
  @latest = stamp
  @is_withdrawn = false
}

// The listing is only hidden, so a world that comes back has the same place as before, and can't
// shed a demotion or hide a jump that way.
pub fn Directory.withdraw(edit self, address: Endpoint, stamp: Stamp) fails Rejection {
  at = @positions.get(address) else return
  edit listing = @listings[at]
  if listing.has_newer_than(stamp) { fail :overtaken }
  listing.trend.expect_exodus(stamp.heard.uptime)
  listing.latest = stamp
  listing.is_withdrawn = true
}

// Drops the listings whose hosts have been silent for long enough.
pub fn Directory.forget_silent(edit self, uptime: Duration) {
  if @listings.all(listing => listing.is_needed(uptime)) { return }
  @listings.retain(listing => listing.is_needed(uptime))
  @positions.clear()
  @site_counts.clear()
  for at, listing in @listings {
    @positions[listing.address] = at
    @site_counts.increment(site_of(listing.address.address))
  }
}
