// The worlds that have been announced, in the order that they were first heard from.
import addr { Addr, Endpoint }
import ./changes
import ./listing { Listing }
import ./now { Now }
import ./quotas { Quotas, Shares, withdrawals_at, worlds_at }
import ./resets { NearbyResets, Zones }
import ./sequences { Latest }
import ./sites { site_of }
import ./stability { keeps_places, keeps_serials_and_demotions, leaves_snapshots_alone }
import ./stamps { Stamp }
import ./standings { Standing, Standings }
import ./world { World }

// Why the list can't take a new announcement.
pub type Rejection = too_fast | list_full | site_full

pub type Directory {
  pub readonly listings: List<Listing> = [],
  pub readonly withdrawals: Map<Endpoint, Stamp> = Map(),  // Only those of unlisted worlds.
  pub readonly standings: Standings = Standings.new(),
  positions: Map<Endpoint, Size> = Map(),
  next_serial: u64 = 0,
  pub readonly quotas: Quotas,
  taken: Shares = Shares.new(),
}
  claim lists_each_once_by_serial(@listings) and @standings.size() == @listings.size
  claim every listing in @listings { listing.serial < @next_serial }
  claim every at, listing in @listings { @positions.get(listing.address) == at }
  claim every address, at in @positions { at < @listings.size and @listings[at].address == address }
  claim every listing in @listings { listing.is_withdrawn or listing.is_measured() }
  claim every method { @quotas == old @quotas }
  claim every address, _ in @withdrawals { not @positions.has(address) }
  claim @listings.size + @withdrawals.size <= @quotas.worlds
  claim every site: Addr {
    worlds_at(@listings, site) + withdrawals_at(@withdrawals, site) <= @quotas.worlds_per_site
  }
  claim @taken.total == @listings.size + @withdrawals.size
  claim every site: Addr {
    @taken.at(site) == worlds_at(@listings, site) + withdrawals_at(@withdrawals, site)
  }

pub fn Directory.new(quotas: Quotas) -> Directory { Directory { quotas } }

pub fn Directory.latest_message(self, address: Endpoint) -> Latest {
  if @positions.get(address) is some(at) {
    listing = @listings[at]
    if listing.is_withdrawn { :withdrawal(listing.latest) } else { :announcement(listing) }
  } else if @withdrawals.get(address) is some(withdrawal) {
    :withdrawal(withdrawal)
  } else {
    :unknown
  }
}

// Returns none if a new announcement would be accepted, whatever it says.
pub fn Directory.announcement_rejection(self, address: Endpoint, uptime: Duration) -> Rejection? {
  if @positions.get(address) is some(at) {
    if @listings[at].allowance.has_one(uptime) { none } else { :too_fast }
  } else if @withdrawals.has(address) {
    none
  } else {
    @quotas.lack_of_room(@taken, address)
  }
}

// Takes in a new announcement, and returns true if the world is demoted from now on.
pub fn Directory.announce(
  edit self,
  address: Endpoint,
  take world: World,
  resets: NearbyResets,
  stamp: Stamp,
) -> Bool fails Rejection {
  proved require not changes.is_overtaken(@latest_from(address), stamp)

  claim keeps_serials_and_demotions(old @listings, @listings, stamp.heard.uptime)
  claim changes.spares_others(old @listings, @listings, address)
  claim every other: Endpoint {
    if other != address or fails { @listing_at(other) == (old self).listing_at(other) }
  }

  claim every other: Endpoint {
    if other != address or fails { @withdrawals.get(other) == (old @withdrawals).get(other) }
  }

  spec before = (old self).listing_at(address)
  claim if succeeds {
    changes.is_announced(@listing_at(address), old world, resets, stamp)
      and changes.is_judged_fairly(before, @listing_at(address), stamp.heard.uptime)
      and changes.keeps_last_reset(before, @listing_at(address), stamp.heard.uptime)
      and changes.is_charged(before, @listing_at(address), stamp.heard.uptime)
      and @listing_at(address) is some(listing)
      and result == listing.demotions.covers(stamp.heard.uptime + 1us)
  }

  // No standing changes, and a new world has its first one in every search that's under way.
  claim leaves_snapshots_alone(old self, self)
  claim if before is none and @listing_at(address) is some(listing) {
    every began: Duration {
      @standing_of(address, began) == listing.standing(stamp.heard.calendar)
    }
  }

  claim (fails :too_fast) == changes.is_over_allowance(before, stamp.heard.uptime)

  // Only a new world is refused for a quota, and only if that's really used up.
  spec is_new = (old self).latest_from(address) is none
  claim (fails :list_full) == (is_new and (old self).shares() >= @quotas.worlds)
  claim if fails :site_full {
    is_new and (old self).shares_at(site_of(address.address)) >= @quotas.worlds_per_site
  }

  claim succeeds == ((old self).announcement_rejection(address, stamp.heard.uptime) is none)

  if @announcement_rejection(address, stamp.heard.uptime) is some(rejection) { fail rejection }
  if @positions.get(address) is some(at) {
    @listings[at].update(world, resets, stamp)
    @listings[at].is_demoted_after(stamp.heard.uptime)
  } else {
    if @withdrawals.has(address) {
      @withdrawals.swap_remove(address)  // The listing takes over its share of the quotas.
    } else {
      @taken.add(address)
    }

    @standings.add(Standing(world.population, resets.last(stamp.heard.calendar)))
    @positions[address] = @listings.size
    @listings.push(Listing(@next_serial, address, world, resets, stamp))
    @next_serial += 1
    false
  }
}

// Takes in a new withdrawal. A listing is only hidden, so a world that comes back has the same
// place as before, and can't shed a demotion or hide a jump that way.
pub fn Directory.withdraw(edit self, address: Endpoint, stamp: Stamp) {
  proved require not changes.is_overtaken(@latest_from(address), stamp)

  claim keeps_serials_and_demotions(old @listings, @listings, stamp.heard.uptime)
  claim changes.spares_others(old @listings, @listings, address)
  claim every other: Endpoint {
    if other != address { @listing_at(other) == (old self).listing_at(other) }
  }

  claim every other: Endpoint {
    if other != address { @withdrawals.get(other) == (old @withdrawals).get(other) }
  }

  claim leaves_snapshots_alone(old self, self)

  spec before = (old self).listing_at(address)
  claim changes.is_withdrawn(before, @listing_at(address), stamp)
  claim changes.is_remembered(old self, self, address, stamp)

  if @positions.get(address) is some(at) { return @listings[at].withdraw(stamp) }

  // This makes no listing, since it's the first announcement that gives a world its place.
  if not @withdrawals.has(address) {
    if @quotas.lack_of_room(@taken, address) is not none { return }
    @taken.add(address)
  }

  @withdrawals[address] = stamp
}

// Records every world's standing, for the searches that begin in the next minute.
pub fn Directory.take_snapshot(edit self, now: Now) {
  proved require now.uptime >= @standings.next_due()

  claim identical(self, Directory { ..old self, standings: @standings })
  claim keeps_places(old self, self, now.uptime)
  claim @standings.next_due() == now.uptime + 1m
  claim every began: Duration {
    if now.uptime <= began < now.uptime + 1m {
      every listing in @listings {
        @standing_of(listing.address, began) == listing.standing(now.calendar)
      }
    }
  }

  @standings.record(standings_of(@listings, now.calendar), now.uptime)
}

fn standings_of(listings: [Listing], calendar: Moment) -> List<Standing> {
  claim result.size == listings.size
  claim every at, listing in listings { result[at] == listing.standing(calendar) }

  var zones = Zones(), standings = List<Standing>()
  standings.reserve(listings.size)
  for at, listing in listings {
    invariant standings.size == at
      and every i in 0..at { standings[i] == listings[i].standing(calendar) }

    last_reset = listing.remembered.last_reset(zones.last_reset(listing.resets, calendar), calendar)
    standings.push(Standing(listing.world.population, last_reset))
  }

  standings
}

// Drops the listings and the withdrawals whose hosts have been silent for long enough.
pub fn Directory.forget_silent(edit self, uptime: Duration) {
  claim keeps_serials_and_demotions(old @listings, @listings, uptime)
    and leaves_snapshots_alone(old self, self)
  claim every listing in old @listings {
    if listing.is_shown(uptime) { @listings.has(listing) }
  }

  claim every address: Endpoint {
    changes.is_left_alone((old self).listing_at(address), @listing_at(address), uptime)
  }

  claim every listing in @listings { not changes.is_stale(listing, uptime) }
  claim every address: Endpoint {
    was = (old @withdrawals).get(address)
    @withdrawals.get(address) == if changes.is_recent(was, uptime) { was } else { none }
  }

  claim @shares() <= (old self).shares()
  claim every site: Addr { @shares_at(site) <= (old self).shares_at(site) }

  if @listings.all(listing => listing.is_needed(uptime))
      and @withdrawals.all((_, stamp) => stamp.still_counts(uptime)) {
    return
  }

  drop_stale(edit @listings, edit @standings, @positions, uptime)
  @withdrawals.retain((_, stamp) => stamp.still_counts(uptime))
  @positions.clear()
  @taken.clear()
  for host, _ in @withdrawals { @taken.add(host) }
  for at, listing in @listings {
    invariant every i in 0..at { @positions.get(@listings[i].address) == i }
    invariant every address, i in @positions { i < at and @listings[i].address == address }
    invariant @taken.total == at + @withdrawals.size
    invariant every site: Addr {
      @taken.at(site) == worlds_at(@listings[..at], site) + withdrawals_at(@withdrawals, site)
    }

    @positions[listing.address] = at
    prove @taken.at(site_of(listing.address.address)) <= @taken.total  // So it can't overflow.
    @taken.add(listing.address)
  }
}

// `positions` says where each listing was beforehand.
fn drop_stale(
  edit listings: List<Listing>,
  edit standings: Standings,
  positions: Map<Endpoint, Size>,
  uptime: Duration,
) {
  proved require standings.size() == listings.size
  proved require every at, listing in listings { positions.get(listing.address) == at }

  claim identical(listings, (old listings).filter(listing => listing.is_needed(uptime)))
  claim every site: Addr { worlds_at(listings, site) <= worlds_at(old listings, site) }
  claim standings.size() == listings.size and standings.next_due() == (old standings).next_due()
  claim every at, listing in listings {
    positions.get(listing.address) is some(was)
      and every began: Duration { standings.at(at, began) == (old standings).at(was, began) }
  }

  if listings.all(listing => listing.is_needed(uptime)) { return }
  listings.retain(listing => listing.is_needed(uptime))
  var kept = List<Size>()
  for at, listing in listings {
    invariant kept.size == at and every i in 0..at {
      positions.get(listings[i].address) == kept[i] and kept[i] < standings.size()
    }

    kept.push(positions[listing.address])
  }

  standings.keep_only(kept)
}

// ## How claims read the list

pub spec fn Directory.listing_at(self, address: Endpoint) -> Listing? {
  claim if result is some(listing) { listing.address == address and @listings.has(listing) }
  claim every listing in @listings {
    if listing.address == address { result == listing }
  }

  @listings[try @positions.get(address)]
}

// A host's latest message, whether or not its world is listed.
pub spec fn Directory.latest_from(self, address: Endpoint) -> Stamp? {
  @listing_at(address)?.latest else @withdrawals.get(address)
}

// What a search that began at `began` ranks a world by.
pub spec fn Directory.standing_of(self, address: Endpoint, began: Duration) -> Standing? {
  @standings.at(try @positions.get(address), began)
}

// How much of each quota is used.
pub spec fn Directory.shares(self) -> Int { @listings.size + @withdrawals.size }

pub spec fn Directory.shares_at(self, site: Addr) -> Int {
  worlds_at(@listings, site) + withdrawals_at(@withdrawals, site)
}

// The serials rise, and no address is listed twice.
spec fn lists_each_once_by_serial(listings: [Listing]) -> Bool {
  every j in 0..listings.size {
    every i in 0..j {
      listings[i].serial < listings[j].serial and listings[i].address != listings[j].address
    }
  }
}
