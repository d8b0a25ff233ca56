// src/paging.tests shares the helpers that are `pub`.
pub const roomy = Quotas { worlds: 100, worlds_per_site: 100 }

pub fn host(port: u16) -> Endpoint { Endpoint { address: :v4(0x0a00_0001), port } }

pub fn now_at(uptime: Duration) -> Now { Now { uptime, calendar: Moment.epoch() + uptime } }

fn stamp_at(uptime: Duration, sequence: u64 = 0) -> Stamp {
  Stamp { heard: now_at(uptime), sequence }
}

pub fn world_of(population: u16) -> World { World { name: "w", population, capacity: 100 } }

// Announces a world with its next sequence.
pub fn hear(
  edit directory: Directory,
  address: Endpoint,
  heard: Duration,
  world: World = world_of(0),
) {
  latest = directory.listings.last_where(each => each.address == address)?.latest.sequence else 0
  _ = directory.announce(address, world, NearbyResets {}, stamp_at(heard, latest + 1))
}

// Returns the port and population of each world that's shown.
fn Directory.shown(self, uptime: Duration) -> List<(u16, u16)> {
  @listings
    .filter(each => each.is_shown(uptime))
    .map(each => (each.address.port, each.world.population))
}

test "a later announcement replaces the earlier one, and the world keeps its turn" {
  var directory = Directory(roomy)
  hear(edit directory, host(2), 0s, world_of(5))
  hear(edit directory, host(1), 0s, world_of(6))
  hear(edit directory, host(2), 0s, world_of(7))
  expect directory.shown(0s) == [(2, 7), (1, 6)]
}

test "a world lapses after three minutes of silence, and comes back to its turn" {
  var directory = Directory(roomy)
  hear(edit directory, host(1), 0s)
  hear(edit directory, host(2), 1m)
  expect directory.shown(3m - 1us) == [(1, 0), (2, 0)]
  expect directory.shown(3m) == [(2, 0)]
  hear(edit directory, host(1), 3m)
  expect directory.shown(3m) == [(1, 0), (2, 0)]
}

test "withdrawing excuses a fall, but neither hides a rise nor ends a demotion" {
  var directory = Directory(roomy)
  hear(edit directory, host(1), 0s, world_of(90))
  directory.withdraw(host(1), stamp_at(1s, 2))
  expect not directory.announce(host(1), world_of(0), NearbyResets {}, stamp_at(2s, 3))
  directory.withdraw(host(1), stamp_at(3s, 4))
  expect directory.announce(host(1), world_of(90), NearbyResets {}, stamp_at(4s, 5))
  directory.withdraw(host(1), stamp_at(5s, 6))
  expect directory.announce(host(1), world_of(90), NearbyResets {}, stamp_at(20m, 7))
}

test "a reset excuses a fall once it's due, even if the players leave a little late" {
  reset = each(10s, 1h)
  var directory = Directory(roomy)
  resets = NearbyResets { first: Moment.epoch() + reset }
  _ = directory.announce(host(1), world_of(90), resets, stamp_at(0s))
  hear(edit directory, host(1), 11s, world_of(90))
  expect directory.announce(host(1), world_of(0), NearbyResets {}, stamp_at(41s, 2))
    == (reset == 1h)
}

test "a full list or site refuses new worlds, and still hears from those that it has" {
  var directory = Directory(Quotas { worlds: 3, worlds_per_site: 2 })
  for port in 1..=2 { hear(edit directory, host(u16(port)), 0s) }
  expect hear(edit directory, host(3), 0s) fails :site_full
  hear(edit directory, Endpoint { address: :v4(2), port: 4 }, 0s)
  expect hear(edit directory, Endpoint { address: :v4(3), port: 5 }, 0s) fails :list_full
  hear(edit directory, host(1), 0s, world_of(7))
  expect directory.shown(0s) == [(1, 7), (2, 0), (4, 0)]
}

test "a world is forgotten an hour after it lapses, which frees its share of the quotas" {
  var directory = Directory(Quotas { worlds: 2, worlds_per_site: 2 })
  hear(edit directory, host(1), 0s)
  hear(edit directory, host(2), 1m)
  directory.forget_silent(63m)
  expect hear(edit directory, host(3), 63m) fails :list_full

  directory.forget_silent(64m)
  hear(edit directory, host(1), 64m)
  hear(edit directory, host(2), 64m, world_of(7))
  expect directory.shown(64m) == [(2, 7), (1, 0)]
}

test "a sweep frees the share of an old withdrawal, and not that of a recent one" {
  var directory = Directory(Quotas { worlds: 100, worlds_per_site: 3 })
  hear(edit directory, host(1), 0s)
  directory.withdraw(host(2), stamp_at(0s))
  directory.withdraw(host(3), stamp_at(1m))
  directory.forget_silent(3m)
  hear(edit directory, host(4), 3m)
  expect hear(edit directory, host(5), 3m) fails :site_full
}

fn Directory.standings_at(self, began: Duration) -> List<Standing> {
  List.filled_by(@listings.size, at => @standings.as_of(began).standing(at))
}

test "a snapshot outlasts changes and sweeps, and a newer world has its first standing in it" {
  var directory = Directory(roomy)
  for port in 1..=3 {
    hear(edit directory, host(u16(port)), 0s, world_of(u16(port)))
  }

  hear(edit directory, host(2), 29m, world_of(20))
  directory.take_snapshot(stamp_at(30m).heard)
  for (port, population) in [(2, 21), (4, 4), (4, 5)] {
    hear(edit directory, host(u16(port)), 30m, world_of(u16(population)))
  }

  expect directory.standings_at(30m) == [1, 20, 3, 4].map(crowd => Standing(u16(crowd), none))

  directory.forget_silent(64m)
  hear(edit directory, host(1), 64m, world_of(9))
  directory.take_snapshot(stamp_at(64m).heard)
  expect directory.standings_at(30m) == [20, 4, 9].map(crowd => Standing(u16(crowd), none))
  expect directory.standings_at(64m) == [21, 5, 9].map(crowd => Standing(u16(crowd), none))
}
