fn host(port: u16) -> Endpoint { Endpoint { address: :v4(0x0a00_0001), port } }

fn Directory.hear(
  edit self,
  address: Endpoint,
  heard: Duration,
  sequence: u64 = 0,
  population: u16 = 0,
) {
  world = World { name: "Norrland", population, capacity: 100 }
  _ = @announce(address, world, Upcoming {}, Stamp { heard, sequence })
}

// Returns the port and population of each world that's shown.
fn Directory.shown(self, uptime: Duration) -> List<(u16, u16)> {
  @listings
    .filter(each => each.is_shown(uptime))
    .map(each => (each.address.port, each.world.population))
}

test "a later announcement replaces the earlier one, and the world keeps its turn" {
  var directory = Directory()
  directory.hear(host(2), 0s, population: 5)
  directory.hear(host(1), 0s, population: 6)
  directory.hear(host(2), 0s, population: 7)
  expect directory.shown(0s) == [(2, 7), (1, 6)]
}

test "a world lapses after three minutes of silence, and comes back to its turn" {
  var directory = Directory()
  directory.hear(host(1), 0s)
  directory.hear(host(2), 1m)
  expect directory.shown(3m - 1us) == [(1, 0), (2, 0)]
  expect directory.shown(3m) == [(2, 0)]
  directory.hear(host(1), 3m)
  expect directory.shown(3m) == [(1, 0), (2, 0)]
}

test "a message that was overtaken changes nothing, but a repeated one is accepted" {
  var directory = Directory()
  directory.hear(host(1), 0s, sequence: 8, population: 9)
  directory.hear(host(1), 0s, sequence: 8, population: 9)
  expect directory.hear(host(1), 1s, sequence: 7, population: 3) fails :overtaken
  expect directory.withdraw(host(1), Stamp { heard: 1s, sequence: 7 }) fails :overtaken
  expect directory.shown(1s) == [(1, 9)]

  directory.withdraw(host(1), Stamp { heard: 2s, sequence: 10 })
  expect directory.hear(host(1), 3s, sequence: 9) fails :overtaken
  expect directory.shown(3s).is_empty()
}

test "a host that has lost count is believed once its listing has lapsed" {
  var directory = Directory()
  directory.hear(host(1), 0s, sequence: 500)
  expect directory.hear(host(1), 3m - 1us, sequence: 1) fails :overtaken
  directory.hear(host(1), 3m, sequence: 2, population: 4)
  expect directory.shown(3m) == [(1, 4)]
}
