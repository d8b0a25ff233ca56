fn host(port: u16) -> Endpoint { Endpoint { address: :v4(0x0a00_0001), port } }

fn world_of(population: u16) -> World { World { name: "Norrland", population, capacity: 100 } }

test "a later announcement replaces the earlier one, and the world keeps its turn" {
  var directory = Directory()
  directory.announce(host(2), world_of(5), Upcoming {})
  directory.announce(host(1), world_of(6), Upcoming {})
  directory.announce(host(2), world_of(7), Upcoming {})
  expect directory.listings.map(each => (each.address.port, each.world.population))
    == [(2, 7), (1, 6)]
}
