fn world_of(population: u16, capacity: u16) -> World {
  World { name: "Norrland", population, capacity }
}

const today = Moment.from_seconds(1_800_000_000)

fn Query.matches_world(self, world: World) -> Bool { @matches(world, none, none) }

test "the whole party has to fit" {
  expect Query { party: 4 }.matches_world(world_of(6, 10))
  expect not Query { party: 4 }.matches_world(world_of(7, 10))
  expect not Query { party: 1 }.matches_world(world_of(12, 10))
  expect not Query { party: 65535 }.matches_world(world_of(65535, 65535))
}

test "only the chosen seasons match" {
  season = each(Season.all)
  query = Query { party: 1, seasons: [:summer, :winter] }
  expect query.matches_world(World { ..world_of(0, 10), season }) == (season is :summer | :winter)
}

fn accepts(required: [u32], other_mods: OtherMods, installed: [u32]) -> Bool {
  query = Query { party: 1, required_mods: Mods.of(required), other_mods }
  query.matches_world(World { ..world_of(0, 10), mods: Mods.of(installed) })
}

test "a world needs every required mod, and none that's banned" {
  banned = OtherMods.anything_but(Mods.of([5, 6]))
  expect accepts([9, 1, 9], banned, [3, 9, 1, 1])
  expect not accepts([9, 1], banned, [3, 9])
  expect not accepts([9, 1], banned, [1, 6, 9])
  expect accepts([5], banned, [5])
}

test "a player can rule out all the mods that they haven't named" {
  expect accepts([], :nothing_but(Mods.of([])), [])
  expect not accepts([], :nothing_but(Mods.of([])), [1])
  expect accepts([1], :nothing_but(Mods.of([2, 3])), [1, 3])
  expect not accepts([1], :nothing_but(Mods.of([2, 3])), [1, 3, 4])
}

test "a world may reset at the requested moment, but not before it" {
  query = Query { party: 1, until: today + 24h }
  expect query.matches(world_of(0, 10), each(today + 24h, today + 9000h), none)
  expect not query.matches(world_of(0, 10), each(today + 24h - 1s, today), none)
}

test "a world needs as many players as were asked for" {
  query = Query { party: 1, least: 5 }
  expect query.matches_world(world_of(each(5, 9), 10))
  expect not query.matches_world(world_of(each(0, 4), 10))
}

test "a world has to have been reset at the requested moment or after it" {
  query = Query { party: 1, since: today }
  expect query.matches(world_of(0, 10), none, each(today, today + 1s))
  expect not query.matches(world_of(0, 10), none, today - 1s)
  expect not query.matches(world_of(0, 10), none, none)
}
