fn world_of(population: u16, capacity: u16) -> World {
  World { name: "Norrland", population, capacity }
}

test "the whole party has to fit" {
  expect Query { party: 4 }.matches(world_of(6, 10))
  expect not Query { party: 4 }.matches(world_of(7, 10))
  expect not Query { party: 1 }.matches(world_of(12, 10))
  expect not Query { party: 65535 }.matches(world_of(65535, 65535))
}
