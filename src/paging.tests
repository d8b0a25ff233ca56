import ./directory { Stamp }
import ./resets { Upcoming }

const start = Now { uptime: 0s, calendar: Moment.epoch() }

// Each of these worlds takes this many bytes of a page.
const match_size = 23
const pair = Query { party: 2 }

fn announce(edit directory: Directory, port: u16, population: u16 = 0) {
  address = Endpoint { address: :v4(0x0a00_0001), port }
  stamp = Stamp { heard: 0s, sequence: 0 }
  _ = directory.announce(address, World { name: "w", population, capacity: 10 }, Upcoming {}, stamp)
}

fn ports(page: Page) -> List<u16> { page.matches.map(found => found.address.port) }

fn after(page: Page) -> Place { page.next else panic("that was the last page") }

test "an empty list has one empty page" {
  expect find_page(Directory(), pair, first_place, 100, start) == Page { matches: [], next: none }
}

test "a page holds what fits, and the last one has no next even if it's full" {
  var directory = Directory()
  for port in 1..=4 { announce(edit directory, u16(port)) }
  announce(edit directory, 5, population: 9)

  first = find_page(directory, pair, first_place, 3 * match_size - 1, start)
  second = find_page(directory, pair, after(first), 2 * match_size, start)
  expect ports(first) == [1, 2] and ports(second) == [3, 4] and second.next is none
}

test "worlds that fill up or arrive between pages don't shift the others" {
  var directory = Directory()
  for port in 1..=5 { announce(edit directory, u16(port)) }
  first = find_page(directory, pair, first_place, 2 * match_size, start)

  for port in 1..=3 { announce(edit directory, u16(port), population: 10) }
  announce(edit directory, 0)
  expect ports(find_page(directory, pair, after(first), 1000, start)) == [4, 5, 0]
}
