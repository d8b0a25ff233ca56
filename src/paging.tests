import ./directory { hear, host, now_at, roomy, world_of }
import ./quotas { Quotas }
import ./world { Mods }

// Each world from `world_of` takes this many bytes of a page.
const match_size = 33
const pair = Query { party: 2 }

fn room(bytes: Size) -> Budget { Budget { bytes } }

fn ports(page: Page) -> List<u16> { page.matches.map(found => found.address.port) }

fn after(page: Page, began: Duration = 0s) -> Progress {
  Progress { began, from: page.next else panic("that was the last page") }
}

test "an empty list has one empty page" {
  expect find_page(Directory(roomy), pair, begin(0s), room(100), now_at(0s))
    == Page { matches: [], next: none }
}

test "a page holds what fits, and the last one has no next even if it's full" {
  var directory = Directory(roomy)
  for port in 1..=4 { hear(edit directory, host(u16(port)), 0s) }
  hear(edit directory, host(5), 0s, world_of(99))

  first = find_page(directory, pair, begin(0s), room(3 * match_size - 1), now_at(0s))
  second = find_page(directory, pair, after(first), room(2 * match_size), now_at(0s))
  expect ports(first) == [1, 2] and ports(second) == [3, 4] and second.next is none
}

test "worlds that fill up or arrive between pages don't shift the others" {
  var directory = Directory(roomy)
  for port in 1..=5 { hear(edit directory, host(u16(port)), 0s, world_of(90)) }
  first = find_page(directory, pair, begin(0s), room(2 * match_size), now_at(0s))

  for port in 1..=3 { hear(edit directory, host(u16(port)), 0s, world_of(100)) }
  hear(edit directory, host(0), 0s)
  expect ports(find_page(directory, pair, after(first), room(1000), now_at(0s))) == [4, 5, 0]
}

test "a world that's demoted between pages isn't shown again, but comes last in a new search" {
  var directory = Directory(roomy)
  for port in 1..=3 { hear(edit directory, host(u16(port)), 0s) }
  first = find_page(directory, pair, begin(0s), room(match_size), now_at(0s))

  hear(edit directory, host(1), 0s, world_of(90))  // In the same microsecond as the search began.
  expect ports(first) + ports(find_page(directory, pair, after(first), room(1000), now_at(1s)))
    == [1, 2, 3]
  expect ports(find_page(directory, pair, begin(1s), room(1000), now_at(1s))) == [2, 3, 1]
}

test "a world that's forgiven between pages isn't missed" {
  var directory = Directory(roomy)
  hear(edit directory, host(1), 0s)
  hear(edit directory, host(1), 0s, world_of(90))
  for port in 1..=3 { hear(edit directory, host(u16(port)), 29m, world_of(90)) }

  first = find_page(directory, pair, begin(29m), room(match_size), now_at(29m))

  second = find_page(directory, pair, after(first, 29m), room(1000), now_at(31m))
  expect ports(first) + ports(second) == [2, 3, 1]
  expect ports(find_page(directory, pair, begin(31m), room(1000), now_at(31m))) == [1, 2, 3]
}

test "a page ends when its work is spent, and the search still finds a rare match" {
  var directory = Directory(roomy)
  for port in 1..=5 {
    hear(edit directory, host(u16(port)), 0s, world_of(if port == 4 { 0 } else { 100 }))
  }

  budget = Budget { bytes: 1000, work: 3 }
  var pages = [find_page(directory, pair, begin(0s), budget, now_at(0s))].list()
  while pages.last() is some(last) and last.next is not none {
    pages.push(find_page(directory, pair, after(last), budget, now_at(0s)))
  }

  expect pages.map(ports) == [[], [4], [], []]
}

// ## Lists that are long enough to be sampled

const long = 1500

// One in ten is demoted. Each has a mod, which is 1 if `is_modded` and else 0.
fn long_list(population: fn(Int) -> Int, is_modded: fn(Int) -> Bool) -> Directory {
  var directory = Directory(Quotas { worlds: long, worlds_per_site: long })
  for port in 0..long {
    if port % 10 == 3 { hear(edit directory, host(u16(port)), 0s, world_of(60_000)) }
    mods = Mods.of([u32(Int(is_modded(port)))])
    world = World { name: "w", population: u16(population(port)), capacity: 2000, mods }
    hear(edit directory, host(u16(port)), 0s, world)
  }

  directory.take_snapshot(now_at(1s))
  directory
}

const unmodded = Query { party: 1, other_mods: :anything_but(Mods.of([1])), order: :liveliest }

test "however the list is arranged, and however little work a page has, a search is in order" {
  (stride, values) = each((1, long), (long - 1, long), (7919, long), (7919, 3), (1, 1))
  one_in = each(1, 40)
  directory = long_list(port => port * stride % values, port => port % one_in > 0)
  budget = Budget { bytes: 1400, work: each(20, 400, 60_000) }

  var progress = begin(1s), found = List<u16>()
  for number in 0..=long {
    page = find_page(directory, unmodded, progress, budget, now_at(1s + 1us * number))
    found.extend(ports(page))
    progress.from = page.next else break
    expect number < long
  }

  expected = List.filled_by(long, port => u16(port)).filter(port => port % one_in == 0)
  expect found == expected.sorted_by(port => (port % 10 == 3, -(Int(port) * stride % values)))
}

test "a first page is full of the best matches, even if the best half of the list doesn't match" {
  directory = long_list(port => port, port => port >= long / 2)
  page = find_page(directory, unmodded, begin(1s), room(10 * (match_size + 4)), now_at(1s))
  expect ports(page) == [749, 748, 747, 746, 745, 744, 742, 741, 740, 739]
}

test "a page in a ranked order also ends when its work is spent" {
  directory = long_list(port => port, port => port > 0)
  page = find_page(directory, unmodded, begin(1s), Budget { bytes: 1400, work: 300 }, now_at(1s))
  expect page.matches.is_empty() and page.next is not none
}
