// The proof that a world which keeps matching appears exactly once.
//
// `times_shown` plays a whole search, with any changes to the list between its pages, and its claim
// covers every such history. The server never calls it.
import addr { Endpoint }
import ./demotions { is_live }
import ./directory { Directory, Listing, Stamp }
import ./now { Now }
import ./paging { Budget, Progress, is_wanted, place_of, precedes }
import ./query { Query }
import ./resets { Upcoming }
import ./world { World }

pub type Change =
  | announce(host: Endpoint, world: World, resets: Upcoming, sequence: u64)
  | withdraw(host: Endpoint, sequence: u64)
  | sweep

pub type Event = change(Change) | page(Budget)

// Returns how often the world at `address` is in the pages. Returns none if the rule doesn't apply,
// because the world stops matching, or the search expires or never reaches its last page.
pub fn times_shown(
  take directory: Directory,
  query: Query,
  began: Duration,
  address: Endpoint,
  history: [(Now, Event)],
) -> Int? {
  claim result is none or result == 1

  first = copy try listing_at(directory, address)
  spec place = place_of(first, began)
  var progress = paging.begin(began), count = 0
  for (now, event) in history {
    invariant progress.began == began
    invariant any listing in directory.listings { listing.address == address }
    invariant every listing in directory.listings {
      if listing.address == address { place_of(listing, began) == place }
    }

    invariant count == if precedes(place, progress.from) { 1 } else { 0 }

    if not is_live(began, now.uptime) { return none }
    match event {
      :change(change) => {
        apply(edit directory, change, now)
        if listing_at(directory, address) is none { return none }
      }
      :page(budget) => {
        if not is_wanted(try listing_at(directory, address), query, now) { return none }
        page = paging.find_page(directory, query, progress, budget, now)
        count += page.matches.count(found => found.address == address)
        progress = Progress { began, from: page.next else return count }
      }
    }
  }

  none
}

fn listing_at(directory: Directory, address: Endpoint) -> read Listing? {
  directory.listings.first_where(listing => listing.address == address)
}

// A change that the list rejects is part of the history too.
fn apply(edit list: Directory, change: Change, now: Now) {
  claim directory.keeps_ranks(old list.listings, list.listings, now.uptime)

  match change {
    :announce(host, world, resets, sequence) => _ = list.announce(host, world, resets, Stamp {
      heard: now,
      sequence,
    }) catch _ {}
    :withdraw(host, sequence) => list.withdraw(host, Stamp { heard: now, sequence }) catch _ {}
    :sweep => list.forget_silent(now.uptime)
  }
}
