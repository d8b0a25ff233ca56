// Cuts the matches for a query into pages.
//
// Every world has a place that doesn't move during a search. A page holds the matches from one
// place up to another, where the next page starts. So pages neither overlap nor leave a gap,
// whatever comes and goes between them.
import addr { Endpoint }
import ./directory { Directory, Listing }
import ./now { Now }
import ./query { Query }
import ./wire
import ./world { World }

// Demoted worlds come after all the others. Within each group, the longest listed come first.
pub data Place { is_demoted: Bool, serial: u64 }

// How far a search has come. `began` is the uptime at its first page.
pub data Progress { began: Duration, from: Place }

pub fn begin(uptime: Duration) -> Progress {
  Progress { began: uptime, from: Place { is_demoted: false, serial: 0 } }
}

pub data Match {
  address: Endpoint,
  world: World,
  next_reset: Moment?,
  last_reset: Moment?,
  is_demoted: Bool,
}

// `next` is none on the last page.
pub data Page { matches: List<Match>, next: Place? }

// What one page may take. `work` counts the listings that are looked at and the mods that they
// have, so that no query can keep the server from the others for long.
pub data Budget { bytes: Size, work: Size = 20_000 }

// What it takes to work a listing's next reset out again, in those units.
const reset_work = 1000

pub spec fn place_of(listing: Listing, began: Duration) -> Place {
  Place { is_demoted: listing.demotions.covers(began), serial: listing.serial }
}

pub spec fn precedes(a: Place, b: Place) -> Bool {
  if a.is_demoted == b.is_demoted { a.serial < b.serial } else { b.is_demoted }
}

// Whether `place` is at or after `from`, and before `next` if there is one.
pub spec fn spans(from: Place, next: Place?, place: Place) -> Bool {
  not precedes(place, from) and (next is not some(end) or precedes(place, end))
}

pub spec fn describes(found: Match, listing: Listing, began: Duration, now: Now) -> Bool {
  found.address == listing.address
    and found.world == listing.world
    and found.next_reset == listing.resets.next(now.calendar)
    and found.last_reset == listing.last_reset(now.calendar)
    and found.is_demoted == place_of(listing, began).is_demoted
}

pub spec fn is_lively_and_fresh(found: Match, query: Query) -> Bool {
  found.world.population >= query.least
    and (query.since is not some(since) or found.last_reset is some(reset) and reset >= since)
}

pub spec fn has_demoted_last(matches: [Match]) -> Bool {
  every j in 0..matches.size {
    every i in 0..j { matches[j].is_demoted or not matches[i].is_demoted }
  }
}

pub fn is_wanted(listing: Listing, query: Query, now: Now) -> Bool {
  claim result
    == (not listing.is_withdrawn
      and now.uptime < listing.latest.heard.uptime + 3m
      and query.matches(
        listing.world,
        listing.resets.next(now.calendar),
        listing.last_reset(now.calendar),
      ))

  Now { uptime, calendar } = now
  listing.is_shown(uptime)
    and query.matches(listing.world, listing.resets.next(calendar), listing.last_reset(calendar))
}

fn match_for(listing: Listing, began: Duration, now: Now) -> Match {
  Match {
    address: listing.address,
    world: listing.world,
    next_reset: listing.resets.next(now.calendar),
    last_reset: listing.last_reset(now.calendar),
    is_demoted: listing.demotions.covers(began),
  }
}

// Returns the next matches, as many as the budget allows.
pub fn find_page(
  directory: Directory,
  query: Query,
  progress: Progress,
  budget: Budget,
  now: Now,
) -> Page {
  // It holds each wanted world in its span once, and no other.
  claim every listing in directory.listings {
    result.matches.count(found => found.address == listing.address)
      == if is_wanted(listing, query, now)
          and spans(progress.from, result.next, place_of(listing, progress.began)) {
            1
          } else {
            0
          }
  }

  claim every found in result.matches {
    any listing in directory.listings { describes(found, listing, progress.began, now) }
  }

  // No result lacks room for the party, or resets before its date.
  claim every found in result.matches {
    found.world.population + query.party <= found.world.capacity
      and (found.next_reset is not some(reset) or reset >= query.until)
  }

  // None has too few players, or a last reset that's too old.
  claim every found in result.matches { is_lively_and_fresh(found, query) }

  // No demoted world comes before one that isn't, on this page or a later one.
  claim has_demoted_last(result.matches)
  claim if result.next is some(next) and not next.is_demoted {
    every found in result.matches { not found.is_demoted }
  }

  // It fits, and the search moves forward.
  claim result.matches.sum(found => wire.match_size(found)) <= budget.bytes
  claim if result.next is some(next) { not precedes(next, progress.from) }
  claim if result.next is some(next) and budget.work > 0 and budget.bytes >= wire.max_match_size {
    precedes(progress.from, next)
  }

  Progress { began, from } = progress
  listings = directory.listings
  var matches = List<Match>(), bytes_left: Int = budget.bytes, work_left: Int = budget.work

  // It goes through the listings twice, and takes the demoted ones the second time.
  var is_demoted = from.is_demoted
  var at = listings.partition_point(each => each.serial < from.serial)
  loop {
    invariant 0 <= at <= listings.size and (is_demoted or not from.is_demoted)
    invariant every i in at..listings.size {
      not precedes(Place { is_demoted, serial: listings[i].serial }, from)
    }

    invariant every i, listing in listings {
      matches.count(found => found.address == listing.address)
        == if is_wanted(listing, query, now)
            and not precedes(place_of(listing, began), from)
            and (if listing.demotions.covers(began) == is_demoted { i < at } else { is_demoted }) {
              1
            } else {
              0
            }
    }

    invariant every found in matches { is_demoted or not found.is_demoted }
    invariant bytes_left >= 0
      and bytes_left + matches.sum(found => wire.match_size(found)) == budget.bytes
    invariant (work_left == budget.work and bytes_left == budget.bytes)
      or every i in at..listings.size {
        precedes(from, Place { is_demoted, serial: listings[i].serial })
      }

    if at == listings.size {
      if is_demoted { return Page { matches, next: none } }
      is_demoted = true
      at = 0
      continue
    }

    listing = listings[at]
    place = Place { is_demoted, serial: listing.serial }
    if work_left <= 0 { return Page { matches, next: place } }
    work_left -= 1
    if listing.demotions.covers(began) == is_demoted {
      work_left -= listing.world.mods.ids.size
      if listing.is_shown(now.uptime) and not listing.resets.covers(now.calendar) {
        work_left -= reset_work
      }

      if is_wanted(listing, query, now) {
        found = match_for(listing, began, now)
        size = wire.match_size(found)
        if size > bytes_left { return Page { matches, next: place } }
        bytes_left -= size
        matches.push(found)
      }
    }

    at += 1
  }
}
