// Cuts the matches for a query into pages.
//
// Every world has a place that doesn't move during a search. A page holds the matches from one
// place up to another, where the next page starts. So pages neither overlap nor leave a gap,
// whatever comes and goes between them.
import addr { Endpoint }
import ./directory { Directory }
import ./now { Now }
import ./query { Query }
import ./wire
import ./world { World }

// Demoted worlds come after all the others. Within each group, the longest listed come first.
pub data Place { is_demoted: Bool, serial: u64 }

// How far a search has come. `began` is the uptime at its first page.
pub data Progress { began: Duration, from: Place }

pub fn begin(uptime: Duration) -> Progress {
  Progress { began: uptime, from: Place { is_demoted: false, serial: 0 } }
}

pub data Match { address: Endpoint, world: World, next_reset: Moment?, is_demoted: Bool }

// `next` is none on the last page.
pub data Page { matches: List<Match>, next: Place? }

// What one page may take. `work` counts the listings that are looked at and the mods that they
// have, so that no query can keep the server from the others for long.
pub data Budget { bytes: Size, work: Size = 20_000 }

// Returns the next matches, as many as the budget allows.
pub fn find_page(
  directory: Directory,
  query: Query,
  progress: Progress,
  budget: Budget,
  now: Now,
) -> Page {
  Progress { began, from } = progress
  listings = directory.listings
  var matches = List<Match>(), bytes_left: Int = budget.bytes, work_left: Int = budget.work

  // It goes through the listings twice, and takes the demoted ones the second time.
  var is_demoted = from.is_demoted
  var at = listings.partition_point(each => each.serial < from.serial)
  loop {
    if at == listings.size {
      if is_demoted { return Page { matches, next: none } }
      is_demoted = true
      at = 0
      continue
    }

    listing = listings[at]
    place = Place { is_demoted, serial: listing.serial }
    if work_left <= 0 { return Page { matches, next: place } }
    work_left -= 1
    if listing.demotions.covers(began) == is_demoted and listing.is_shown(now.uptime) {
      work_left -= listing.world.mods.ids.size
      next_reset = listing.resets.next(now.calendar)
      if query.matches(listing.world, next_reset, now.calendar) {
        found = Match { address: listing.address, world: listing.world, next_reset, is_demoted }
        size = wire.match_size(found)
        if size > bytes_left { return Page { matches, next: place } }
        bytes_left -= size
        matches.push(found)
      }
    }

    at += 1
  }
}
