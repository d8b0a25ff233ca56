// Cuts the matches for a query into pages.
//
// Every world has a place that doesn't move during a search. A page holds the matches from one
// place up to another, where the next page starts. So pages neither overlap nor leave a gap,
// whatever comes and goes between them.
import addr { Endpoint }
import ./directory { Directory }
import ./now { Now }
import ./query { Query }
import ./wire
import ./world { World }

pub data Place { serial: u64 }

pub const first_place = Place { serial: 0 }

pub data Match { address: Endpoint, world: World, next_reset: Moment? }

// `next` is none on the last page.
pub data Page { matches: List<Match>, next: Place? }

// Returns as many matches as fit in `room` bytes, starting at `from`.
pub fn find_page(directory: Directory, query: Query, from: Place, room: Size, now: Now) -> Page {
  listings = directory.listings
  var matches = List<Match>(), room_left = room
  for at in listings.partition_point(each => each.serial < from.serial)..listings.size {
    listing = listings[at]
    if not listing.is_shown(now.uptime) { continue }
    next_reset = listing.resets.next(now.calendar)
    if not query.matches(listing.world, next_reset, now.calendar) { continue }
    found = Match { address: listing.address, world: listing.world, next_reset }
    size = wire.match_size(found)
    if size > room_left {
      return Page { matches, next: Place { serial: listing.serial } }
    }

    room_left -= size
    matches.push(found)
  }

  Page { matches, next: none }
}
