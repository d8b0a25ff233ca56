// What the reply to a query has to be, as definitions for claims. None of this runs.
import addr { Endpoint }
import ./browser { Browser }
import ./directory { Directory }
import ./layout { field }
import ./now { Now }
import ./paging { Match, Place, Progress, describes, is_wanted, place_of, precedes, spans }
import ./seals { Marker, Sealer }
import ./wire { Search }

// A marker is good if this server sealed it for the same query, in a search under an hour old.
pub spec fn may_continue(sealer: Sealer, search: Search, uptime: Duration) -> Bool {
  marker = search.marker else return true
  sealer.accepts_marker(marker, search.terms)
    and marker.progress.began <= uptime <= marker.progress.began + 1h
}

// Whether a description is the start of the whole one, and then the three bytes of "…".
spec fn is_marked_start(shown: Str, whole: Str) -> Bool {
  3 <= shown.size <= whole.size + 3
    and shown.bytes == whole.bytes[..shown.size - 3] + [0xe2, 0x80, 0xa6]
}

// Whether a description is whole, or else is cut, with too few bytes to `spare` in the reply for
// the whole one or for another character.
pub spec fn is_all_that_fits(shown: Str, whole: Str, spare: Int) -> Bool {
  if shown == whole { return true }
  kept = shown.size - 3
  is_marked_start(shown, whole)
    and whole.size - shown.size > spare
    and every size in kept + 1..whole.size + 1 {
      if whole.is_boundary(size) { size - kept > spare }
    }
}

pub spec fn is_page(
  browser: Browser,
  search: Search,
  request_size: Int,
  now: Now,
  matches: [Match],
  marker: Marker?,
) -> Bool {
  start = Progress { began: now.uptime, from: Place { is_demoted: false, rank: 0, serial: 0 } }
  Progress { began, from } = (search.marker?.progress else start)
  next = marker?.progress.from
  list = browser.directory
  order = search.query.order

  // It has each wanted world between the two markers once, and nothing else.
  is_complete = every address: Endpoint {
    is_due = list.listing_at(address) is some(listing)
      and is_wanted(listing, search.query, now)
      and spans(from, next, place_of(list, listing, order, began))
    matches.count(found => found.address == address) == if is_due { 1 } else { 0 }
  }

  spare = request_size - wire.page_size(matches, marker)
  is_truthful = every found in matches {
    list.listing_at(found.address) is some(listing)
      and is_all_that_fits(found.world.description, listing.world.description, spare)
      and (matches.size == 1 or found.world.description == listing.world.description)
      and describes(
        found.described_as(listing.world.description),
        listing,
        place_of(list, listing, order, began),
        now,
      )
      and spans(from, next, found.place)
  }

  // The new marker is further on in the same search, and will be accepted.
  leads_on = marker is not some(given)
    or given.progress.began == began
      and precedes(from, given.progress.from)
      and browser.sealer.accepts_marker(given, search.terms)

  is_complete and is_truthful and leads_on and paging.is_in_order(matches)
}

// This is `paging.suits`, going by the query's bytes and not by what the server read from them.
pub spec fn suits_query_bytes(found: Match, query: [u8]) -> Bool {
  tail = layout.after(query, layout.preferences_size(query))
  (party, until) = (field(query, 0, 2), field(query, 2, 8))
  (least, since) = (field(tail, 1, 2), field(tail, 3, 8))
  found.world.population + party <= found.world.capacity
    and (found.next_reset is not some(next) or next.seconds() >= until)
    and found.world.population >= least
    and (since == 0 or found.last_reset is some(last) and last.seconds() >= since)
}

// Whether a description is its world's whole one. Under 1,372 bytes, it may be marked as cut.
pub spec fn has_own_description(found: Match, list: Directory, request_size: Int) -> Bool {
  shown = found.world.description
  list.listing_at(found.address) is some(listing)
    and (shown == listing.world.description
      or request_size < 1372 and is_marked_start(shown, listing.world.description))
}
