// What it takes for a world to keep its place in the searches that are under way, as definitions
// for claims. None of this runs.
//
// A place comes from a listing's serial and demotions, and from its standing in a snapshot. Paging
// relies on `keeps_places`, which covers both. It follows from the others, which each cover a part.
import addr { Endpoint }
import ./changes { is_stale }
import ./demotions { is_live }
import ./directory { Directory }
import ./listing { Listing }

// Whether each world that isn't stale is still listed, in the same place for every live search.
pub spec fn keeps_places(before: Directory, after: Directory, uptime: Duration) -> Bool {
  after.standings.next_due() >= before.standings.next_due() and every address: Endpoint {
    if before.listing_at(address) is some(was) and not is_stale(was, uptime) {
      after.listing_at(address) is some(listing)
        and has_same_serial_and_demotions(was, listing, uptime)
        and (listing.latest == was.latest or listing.latest.heard.uptime == uptime)
        and every began: Duration {
          if before.standings.is_settled(began) and began <= uptime <= began + 1h {
            after.standing_of(address, began) == before.standing_of(address, began)
          }
        }
    }
  }
}

// A demotion only counts here if it covers the start of a search that's under way.
pub spec fn has_same_serial_and_demotions(a: Listing, b: Listing, uptime: Duration) -> Bool {
  a.serial == b.serial and every began: Duration {
    if is_live(began, uptime) { a.demotions.covers(began) == b.demotions.covers(began) }
  }
}

// Whether that's so for each world that's in both lists.
pub spec fn keeps_serials_and_demotions(
  before: [Listing],
  after: [Listing],
  uptime: Duration,
) -> Bool {
  every a in before {
    every b in after {
      if a.address == b.address { has_same_serial_and_demotions(a, b, uptime) }
    }
  }
}

// Whether no snapshot has been taken, and none has changed for a world that's in both lists.
pub spec fn leaves_snapshots_alone(before: Directory, after: Directory) -> Bool {
  after.standings.next_due() == before.standings.next_due() and every address: Endpoint {
    if before.listing_at(address) is not none and after.listing_at(address) is not none {
      every began: Duration {
        after.standing_of(address, began) == before.standing_of(address, began)
      }
    }
  }
}
