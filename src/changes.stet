// What a host's message does to the list, as definitions for claims. None of this runs. The times
// are written out from PROTOCOL.md and NOTES.md, so that a slip in a constant is caught.
import ./directory { Listing, Stamp }
import ./jumps { Trend }
import ./now { Now, is_real_uptime }
import ./resets { Upcoming }
import ./world { World }

// Whether a listing is old enough to be forgotten.
pub spec fn is_stale(listing: Listing, uptime: Duration) -> Bool {
  uptime > listing.latest.heard.uptime + 63m
}

// Whether a listing is as it was, unless it was stale and has been forgotten.
pub spec fn is_left_alone(before: Listing?, after: Listing?, uptime: Duration) -> Bool {
  after == before or after is none and before is some(listing) and is_stale(listing, uptime)
}

pub spec fn is_overtaken(before: Listing?, stamp: Stamp) -> Bool {
  before is some(listing)
    and stamp.sequence < listing.latest.sequence
    and stamp.heard.uptime < listing.latest.heard.uptime + 3m
}

// An accepted announcement shows the world just as it was announced.
pub spec fn is_announced(after: Listing?, world: World, resets: Upcoming, stamp: Stamp) -> Bool {
  after is some(listing)
    and listing.world == world
    and listing.resets == resets
    and listing.latest == stamp
    and not listing.is_withdrawn
}

// A withdrawal hides the world and excuses a fall, and changes nothing else.
pub spec fn is_withdrawn(before: Listing?, after: Listing?, stamp: Stamp) -> Bool {
  listing = before else return after is none
  trend = listing.trend.expecting_exodus(stamp.heard.uptime)
  after == Listing { ..listing, is_withdrawn: true, latest: stamp, trend }
}

// A first announcement is believed.
pub spec fn is_believed(listing: Listing) -> Bool {
  listing.trend == Trend(listing.world.population, listing.latest.heard.uptime)
    and every uptime: Duration { not listing.demotions.covers(uptime) }
}

// A later one demotes the world for 30 minutes if it's a jump, and not otherwise.
pub spec fn is_judged(before: Listing, after: Listing) -> Bool {
  Now { uptime, calendar } = after.latest.heard
  has_reset = before.resets.first is some(reset) and reset <= calendar
  trend = if has_reset { before.trend.expecting_exodus(uptime) } else { before.trend }
  is_jump = trend.is_jump(after.world.population, uptime)
  after.trend.follows(trend, after.world.population, uptime, is_jump)
    and if is_jump {
      after.demotions.starts_spell(before.demotions, uptime)
    } else {
      after.demotions == before.demotions
    }
}

// A host can only start afresh once its listing is stale.
pub spec fn is_judged_fairly(before: Listing?, after: Listing?, uptime: Duration) -> Bool {
  listing = after else return false
  earlier = before else return is_believed(listing)
  not is_real_uptime(uptime)
    or is_judged(earlier, listing)
    or is_stale(earlier, uptime) and is_believed(listing)
}
