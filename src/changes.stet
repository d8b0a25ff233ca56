// What a host's message does to the list, as definitions for claims. None of this runs. The times
// are written out from PROTOCOL.md and NOTES.md, so that a slip in a constant is caught.
import addr { Endpoint }
import tzdata
import ./directory { Directory }
import ./graces { Notice }
import ./jumps { Trend }
import ./listing { Listing }
import ./now { Now, is_real_uptime }
import ./resets { NearbyResets, ZonedSchedule }
import ./sites { site_of }
import ./stamps { Stamp }
import ./wire { Change, Reply }
import ./world { World }

// ## One listing

// Whether a listing is old enough to be forgotten.
pub spec fn is_stale(listing: Listing, uptime: Duration) -> Bool {
  uptime > listing.latest.heard.uptime + 63m
}

// Whether a listing is as it was, unless it was stale and has been forgotten.
pub spec fn is_left_alone(before: Listing?, after: Listing?, uptime: Duration) -> Bool {
  after == before or after is none and before is some(listing) and is_stale(listing, uptime)
}

pub spec fn is_recent(message: Stamp?, uptime: Duration) -> Bool {
  message is some(stamp) and uptime < stamp.heard.uptime + 3m
}

pub spec fn is_overtaken(before: Stamp?, stamp: Stamp) -> Bool {
  is_recent(before, stamp.heard.uptime)
    and before is some(latest)
    and stamp.sequence <= latest.sequence
}

// An accepted announcement shows the world just as it was announced.
pub spec fn is_announced(
  after: Listing?,
  world: World,
  resets: NearbyResets,
  stamp: Stamp,
) -> Bool {
  after is some(listing)
    and listing.world == world
    and listing.resets == resets
    and listing.latest == stamp
    and not listing.is_withdrawn
}

// A withdrawal hides the world and excuses a fall, and changes nothing else.
pub spec fn is_withdrawn(before: Listing?, after: Listing?, stamp: Stamp) -> Bool {
  listing = before else return after is none
  trend = listing.trend.expecting_exodus(stamp.heard.uptime)
  after == Listing { ..listing, is_withdrawn: true, latest: stamp, trend }
}

spec fn latest_notice(listing: Listing) -> Notice {
  Notice { heard: listing.latest.heard.calendar, next_reset: listing.resets.first }
}

// A first announcement is believed.
pub spec fn is_believed(listing: Listing) -> Bool {
  listing.trend == Trend(listing.world.population, listing.latest.heard.uptime)
    and listing.graces.notices == [latest_notice(listing)]
    and every uptime: Duration { not listing.demotions.covers(uptime) }
}

// A later one demotes the world for 30 minutes if it's a jump outside a grace, and not otherwise.
pub spec fn is_judged(before: Listing, after: Listing) -> Bool {
  Now { uptime, calendar } = after.latest.heard
  has_reset = before.resets.first is some(reset) and reset <= calendar
  trend = if has_reset { before.trend.expecting_exodus(uptime) } else { before.trend }
  has_grace = before.graces.covers(calendar)
  is_jump = not has_grace and trend.is_jump(after.world.population, uptime)
  after.trend.follows(trend, after.world.population, uptime, is_jump or has_grace)
    and after.graces.notices == before.graces.notices + [latest_notice(after)]
    and if is_jump {
      after.demotions.starts_spell(before.demotions, uptime)
    } else {
      after.demotions == before.demotions
    }
}

// A host can only start afresh once its listing is stale.
pub spec fn is_judged_fairly(before: Listing?, after: Listing?, uptime: Duration) -> Bool {
  listing = after else return false
  earlier = before else return is_believed(listing)
  not is_real_uptime(uptime)
    or is_judged(earlier, listing)
    or is_stale(earlier, uptime) and is_believed(listing)
}

// The next reset, if an announcement has moved or cancelled it.
spec fn moved_reset(before: Listing, after: Listing) -> Moment? {
  next = before.resets.next(after.latest.heard.calendar)
  if after.resets.first == next { none } else { next }
}

// Whether the last reset that came since the previous announcement is remembered, or else the one
// that already was. One that's moved with under a minute to go is kept until it comes, unless it's
// put back in the schedule.
pub spec fn carries_over(before: Listing, after: Listing) -> Bool {
  now = after.latest.heard.calendar
  was = before.remembered
  kept = after.remembered
  passed = before.resets.last(now)
  witnessed = if passed is some(reset) and reset >= before.resets.since {
    if was.moved_late is some(late) and reset < late < now { was.moved_late } else { passed }
  } else if was.moved_late is some(late) and late < now {
    was.moved_late
  } else {
    was.witnessed
  }

  kept.witnessed == witnessed
    and if moved_reset(before, after) is some(reset) and reset - now < 1m {
      kept.moved_late == reset
    } else if was.moved_late is some(late) and late >= now and late != before.resets.next(now) {
      kept.moved_late == late
    } else {
      kept.moved_late is none
    }
}

// What that means for the last reset that a player is shown, at any `later` time.
pub proof fn only_a_late_move_counts(
  before: Listing,
  after: Listing,
  reset: Moment,
  later: Moment,
) {
  require carries_over(before, after), moved_reset(before, after) == reset

  // With under a minute's notice, the world is at least that fresh once the time has passed.
  spec now = after.latest.heard.calendar
  claim if reset - now < 1m and later > reset and after.last_reset(later) returns shown {
    shown is some(last) and last >= reset
  }

  // Until then, or with more notice, it's only the last reset if it has come in some other way.
  claim if (reset - now >= 1m or later <= reset) and after.last_reset(later) == reset {
    reset == after.resets.last(later)
      or reset == before.resets.last(now)
      or reset == before.remembered.witnessed
  }
}

// Only a world that's new, or was stale, starts without them.
pub spec fn keeps_last_reset(before: Listing?, after: Listing?, uptime: Duration) -> Bool {
  listing = after else return false
  is_blank = listing.remembered.witnessed is none and listing.remembered.moved_late is none
  earlier = before else return is_blank
  carries_over(earlier, listing) or is_stale(earlier, uptime) and is_blank
}

pub spec fn is_over_allowance(before: Listing?, uptime: Duration) -> Bool {
  before is some(listing) and not listing.allowance.has_one(uptime)
}

// An accepted announcement counts once, on top of the earlier ones unless the world was stale.
pub spec fn is_charged(before: Listing?, after: Listing?, uptime: Duration) -> Bool {
  spent = after?.allowance.spent else return false
  earlier = before else return spent == [uptime]
  earlier.allowance.has_one(uptime) and spent == earlier.allowance.spent + [uptime]
    or is_stale(earlier, uptime) and spent == [uptime]
}

// ## The whole list

// Whether no world but the one at `host`, if that's given, has been listed, changed or withdrawn,
// or has lost a recent withdrawal.
pub spec fn changes_only(
  before: Directory,
  after: Directory,
  host: Endpoint?,
  uptime: Duration,
) -> Bool {
  every address: Endpoint {
    was = before.withdrawals.get(address)
    kept = after.withdrawals.get(address)
    if address != host {
      is_left_alone(before.listing_at(address), after.listing_at(address), uptime)
        and (kept == was or kept is none and not is_recent(was, uptime))
    }
  }
}

// Whether all the worlds but the one at `address` are as they were.
pub spec fn spares_others(before: [Listing], after: [Listing], address: Endpoint) -> Bool {
  before.size <= after.size and every at, listing in after {
    listing.address == address and (at >= before.size or before[at].address == address)
      or at < before.size and listing == before[at]
  }
}

// Whether each sequence from the last three minutes still counts, or one that's higher and as new.
pub spec fn keeps_sequences(before: Directory, after: Directory, uptime: Duration) -> Bool {
  every host: Endpoint {
    if before.latest_from(host) is some(was)
        and was.heard.uptime <= uptime < was.heard.uptime + 3m {
      after.latest_from(host) is some(latest)
        and (latest == was or latest.sequence > was.sequence and latest.heard.uptime == uptime)
    }
  }
}

// Whether a host has a share of the quotas, or there's one to spare.
pub spec fn has_room_for(list: Directory, host: Endpoint, uptime: Duration) -> Bool {
  if list.listing_at(host) is some(listing) and not is_stale(listing, uptime) { return true }
  if is_recent(list.withdrawals.get(host), uptime) { return true }
  list.shares() < list.quotas.worlds
    and list.shares_at(site_of(host.address)) < list.quotas.worlds_per_site
}

// Whether a message is now its host's latest, as it has to be if there was room for it.
pub spec fn is_remembered(
  before: Directory,
  after: Directory,
  host: Endpoint,
  stamp: Stamp,
) -> Bool {
  latest = after.latest_from(host)
  latest == stamp or latest is none and not has_room_for(before, host, stamp.heard.uptime)
}

// Whether this is the request that the list last obeyed for a host.
pub spec fn is_latest_request(
  list: Directory,
  host: Endpoint,
  change: Change,
  sequence: u64,
) -> Bool {
  list.latest_from(host)?.sequence == sequence
    and if list.listing_at(host) is some(listing) and not listing.is_withdrawn {
      change is :announce(announcement)
        and announcement.world == listing.world
        and announcement.resets == listing.resets.announced
    } else {
      change is :withdraw
    }
}

pub spec fn is_repeat(list: Directory, host: Endpoint, change: Change, stamp: Stamp) -> Bool {
  is_recent(list.latest_from(host), stamp.heard.uptime)
    and is_latest_request(list, host, change, stamp.sequence)
}

// Whether a reply tells a host how its world now stands.
pub spec fn confirms(reply: Reply, world: Listing?, now: Now) -> Bool {
  if world is some(listing) and not listing.is_withdrawn {
    reply
      == :accepted(listing.resets.next(now.calendar), listing.demotions.covers(now.uptime + 1us))
  } else {
    reply == :withdrawn
  }
}

// Whether a message from a host that has shown its cookie has to be accepted.
pub spec fn is_acceptable(list: Directory, host: Endpoint, change: Change, stamp: Stamp) -> Bool {
  if is_overtaken(list.latest_from(host), stamp) { return is_repeat(list, host, change, stamp) }
  :announce(announcement) = change else return true
  has_room_for(list, host, stamp.heard.uptime)
    and not is_over_allowance(list.listing_at(host), stamp.heard.uptime)
    and (announcement.resets is not some(resets) or resets.has_known_zone())
}

// Whether a host's listing has taken in its message, or already had, and the reply tells it so.
pub spec fn is_applied(
  old_list: Directory,
  new_list: Directory,
  host: Endpoint,
  change: Change,
  stamp: Stamp,
  reply: Reply,
) -> Bool {
  before = old_list.listing_at(host)
  after = new_list.listing_at(host)
  Now { uptime, calendar } = stamp.heard
  if not confirms(reply, after, stamp.heard) { return false }
  if is_repeat(old_list, host, change, stamp) { return identical(new_list, old_list) }
  not is_overtaken(old_list.latest_from(host), stamp) and match change {
    :announce(announcement) => after is some(listing)
      and is_announced(after, announcement.world, listing.resets, stamp)
      and follow_schedule(listing.resets, announcement.resets, calendar)
      and is_judged_fairly(before, after, uptime)
      and keeps_last_reset(before, after, uptime)
      and is_charged(before, after, uptime)
    :withdraw => is_remembered(old_list, new_list, host, stamp)
      and (is_withdrawn(before, after, stamp)
        or after is none and is_left_alone(before, after, uptime))
  }
}

// Whether these give the resets of the schedule that was announced, in its own zone: now, and
// whatever the calendar shows afterward, since it can be set back or forward.
pub spec fn follow_schedule(resets: NearbyResets, announced: ZonedSchedule?, now: Moment) -> Bool {
  ZonedSchedule { schedule, zone_name } = announced else return resets == NearbyResets {}
  clocks = tzdata.load(zone_name) else return false
  resets.announced == announced
    and resets.since == now
    and resets.first == schedule.next_from(clocks, now)
    and every calendar: Moment {
      if schedule.is_ordinary(clocks, now) {
        resets.next(calendar) == schedule.next_from(clocks, calendar)
          and if schedule.runs_in_order(clocks) {
            resets.last(calendar) == schedule.last_before(clocks, calendar)
          }
      }
    }
}
