// Answers one datagram at a time. Nothing here waits or uses the network.
part secrecy

import addr { Endpoint }
import tzdata
import server/rate
import ./answers { is_page, may_continue }
import ./changes
import ./demotions
import ./directory { Directory, Rejection }
import ./fitting
import ./layout { field }
import ./now { Now, is_real_uptime }
import ./paging { Progress }
import ./quotas { Quotas }
import ./resets { NearbyResets, ZonedSchedule }
import ./seals { Sealer }
import ./sequences { Latest, novelty_of }
import ./sites { site_of }
import ./stamps { Stamp }
import ./stability { keeps_places }
import ./wire { Change, Refusal, Reply, Search }

// Hosts don't count toward it, so a site's players can't get its announcements refused.
const query_rate = rate.Rate { name: "queries", n: 100, per: 1s, burst: 200 }

const sweep_interval = 1m

pub type Browser {
  pub readonly directory: Directory,
  pub readonly sealer: Sealer,
  next_sweep: Duration = 0s,
}
  claim every method { @sealer == old @sealer }

pub fn Browser.new(sealer: Sealer, quotas: Quotas) -> Browser {
  Browser { directory: Directory(quotas), sealer }
}

// Takes a snapshot of the standings if one is due, and returns how long it is until the next. This
// has to be called before each `answer`, with the same time.
pub fn Browser.keep_time(edit self, now: Now) -> Duration {
  // It changes no world, and moves none in a search that's under way.
  claim @directory.listings == old @directory.listings
  claim identical(@directory.withdrawals, old @directory.withdrawals)
  claim keeps_places(old @directory, @directory, now.uptime)

  // A search that begins now goes by the worlds as they are, unless the last snapshot is under a
  // minute old.
  spec due = (old @directory).standings.next_due()
  claim if now.uptime < due {
    identical(self, old self)
  } else {
    @directory.standings.next_due() == now.uptime + 1m and every listing in @directory.listings {
      @directory.standing_of(listing.address, now.uptime) == listing.standing(now.calendar)
        or not is_real_uptime(now.uptime)
    }
  }

  claim if is_real_uptime(now.uptime) {
    @directory.standings.is_settled(now.uptime) and result > 0s
  }

  if now.uptime >= @directory.standings.next_due() { @directory.take_snapshot(now) }
  @directory.standings.next_due() - now.uptime
}

// Returns the datagram to send back, if any.
pub fn Browser.answer(edit self, sender: Endpoint, datagram: [u8], now: Now) -> List<u8>? {
  // A sender's address can be forged, so a larger reply would help to flood someone else.
  claim if result is some(bytes) { bytes.size <= datagram.size }

  // Each request is handled once, just as it came.
  claim Browser.handle.calls.size == if layout.has_request_header(datagram) { 1 } else { 0 }
  claim before Browser.handle(browser, from, kind, request, time) {
    identical(browser, old self)
      and from == sender
      and time == now
      and request == datagram
      and datagram.get(4) == kind
  }

  claim changes.changes_only(old @directory, @directory, sender, now.uptime)
  claim keeps_places(old @directory, @directory, now.uptime)
  claim changes.keeps_sequences(old @directory, @directory, now.uptime)

  // The bytes say what came of it, and only a refusal is ever held back.
  spec id = field(datagram, 5, 4)
  claim every Browser.handle(_, _, _, _, _) returned reply {
    result is some(bytes) and bytes == layout.reply_bytes(id, reply)
  }

  claim if result is some(bytes) {
    Browser.handle returned _
      or any refusal: Refusal { bytes == layout.reply_bytes(id, :refused(refusal)) }
  }

  header = try wire.read_header(datagram)
  reply = @handle(sender, header.kind, datagram, now) catch refusal { Reply.refused(refusal) }

  bytes = wire.write_reply(header.id, reply)
  if bytes.size <= datagram.size { bytes } else { none }
}

// Its claims say what a sender may cause, and then what each kind of request gets.
pub fn Browser.handle(edit self, sender: Endpoint, kind: u8, datagram: [u8], now: Now) -> Reply
    fails Refusal {
  require datagram.size >= wire.header_size

  // The list changes only for a sender whose cookie is good, and no other cookie is worked out.
  claim before Browser.apply(_, host, _, _, _) {
    host == sender and Sealer.accepts_cookie(address: sender) returned true
  }

  claim Browser.apply called or identical(self, old self)
  claim before Sealer.cookie(_, address, _) { address == sender }

  // Each search, and nothing else, is paid for by the sender's site, once its cookie is found good.
  claim before rate.spend(_, key, cost) { key == "{site_of(sender.address)}" and cost == 1 }
  claim before rate.spend(_, _, _) { Sealer.accepts_cookie(address: sender) returned true }
  claim before Browser.search(_, _, _, _) { rate.spend returned true }
  claim rate.spend.calls.size + Browser.apply.calls.size <= 1

  // No other world is touched, none moves in a search that's under way, and no sequence is lost.
  spec before = old @directory
  claim changes.changes_only(before, @directory, if succeeds { sender } else { none }, now.uptime)
  claim keeps_places(before, @directory, now.uptime)
  claim changes.keeps_sequences(before, @directory, now.uptime)

  // A request that can't be read is refused, and any other reply fits.
  spec body = datagram[9..]
  claim if succeeds { wire.read_request(kind, body) succeeds }
  claim if succeeds { wire.reply_size(result) <= datagram.size }

  // Whoever lacks a good cookie is challenged, at no cost to the site.
  spec has_cookie = (old @sealer).accepts_cookie(u64(field(body, 0, 8)), sender, now.uptime)
  claim if not has_cookie and wire.read_request(kind, body) succeeds {
    succeeds
      and result == :challenge(@sealer.cookie(sender, now.uptime))
      and identical(self, old self)
      and rate.spend never called
  }

  // Otherwise a host is obeyed, or refused for a reason that PROTOCOL.md gives.
  claim if has_cookie and wire.read_request(kind, body) returns :from_host(_, sequence, change) {
    stamp = Stamp { heard: now, sequence }
    if succeeds {
      changes.is_applied(before, @directory, sender, change, stamp, result)
    } else {
      not changes.is_acceptable(before, sender, change, stamp)
    }
  }

  // A player gets the right page, or is refused for such a reason.
  claim if has_cookie and wire.read_request(kind, body) returns :from_player(_, none) {
    fails :bad_marker and identical(self, old self)
  }

  claim if has_cookie and wire.read_request(kind, body) returns :from_player(_, some(search)) {
    identical(self, old self)
      and if succeeds {
        result is :page(matches, marker)
          and is_page(self, search, datagram.size, now, matches, marker)
          and may_continue(@sealer, search, now.uptime)
      } else {
        (fails :too_fast and rate.spend returned false)
          or (fails :unpadded and datagram.size < 1200)
          or (fails :bad_marker and not may_continue(@sealer, search, now.uptime))
      }
  }

  // `is_page` goes by the query as it was read. Each result also suits the bytes that were sent,
  // and has its own world's description, which can't garble a screen.
  spec query = layout.after(body, 8)
  claim if succeeds and result is :page(matches, _) {
    every found in matches {
      answers.suits_query_bytes(found, query)
        and answers.has_own_description(found, @directory, datagram.size)
        and not found.world.description.chars.any(c => c.is_unsafe_to_print())
    }
  }

  // A marker is never a dead end: the same query, with that marker, fits in a datagram.
  claim if succeeds and result is :page(_, some(marker)) {
    9 + 8 + layout.query_size(query) + layout.marker_bytes(marker).size <= wire.max_datagram_size
  }

  request = wire.read_request(kind, datagram[wire.header_size..])
  if not @sealer.accepts_cookie(request.cookie(), sender, now.uptime) {
    return :challenge(@sealer.cookie(sender, now.uptime))
  }

  match request {
    :from_host(_, sequence, change) => {
      @apply(sender, sequence, change, now) catch Rejection(why) { fail refusal_for(why) }
    }
    :from_player(_, none) => fail :bad_marker
    :from_player(_, some(search)) => {
      if not rate.spend(query_rate, "{site_of(sender.address)}", 1) { fail :too_fast }
      @search(search, datagram.size, now)
    }
  }
}

fn Browser.apply(edit self, host: Endpoint, sequence: u64, change: Change, now: Now) -> Reply {
  spec before = old @directory
  spec message = Stamp { heard: now, sequence }
  claim changes.changes_only(before, @directory, if succeeds { host } else { none }, now.uptime)
  claim keeps_places(before, @directory, now.uptime)
  claim if changes.is_acceptable(before, host, change, message) { succeeds }
  claim if succeeds {
    changes.is_applied(before, @directory, host, change, message, result)
  }

  // Just the late messages are refused as late.
  spec is_repeat = changes.is_repeat(before, host, change, message)
  claim (fails Refusal.overtaken)
    == (changes.is_overtaken(before.latest_from(host), message) and not is_repeat)

  // Once a message is obeyed, no older one is for three minutes, if there was room to remember it.
  claim changes.keeps_sequences(before, @directory, now.uptime)
  claim if succeeds and not is_repeat and changes.has_room_for(before, host, now.uptime) {
    every late: Stamp {
      if late.sequence <= sequence and late.heard.uptime < now.uptime + 3m {
        changes.is_overtaken(@directory.latest_from(host), late)
      }
    }
  }

  // The same request is known for a repeat, for as long as its sequence counts.
  claim if succeeds and changes.has_room_for(before, host, now.uptime) {
    changes.is_latest_request(@directory, host, change, sequence)
  }

  // For those three minutes, only a higher sequence changes anything at all about the world.
  claim if before.latest_from(host) is some(latest)
      and now.uptime < latest.heard.uptime + 3m
      and sequence <= latest.sequence {
    @directory.listing_at(host) == before.listing_at(host)
      and @directory.latest_from(host) == latest
  }

  // Loading a zone is most of an announcement's cost. None is loaded for a message that's refused,
  // or for a repeat unless the calendar has been moved.
  claim if tzdata.load returned some(_) {
    succeeds and not (is_repeat and before.listing_at(host)?.resets.covers(now.calendar) == true)
  }

  // Outside a grace, no world can leap from the population that was shown and keep its standing.
  claim if succeeds and is_real_uptime(now.uptime) and before.listing_at(host) is some(was) {
    gap = now.uptime - was.latest.heard.uptime
    if was.is_shown(now.uptime)
        and not was.graces.covers(now.calendar)
        and change is :announce(announcement)
        and announcement.world.population > was.world.population + 20 + max(gap.seconds(), 0) / 2 {
      result is :accepted(_, true)
    }
  }

  // During one, nothing that its host sends can demote it, or lengthen a demotion.
  claim if is_real_uptime(now.uptime)
      and before.listing_at(host) is some(was)
      and was.graces.covers(now.calendar) {
    every later: Duration {
      if @directory.listing_at(host) is some(listing) and listing.demotions.covers(later) {
        was.demotions.covers(later)
      }
    }
  }

  stamp = Stamp { heard: now, sequence }
  latest = @directory.latest_message(host)
  novelty = novelty_of(change, stamp, latest)
  if novelty == :repeated { return reply_to_repeat(latest, now) }
  if now.uptime >= @next_sweep {
    @directory.forget_silent(now.uptime)
    @next_sweep = now.uptime + sweep_interval
  }

  if novelty == :late { fail Refusal.overtaken }
  match change {
    :announce(announcement) => {
      // This is asked early, so that a flood of refused announcements loads no zones.
      if @directory.announcement_rejection(host, now.uptime) is some(rejection) { fail rejection }
      resets = nearby_resets(announcement.resets, now.calendar)
      is_demoted = @directory.announce(host, announcement.world, resets, stamp)
      :accepted(resets.next(now.calendar), is_demoted)
    }
    :withdraw => {
      @directory.withdraw(host, stamp)
      :withdrawn
    }
  }
}

fn reply_to_repeat(latest: Latest, now: Now) -> Reply {
  :announcement(listing) = latest else return :withdrawn
  :accepted(listing.resets.next(now.calendar), listing.is_demoted_after(now.uptime))
}

table refusal_for(rejection: Rejection) -> Refusal {
  :too_fast  => :too_fast
  :list_full => :list_full
  :site_full => :site_full
}

fn nearby_resets(announced: ZonedSchedule?, now: Moment) -> NearbyResets fails Refusal {
  claim succeeds == (announced is not some(resets) or resets.has_known_zone())
  claim if succeeds { changes.follow_schedule(result, announced, now) }

  schedule = announced else return NearbyResets {}
  schedule.resets_near(now) else fail :unknown_zone
}

// This can't edit the list, so it keeps nothing about the player.
fn Browser.search(self, search: Search, request_size: Size, now: Now) -> Reply fails Refusal {
  // A page always fits, so `answer` never has to hold one back.
  claim if succeeds and result is :page(matches, marker) {
    wire.page_size(matches, marker) <= request_size
  }

  claim if request_size < 1200 {
    fails :unpadded
  } else if not may_continue(@sealer, search, now.uptime) {
    fails :bad_marker
  } else {
    succeeds
      and result is :page(matches, marker)
      and is_page(self, search, request_size, now, matches, marker)
  }

  if request_size < wire.min_query_size { fail :unpadded }
  progress = @progress_of(search, now.uptime) else fail :bad_marker
  budget = paging.Budget { bytes: request_size - wire.page_overhead }
  var page = paging.find_page(@directory, search.query, progress, budget, now)
  marker = page.next.map(from => @sealer.marker(Progress { ..progress, from }, search.terms))
  fitting.fit(edit page.matches, marker, request_size)
  :page(page.matches, marker)
}

fn Browser.progress_of(self, search: Search, uptime: Duration) -> Progress? {
  marker = search.marker else return paging.begin(uptime)
  is_good = @sealer.accepts_marker(marker, search.terms)
    and demotions.is_live(marker.progress.began, uptime)
  if is_good { marker.progress } else { none }
}
