// The proof that a world which keeps matching appears exactly once.
//
// `page_through` plays a player's whole search against the server's own Browser, among any other
// datagrams from anyone, and its claims cover every such history. It stands for the clients, so the
// server never calls it.
import addr { Endpoint }
import ./answers
import ./browser { Browser }
import ./now { Now, is_real_uptime }
import ./paging { Match, Progress, has_demoted_last, is_in_order, is_wanted, place_of, precedes }
import ./query { Query }
import ./seals { Marker }
import ./stability { keeps_places }
import ./wire { Search }

// `reaches_player` is false for someone else's datagram, and for one whose reply is lost.
pub data Arrival { sender: Endpoint, datagram: List<u8>, now: Now, reaches_player: Bool }

// `terms` is the query as it's sent, and `began` is the uptime at the first page.
pub data Player { query: Query, terms: List<u8>, began: Duration, watched: Endpoint }

// What the player has been shown, and what has become of the one world that's being watched.
pub data Seen {
  matches: List<Match> = [],
  marker: Marker? = none,
  kept_matching: Bool = true,  // whenever a page was made
}

pub type Ending = last_page | unfinished | refused

pub fn page_through(take browser: Browser, player: Player, history: [Arrival]) -> (Ending, Seen) {
  proved require is_real_uptime(player.began)

  // No world appears twice, even one that lapses, withdraws or is demoted, and then comes back.
  claim times_in(result.1.matches, player.watched) <= 1

  // A world that keeps matching isn't missed.
  claim if result.0 == :last_page and result.1.kept_matching {
    times_in(result.1.matches, player.watched) == 1
  }

  // For an hour, the server accepts each marker that it has given.
  claim result.0 != :refused

  // The whole search is in the order that was asked for, with the demoted worlds last.
  claim is_in_order(result.1.matches) and has_demoted_last(result.1.matches)

  var seen = Seen {}
  for Arrival { sender, datagram, now, reaches_player } in history {
    invariant is_on_track(browser, player, seen)

    if not player.began <= now.uptime <= player.began + 1h { break }

    // Main does this before each datagram. When it wakes without one, that's like an empty one.
    spec earlier = browser
    _ = browser.keep_time(now)
    proof others_keep_it_on_track(earlier, browser, player, seen, now)

    spec before = browser
    if not reaches_player or not player.asks_next(datagram, seen.marker, now) {
      _ = browser.answer(sender, datagram, now)

      // No datagram can move the world, or have it forgotten, while the search is live.
      proof others_keep_it_on_track(before, browser, player, seen, now)
      continue
    }

    // This is the call that `answer` is proved to make, and whose reply it's proved to send.
    reply = browser.handle(sender, 3, datagram, now) catch refusal {
      if refusal == :too_fast { continue }
      return (:refused, seen)
    }

    if reply is :challenge(_) { continue }
    :page(matches, marker) = reply else return (:refused, seen)
    seen.turn_page(browser, player, datagram.size, now, matches, marker)
    if marker is none { return (:last_page, seen) }
  }

  (:unfinished, seen)
}

pub spec fn times_in(matches: [Match], address: Endpoint) -> Int {
  matches.count(found => found.address == address)
}

fn Player.search(self, marker: Marker?) -> Search {
  Search { query: @query, terms: @terms, marker }
}

// Whether this is the player's query, padded, with any cookie and the marker from their last page.
fn Player.asks_next(self, datagram: [u8], marker: Marker?, now: Now) -> Bool {
  if datagram.size < 1200 or wire.read_header(datagram)?.kind != 3 { return false }
  request = wire.read_request(3, datagram[9..]) catch _ { return false }
  :from_player(_, search) = request else return false
  search == @search(marker) and (marker is not none or now.uptime == @began)
}

// ## Why it holds

spec fn is_on_track(browser: Browser, player: Player, seen: Seen) -> Bool {
  marker = seen.marker else return seen.matches.is_empty()
  Progress { began, from } = marker.progress
  count = times_in(seen.matches, player.watched)
  is_orderly = is_in_order(seen.matches)
    and every found in seen.matches { precedes(found.place, from) }

  // Once the world has matched, it's too fresh to be forgotten before the search expires. It has
  // appeared just if the marker has passed its place.
  is_tracked = browser.directory.listing_at(player.watched) is some(listing)
    and began < listing.latest.heard.uptime + 3m
    and count
      == if precedes(place_of(browser.directory, listing, player.query.order, began), from) {
        1
      } else {
        0
      }

  began == player.began
    and browser.sealer.accepts_marker(marker, player.terms)
    and browser.directory.standings.is_settled(began)
    and is_orderly
    and (is_tracked or count == 0 and not seen.kept_matching)
}

proof fn others_keep_it_on_track(
  before: Browser,
  after: Browser,
  player: Player,
  seen: Seen,
  now: Now,
) {
  require is_real_uptime(player.began), player.began <= now.uptime <= player.began + 1h
  require is_on_track(before, player, seen), after.sealer == before.sealer
  require keeps_places(before.directory, after.directory, now.uptime)

  claim is_on_track(after, player, seen)
}

fn Seen.turn_page(
  edit self,
  browser: Browser,
  player: Player,
  request_size: Size,
  now: Now,
  matches: [Match],
  marker: Marker?,
) {
  proved require is_on_track(browser, player, self)
  proved require player.began == now.uptime or @marker is not none and player.began <= now.uptime
  proved require browser.directory.standings.is_settled(player.began)
  proved require answers.is_page(
    browser,
    player.search(@marker),
    request_size,
    now,
    matches,
    marker,
  )

  claim @marker == marker and is_in_order(@matches) and times_in(@matches, player.watched) <= 1
  claim if marker is not none { is_on_track(browser, player, self) }
  claim if marker is none and @kept_matching { times_in(@matches, player.watched) == 1 }

  @matches.extend(matches)
  @marker = marker
  @kept_matching = @kept_matching
    and browser.directory.listings.any(
      listing => listing.address == player.watched and is_wanted(listing, player.query, now)
    )
}
