// Cuts the matches for a query into pages.
//
// Every world has a place that doesn't move during a search. A page holds the matches from one
// place up to another, where the next page starts. So pages neither overlap nor leave a gap,
// whatever comes and goes between them.
part shortlist

import addr { Endpoint }
import random
import ./directory { Directory }
import ./fitting
import ./listing { Listing }
import ./now { Now }
import ./query { Order, Query }
import ./wire
import ./world { Description, World }

// Demoted worlds come after all the others. Within each group, the lowest rank comes first, and
// ties go to the longest listed.
pub data Place { is_demoted: Bool, rank: u64, serial: u64 }

pub Place is Ordered

// How far a search has come. `began` is the uptime at its first page.
pub data Progress { began: Duration, from: Place }

pub fn begin(uptime: Duration) -> Progress {
  Progress { began: uptime, from: Place { is_demoted: false, rank: 0, serial: 0 } }
}

pub data Match {
  address: Endpoint,
  world: World,
  next_reset: Moment?,
  last_reset: Moment?,
  place: Place,
}

pub spec fn Match.described_as(self, description: Description) -> Match {
  Match { ..self, world: World { ..@world, description } }
}

// `next` is none on the last page.
pub data Page { matches: List<Match>, next: Place? }

// What one page may take. `work` counts the listings that are looked at and the mods that are
// looked up, so that no query can keep the server from the others for long. It's enough to pass
// over half of a full list.
pub data Budget { bytes: Size, work: Size = 60_000 }

// What it takes, in those units, to work a listing's resets out again, to fetch its mods from
// memory, and to look one up in a query that names more than a few.
const reset_work = 3000
const fetch_work = 2
const slow_mod_work = 3
const few_mods = 16

// A round number above what one listing can take, which is its resets and 255 slow mods. The proofs
// need some such limit, to show that adding up the work can't overflow.
const max_listing_work = 4000

pub spec fn place_of(list: Directory, listing: Listing, order: Order, began: Duration) -> Place {
  rank = list.standing_of(listing.address, began)?.rank(order) else 0
  Place { is_demoted: listing.demotions.covers(began), rank, serial: listing.serial }
}

pub spec fn precedes(a: Place, b: Place) -> Bool {
  if a.is_demoted != b.is_demoted { return b.is_demoted }
  if a.rank != b.rank { a.rank < b.rank } else { a.serial < b.serial }
}

// Whether `place` is at or after `from`, and before `next` if there is one.
pub spec fn spans(from: Place, next: Place?, place: Place) -> Bool {
  not precedes(place, from) and (next is not some(end) or precedes(place, end))
}

pub spec fn describes(found: Match, listing: Listing, place: Place, now: Now) -> Bool {
  found.address == listing.address
    and found.world == listing.world
    and found.next_reset == listing.resets.next(now.calendar)
    and found.last_reset == listing.last_reset(now.calendar)
    and found.place == place
}

// Whether a result has room for the party, lasts until its date, and isn't too quiet or too old.
pub spec fn suits(found: Match, query: Query) -> Bool {
  found.world.population + query.party <= found.world.capacity
    and (found.next_reset is not some(next) or next >= query.until)
    and found.world.population >= query.least
    and (query.since is not some(since) or found.last_reset is some(last) and last >= since)
}

pub spec fn has_demoted_last(matches: [Match]) -> Bool {
  every j in 0..matches.size {
    every i in 0..j {
      matches[j].place.is_demoted or not matches[i].place.is_demoted
    }
  }
}

pub spec fn is_in_order(matches: [Match]) -> Bool {
  every j in 0..matches.size {
    every i in 0..j { precedes(matches[i].place, matches[j].place) }
  }
}

// Whether these are the wanted worlds from the page's start up to `next`, each once, and in order.
spec fn holds_span(
  matches: [Match],
  next: Place?,
  directory: Directory,
  query: Query,
  progress: Progress,
  now: Now,
) -> Bool {
  Progress { began, from } = progress
  is_complete = every listing in directory.listings {
    is_due = is_wanted(listing, query, now)
      and spans(from, next, place_of(directory, listing, query.order, began))
    matches.count(found => found.address == listing.address) == if is_due { 1 } else { 0 }
  }

  is_truthful = every found in matches {
    spans(from, next, found.place) and any listing in directory.listings {
      is_wanted(listing, query, now)
        and describes(found, listing, place_of(directory, listing, query.order, began), now)
    }
  }

  is_complete and is_truthful and is_in_order(matches)
}

// Whether a page holds its span, fits unless it has just one match, and moves the search forward.
spec fn is_right(
  page: Page,
  directory: Directory,
  query: Query,
  progress: Progress,
  budget: Budget,
  now: Now,
) -> Bool {
  holds_span(page.matches, page.next, directory, query, progress, now)
    and (page.matches.sum(found => wire.match_size(found)) <= budget.bytes
      or page.matches.size == 1)
    and if page.next is some(next) {
      not precedes(next, progress.from) and if budget.work > 0 { precedes(progress.from, next) }
    }
}

pub fn is_wanted(listing: Listing, query: Query, now: Now) -> Bool {
  claim result
    == (not listing.is_withdrawn
      and now.uptime < listing.latest.heard.uptime + 3m
      and query.matches(
        listing.world,
        listing.resets.next(now.calendar),
        listing.last_reset(now.calendar),
      ))

  Now { uptime, calendar } = now
  listing.is_shown(uptime)
    and query.matches(listing.world, listing.resets.next(calendar), listing.last_reset(calendar))
}

// Whether a listing is wanted, and the work that it took to find out.
data Verdict { is_wanted: Bool, work: Int, next_reset: Moment? = none, last_reset: Moment? = none }

fn judge(listing: Listing, query: Query, now: Now) -> Verdict {
  claim result.is_wanted == is_wanted(listing, query, now) and 0 <= result.work <= max_listing_work
  claim if result.is_wanted {
    result.next_reset == listing.resets.next(now.calendar)
      and result.last_reset == listing.last_reset(now.calendar)
  }

  if not listing.is_shown(now.uptime) { return Verdict { is_wanted: false, work: 0 } }
  next_reset = listing.resets.next(now.calendar)
  last_reset = listing.last_reset(now.calendar)
  var work = if listing.resets.covers(now.calendar) { 0 } else { reset_work }
  if not query.matches_but_for_mods(listing.world, next_reset, last_reset) {
    return Verdict { is_wanted: false, work }
  }

  mods = listing.world.mods.ids.size
  if mods > 0 {
    work += fetch_work + mods * if query.mod_count() > few_mods { slow_mod_work } else { 1 }
  }

  Verdict { is_wanted: query.accepts_mods(listing.world.mods), work, next_reset, last_reset }
}

// A page that's being filled.
data Draft { matches: List<Match> = [], bytes_left: Int, work_left: Int }

// Adds the listing if it's wanted. Returns false if there's no room for it.
fn Draft.offer(edit self, listing: Listing, place: Place, query: Query, now: Now) -> Bool {
  proved require @work_left > 0 and (@bytes_left >= 0 or @matches.size == 1)

  Verdict { is_wanted, work, next_reset, last_reset } = judge(listing, query, now)
  @work_left -= work
  if not is_wanted { return true }
  found = Match { address: listing.address, world: listing.world, next_reset, last_reset, place }
  size = wire.match_size(found)
  if not fitting.admits(@matches, @bytes_left, size) { return false }
  @bytes_left -= size
  @matches.push(found)
  true
}

// Returns the next matches, as many as the budget allows. One that's too large for it comes alone.
pub fn find_page(
  directory: Directory,
  query: Query,
  progress: Progress,
  budget: Budget,
  now: Now,
) -> Page {
  claim is_right(result, directory, query, progress, budget, now)

  // `is_right` says which listings are chosen, and this says what the results show.
  // `Browser.handle` claims it again of the query's bytes, which covers reading them too.
  claim every found in result.matches { suits(found, query) }

  // No demoted world comes before one that isn't, on this page or a later one.
  claim has_demoted_last(result.matches)
  claim if result.next is some(next) and not next.is_demoted {
    every found in result.matches { not found.place.is_demoted }
  }

  match query.order {
    :first_announced => walk_list(directory, query, progress, budget, now)
    :liveliest | :freshest => walk_shortlist(directory, query, progress, budget, now)
  }
}

// A listing's place in the order of first announcement, if it's in that group.
fn unranked_place(listing: Listing, is_demoted: Bool) -> Place {
  Place { is_demoted, rank: 0, serial: listing.serial }
}

// The list is already in that order. So this goes through it twice, and takes the demoted worlds
// the second time.
fn walk_list(
  directory: Directory,
  query: Query,
  progress: Progress,
  budget: Budget,
  now: Now,
) -> Page {
  proved require query.order == :first_announced

  claim is_right(result, directory, query, progress, budget, now)

  Progress { began, from } = progress
  listings = directory.listings
  var draft = Draft { bytes_left: budget.bytes, work_left: budget.work }
  var is_demoted = from.is_demoted
  var at = listings.partition_point(each => unranked_place(each, is_demoted) < from)
  loop {
    invariant 0 <= at <= listings.size and (is_demoted or not from.is_demoted)
    invariant every i in at..listings.size {
      not precedes(unranked_place(listings[i], is_demoted), from)
    }

    invariant every i, listing in listings {
      draft.matches.count(found => found.address == listing.address)
        == if is_wanted(listing, query, now)
            and not precedes(place_of(directory, listing, query.order, began), from)
            and (if listing.demotions.covers(began) == is_demoted { i < at } else { is_demoted }) {
              1
            } else {
              0
            }
    }

    invariant is_in_order(draft.matches) and every found in draft.matches {
      (is_demoted or not found.place.is_demoted)
        and not precedes(found.place, from)
        and (every i in at..listings.size {
          precedes(found.place, unranked_place(listings[i], is_demoted))
        })
        and any listing in listings {
          is_wanted(listing, query, now)
            and describes(found, listing, place_of(directory, listing, query.order, began), now)
        }
    }

    invariant (draft.bytes_left >= 0 or draft.matches.size == 1)
      and draft.bytes_left + draft.matches.sum(found => wire.match_size(found)) == budget.bytes
    invariant (draft.work_left == budget.work and draft.matches.is_empty())
      or every i in at..listings.size { precedes(from, unranked_place(listings[i], is_demoted)) }

    if at == listings.size {
      if is_demoted { return Page { matches: draft.matches, next: none } }
      is_demoted = true
      at = 0
      continue
    }

    listing = listings[at]
    place = unranked_place(listing, is_demoted)
    if draft.work_left <= 0
        or listing.demotions.covers(began) == is_demoted
          and not draft.offer(listing, place, query, now) {
      return Page { matches: draft.matches, next: place }
    }

    draft.work_left -= 1
    at += 1
  }
}

fn walk_shortlist(
  directory: Directory,
  query: Query,
  progress: Progress,
  budget: Budget,
  now: Now,
) -> Page {
  claim is_right(result, directory, query, progress, budget, now)

  shortlist = make_shortlist(directory, query, progress, budget, now)
  var draft = Draft { bytes_left: budget.bytes, work_left: budget.work }
  for at, Candidate { place, position } in shortlist.candidates {
    invariant holds_span(
      draft.matches,
      shortlist.candidates.get(at)?.place else shortlist.end,
      directory,
      query,
      progress,
      now,
    )
    invariant (draft.bytes_left >= 0 or draft.matches.size == 1)
      and draft.bytes_left + draft.matches.sum(found => wire.match_size(found)) == budget.bytes
    invariant at > 0 or draft.work_left == budget.work and draft.matches.is_empty()

    if draft.work_left <= 0 or not draft.offer(directory.listings[position], place, query, now) {
      return Page { matches: draft.matches, next: place }
    }
  }

  Page { matches: draft.matches, next: shortlist.end }
}
