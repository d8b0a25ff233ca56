// Picks the candidates for a page in the orders that go by rank.
//
// The list isn't kept in those orders, so each page looks through every world's rank for the first
// few places that it could hold.
part of paging

const sample_step = 128

// This many in the sample stand for about a thousand in the list, which is far more than a page.
const enough_matches = 8

// How many candidates ahead a listing is prefetched, which has to be enough for it to arrive in
// time. Its mods are found through it, so they're prefetched halfway, once it has.
const listing_lookahead = 16
const mods_lookahead = listing_lookahead / 2

// These pages may take longer than those in list order.
fn shortlist_work(budget: Budget) -> Int { 2 * budget.work }

data Candidate { place: Place, position: Size }

// The candidates are in order. Every wanted world from the page's start up to `end` is among them.
data Shortlist { candidates: List<Candidate> = [], end: Place? }

spec fn place_in(directory: Directory, position: Int, order: Order, began: Duration) -> Place? {
  place_of(directory, try directory.listings.get(position), order, began)
}

// Whether it's right as far as the worlds before position `done` go.
spec fn Shortlist.is_right_for(
  self,
  done: Int,
  directory: Directory,
  query: Query,
  progress: Progress,
  now: Now,
) -> Bool {
  Progress { began, from } = progress
  is_sorted = every j in 0..@candidates.size {
    every i in 0..j { precedes(@candidates[i].place, @candidates[j].place) }
  }

  is_truthful = every each in @candidates {
    each.position < done
      and place_in(directory, each.position, query.order, began) == each.place
      and spans(from, @end, each.place)
  }

  is_complete = every position, listing in directory.listings {
    place = place_of(directory, listing, query.order, began)
    if position < done and is_wanted(listing, query, now) and spans(from, @end, place) {
      @candidates.has(Candidate { place, position })
    }
  }

  is_sorted and is_truthful and is_complete and (@end is not some(end) or precedes(from, end))
}

// If it then has more than `size`, it drops the last and ends there.
fn Shortlist.add(edit self, candidate: Candidate, size: Int) {
  @candidates.insert(@candidates.partition_point(each => each.place < candidate.place), candidate)
  if @candidates.size > size and @candidates.pop() is some(last) { @end = last.place }
}

fn place_at(listing: Listing, rank: u64, began: Duration) -> Place {
  Place { is_demoted: listing.demotions.covers(began), rank, serial: listing.serial }
}

// Guesses from a sample of the list where a shortlist should end, which is once it has enough
// matches or has used its work. Any place after the start is correct. But without a good one, a
// list that's in reverse order would put every world on the shortlist in turn.
fn guess_end(
  directory: Directory,
  query: Query,
  progress: Progress,
  budget: Budget,
  now: Now,
) -> Place? {
  claim if result is some(end) { precedes(progress.from, end) }

  Progress { began, from } = progress
  listings = directory.listings
  ranking = directory.standings.as_of(began)

  // It's drawn at random, so that no arrangement of the list can keep misleading it.
  var rng = random.new(now.uptime.micros()), sample = List<Candidate>()
  for block in 0..listings.size / sample_step {
    position = block * sample_step + rng.below(sample_step)
    place = place_at(listings[position], ranking.standing(position).rank(query.order), began)
    if place > from { sample.push(Candidate { place, position }) }
  }

  sample.sort_by(candidate => candidate.place)
  var matches = 0, work_left = shortlist_work(budget)
  for Candidate { place, position } in sample {
    verdict = judge(listings[position], query, now)
    work_left -= (1 + verdict.work) * sample_step
    if matches == enough_matches or work_left < 0 { return place }
    if verdict.is_wanted { matches += 1 }
  }

  none
}

// Where a place would be in its group, with a position for its serial.
fn turn_of(listings: [Listing], place: Place) -> (u64, Int) {
  (place.rank, listings.partition_point(each => each.serial < place.serial))
}

// Returns the positions of the worlds that could be from the start up to `end`. It's quick, since
// it doesn't read their listings, but so it can't tell which are demoted.
fn within_reach(directory: Directory, order: Order, progress: Progress, end: Place?) -> List<Size> {
  claim every j in 0..result.size {
    result[j] < directory.listings.size and every i in 0..j { result[i] < result[j] }
  }

  claim every position, listing in directory.listings {
    if spans(progress.from, end, place_of(directory, listing, order, progress.began)) {
      result.has(position)
    }
  }

  Progress { began, from } = progress
  listings = directory.listings
  ranking = directory.standings.as_of(began)
  var low = (u64(0), 0), high = (u64.max_value(), Int(listings.size))
  if from.is_demoted == (end?.is_demoted else true) {
    low = turn_of(listings, from)
    if end is some(place) { high = turn_of(listings, place) }
  }

  var positions = List<Size>()
  for position in 0..listings.size {
    rank = ranking.standing(position).rank(order)
    if (rank < low.0) | (rank > high.0) { continue }  // One branch is easier to predict than two.
    turn: (u64, Int) = (rank, position)
    if low <= turn < high { positions.push(position) }
  }

  positions
}

fn make_shortlist(
  directory: Directory,
  query: Query,
  progress: Progress,
  budget: Budget,
  now: Now,
) -> Shortlist {
  claim result.is_right_for(directory.listings.size, directory, query, progress, now)

  Progress { began, from } = progress
  listings = directory.listings
  ranking = directory.standings.as_of(began)
  size = 1 + budget.bytes / wire.min_match_size

  // Only the guess counts the listings themselves, which leaves work to spare in case it's wrong.
  var work_left = shortlist_work(budget)
  var shortlist = Shortlist { end: guess_end(directory, query, progress, budget, now) }
  positions = within_reach(directory, query.order, progress, shortlist.end)
  spec reach = shortlist.end
  for at, position in positions {
    invariant shortlist.is_right_for(
      positions.get(at) else listings.size,
      directory,
      query,
      progress,
      now,
    )
    invariant reach is not some(limit) or shortlist.end is some(end) and not precedes(limit, end)

    // The listings are scattered, and waiting for each would take most of the time.
    if positions.get(at + listing_lookahead) is some(later) { listings.prefetch(later) }
    if query.mod_count() > 0 and positions.get(at + mods_lookahead) is some(soon) {
      listings[soon].world.mods.ids.prefetch(0)
    }

    place = place_at(listings[position], ranking.standing(position).rank(query.order), began)
    if place < from or shortlist.end is some(end) and place >= end { continue }

    // Once the work is spent, the rest are left for the page to judge.
    if work_left > 0 {
      verdict = judge(listings[position], query, now)
      work_left -= verdict.work
      if not verdict.is_wanted { continue }
    }

    shortlist.add(Candidate { place, position }, size)
  }

  shortlist
}
