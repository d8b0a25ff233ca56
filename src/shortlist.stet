// Picks the candidates for a page in the orders that go by rank.
//
// The list isn't kept in those orders, so each page looks through all of it for the first few
// places that it could hold.
part of paging

data Candidate { place: Place, position: Size }

// The candidates are in order. Every wanted world from the page's start up to `end` is among them.
data Shortlist { candidates: List<Candidate> = [], end: Place? }

// If it then has more than `size`, it drops the last and ends there.
fn Shortlist.add(edit self, candidate: Candidate, size: Int) {
  @candidates.insert(@candidates.partition_point(each => each.place < candidate.place), candidate)
  if @candidates.size > size and @candidates.pop() is some(last) { @end = last.place }
}

fn place_at(directory: Directory, position: Int, rank: u64, began: Duration) -> Place {
  listing = directory.listings[position]
  Place { is_demoted: listing.demotions.covers(began), rank, serial: listing.serial }
}

fn make_shortlist(
  directory: Directory,
  query: Query,
  progress: Progress,
  budget: Budget,
  now: Now,
) -> Shortlist {
  Progress { began, from } = progress
  ranking = directory.standings.as_of(began)
  size = 1 + budget.bytes / wire.min_match_size
  var shortlist = Shortlist { end: none }, work_left: Int = budget.work
  for position in 0..directory.listings.size {
    place = place_at(directory, position, ranking.standing(position).rank(query.order), began)
    if place < from or shortlist.end is some(end) and place >= end { continue }

    // Once the work is spent, the rest are left for the page to judge.
    if work_left > 0 {
      verdict = judge(directory.listings[position], query, now)
      work_left -= verdict.work
      if not verdict.is_wanted { continue }
    }

    shortlist.add(Candidate { place, position }, size)
  }

  shortlist
}
