// What the worlds are ranked by, now and for the searches that are under way.
//
// Populations and resets change all the time, and a world that moved during a search would appear
// twice or be missed. So they're all recorded in a snapshot once a minute, and a search goes by the
// one that was current at its first page. A world that's been listed since goes by its first
// values.
import ./demotions { search_lifetime }
import ./query { Order }

const snapshot_interval = 1m

// A world's ranks in the two orders that change. An hour's snapshots hold six million of these, so
// both are in one word, with the population's in the low 16 bits.
pub type Standing { ranks: u64 }

// Every Moment is nearer than this to 1970, in seconds.
const end_of_time = 1 << 40

pub fn Standing.new(population: u16, last_reset: Moment?) -> Standing {
  age = end_of_time - (last_reset?.seconds() else -end_of_time)
  Standing { ranks: u64(age * 0x1_0000 + (0xffff - population)) }
}

// The lowest comes first.
pub fn Standing.rank(self, order: Order) -> u64 {
  match order {
    :first_announced => 0
    :liveliest => @ranks % 0x1_0000
    :freshest => @ranks / 0x1_0000
  }
}

data Snapshot { taken: Duration, standings: List<Standing> }

fn Snapshot.serves(self, began: Duration) -> Bool { @taken <= began < @taken + snapshot_interval }

// Each list here is in the same order as the directory's listings.
pub type Standings { firsts: List<Standing> = [], snapshots: List<Snapshot> = [] }

pub fn Standings.new() -> Standings { Standings {} }

// The standings that one search goes by.
pub type Ranking { recorded: [Standing], firsts: [Standing] }

pub fn Standings.as_of(self, began: Duration) -> Ranking {
  at = @snapshots.find_where(snapshot => snapshot.serves(began))
    else return Ranking { recorded: [], firsts: @firsts }
  Ranking { recorded: @snapshots[at].standings, firsts: @firsts }
}

pub fn Ranking.standing(self, position: Int) -> Standing {
  if position < @recorded.size { @recorded[position] } else { @firsts[position] }
}

// Adds a world that has just been listed.
pub fn Standings.add(edit self, first: Standing) { @firsts.push(first) }

// Returns the uptime at which the next snapshot has to be taken.
pub fn Standings.next_due(self) -> Duration {
  latest = @snapshots.last() else return 0s
  latest.taken + snapshot_interval
}

// Adds a snapshot, and drops those whose searches have all expired.
pub fn Standings.record(edit self, take standings: List<Standing>, uptime: Duration) {
  @snapshots.retain(snapshot => uptime < snapshot.taken + snapshot_interval + search_lifetime)
  @snapshots.push(Snapshot { taken: uptime, standings })
}

// Forgets all the worlds but those at these positions.
pub fn Standings.keep_only(edit self, positions: [Size]) {
  for edit snapshot in @snapshots {
    ranking = Ranking { recorded: snapshot.standings, firsts: @firsts }
    snapshot.standings = positions.map(position => ranking.standing(position))
  }

  @firsts = positions.map(position => @firsts[position])
}
