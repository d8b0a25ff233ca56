// What the worlds are ranked by, now and for the searches that are under way.
//
// Populations and resets change all the time, and a world that moved during a search would appear
// twice or be missed. So they're all recorded in a snapshot once a minute, and a search goes by the
// one that was current at its first page. A world that's been listed since goes by its first
// values.
import ./demotions { is_live, search_lifetime }
import ./now { is_real_uptime }
import ./query { Order }

const snapshot_interval = 1m

// A world's ranks in the two orders that change. An hour's snapshots hold six million of these, so
// both are in one word, with the population's in the low 16 bits.
pub type Standing { ranks: u64 }

// Every Moment is nearer than this to 1970, in seconds.
const end_of_time = 1 << 40

pub fn Standing.new(population: u16, last_reset: Moment?) -> Standing {
  claim result.rank(:liveliest) == 0xffff - population
  claim result.rank(:freshest)
    == if last_reset is some(reset) { (1 << 40) - reset.seconds() } else { 1 << 41 }

  age = end_of_time - (last_reset?.seconds() else -end_of_time)
  Standing { ranks: u64(age * 0x1_0000 + (0xffff - population)) }
}

// The lowest comes first.
pub fn Standing.rank(self, order: Order) -> u64 {
  match order {
    :first_announced => 0
    :liveliest => @ranks % 0x1_0000
    :freshest => @ranks / 0x1_0000
  }
}

data Snapshot { taken: Duration, standings: List<Standing> }

fn Snapshot.serves(self, began: Duration) -> Bool { @taken <= began < @taken + snapshot_interval }

// Each list here is in the same order as the directory's listings.
pub type Standings { firsts: List<Standing> = [], snapshots: List<Snapshot> = [] }
  claim every snapshot in @snapshots { snapshot.standings.size <= @firsts.size }
  claim every j in 0..@snapshots.size {
    every i in 0..j { @snapshots[i].taken + 1m <= @snapshots[j].taken }
  }

pub spec fn Standings.size(self) -> Int { @firsts.size }

// Whether a search that began then already has the snapshot that it will keep.
pub spec fn Standings.is_settled(self, began: Duration) -> Bool {
  is_real_uptime(began) and began < @next_due()
}

pub spec fn Standings.at(self, position: Int, began: Duration) -> Standing? {
  if 0 <= position < @firsts.size { @as_of(began).standing(position) } else { none }
}

pub fn Standings.new() -> Standings { Standings {} }

// The standings that one search goes by.
pub type Ranking { recorded: [Standing], firsts: [Standing] }

pub fn Standings.as_of(self, began: Duration) -> Ranking {
  at = @snapshots.find_where(snapshot => snapshot.serves(began))
    else return Ranking { recorded: [], firsts: @firsts }
  Ranking { recorded: @snapshots[at].standings, firsts: @firsts }
}

pub fn Ranking.standing(self, position: Int) -> Standing {
  proved require 0 <= position < @firsts.size

  if position < @recorded.size { @recorded[position] } else { @firsts[position] }
}

// Adds a world that has just been listed.
pub fn Standings.add(edit self, first: Standing) {
  claim @size() == (old self).size() + 1 and @next_due() == (old self).next_due()
  claim every began: Duration {
    @at((old self).size(), began) == first and every position in 0..(old self).size() {
      @at(position, began) == (old self).at(position, began)
    }
  }

  @firsts.push(first)
}

// Returns the uptime at which the next snapshot has to be taken.
pub fn Standings.next_due(self) -> Duration {
  latest = @snapshots.last() else return 0s
  latest.taken + snapshot_interval
}

// Adds a snapshot, and drops those whose searches have all expired.
pub fn Standings.record(edit self, take standings: List<Standing>, uptime: Duration) {
  proved require standings.size == @size() and uptime >= @next_due()

  claim @size() == (old self).size() and @next_due() == uptime + 1m
  claim every began: Duration {
    if uptime <= began < uptime + 1m {
      every position in 0..@size() { @at(position, began) == (old standings)[position] }
    }
  }

  claim every began: Duration {
    if is_live(began, uptime) and (old self).is_settled(began) {
      every position in 0..@size() { @at(position, began) == (old self).at(position, began) }
    }
  }

  @snapshots.retain(snapshot => uptime < snapshot.taken + snapshot_interval + search_lifetime)
  @snapshots.push(Snapshot { taken: uptime, standings })
}

// Forgets all the worlds but those at these positions.
pub fn Standings.keep_only(edit self, positions: [Size]) {
  proved require every position in positions { position < @size() }

  claim @size() == positions.size and @next_due() == (old self).next_due()
  claim every began: Duration {
    every i, position in positions { @at(i, began) == (old self).at(position, began) }
  }

  for at in 0..@snapshots.size {
    invariant @snapshots.size == old @snapshots.size and every i, snapshot in @snapshots {
      was = (old @snapshots)[i]
      snapshot.taken == was.taken
        and if i < at {
          is_picked(snapshot.standings, was.standings, @firsts, positions)
        } else {
          snapshot == was
        }
    }

    @snapshots[at].standings =
      Ranking { recorded: @snapshots[at].standings, firsts: @firsts }.pick(positions)
  }

  @firsts = Ranking { recorded: [], firsts: @firsts }.pick(positions)
}

spec fn is_picked(
  picked: [Standing],
  recorded: [Standing],
  firsts: [Standing],
  positions: [Size],
) -> Bool {
  picked.size == positions.size and every i, position in positions {
    picked[i] == (recorded.get(position) else firsts.get(position))
  }
}

fn Ranking.pick(self, positions: [Size]) -> List<Standing> {
  proved require every position in positions { position < @firsts.size }

  claim is_picked(result, @recorded, @firsts, positions)

  List.filled_by(positions.size, i => @standing(positions[i]))
}
