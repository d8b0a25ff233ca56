// What a player is looking for.
import ./world { Mods, Season, World }

pub type Party = u16 where it >= 1

// Which mods a world may have besides the required ones.
pub type OtherMods = anything_but(Mods) | nothing_but(Mods)

// The protocol numbers these in this order.
pub type Order = first_announced | liveliest | freshest

pub data Query {
  party: Party,
  until: Moment = Moment.epoch(),  // A world has to stand until then.
  seasons: List<Season> = [:spring, :summer, :autumn, :winter],
  required_mods: Mods = Mods.of([]),
  other_mods: OtherMods = :anything_but(Mods.of([])),
  order: Order = :first_announced,
  least: u16 = 0,         // A world needs this many players.
  since: Moment? = none,  // It has to have been reset then, or later.
}

pub fn Query.matches(self, world: World, next_reset: Moment?, last_reset: Moment?) -> Bool {
  claim result
    == (world.capacity - world.population >= @party
      and (next_reset is not some(reset) or reset >= @until)
      and world.population >= @least
      and (@since is not some(since) or last_reset is some(reset) and reset >= since)
      and @seasons.has(world.season)
      and (every id in @required_mods.ids { world.mods.ids.has(id) })
      and every id in world.mods.ids {
        @required_mods.ids.has(id) or match @other_mods {
          :anything_but(banned) => not banned.ids.has(id)
          :nothing_but(allowed) => allowed.ids.has(id)
        }
      })

  @matches_but_for_mods(world, next_reset, last_reset) and @accepts_mods(world.mods)
}

pub fn Query.matches_but_for_mods(
  self,
  world: World,
  next_reset: Moment?,
  last_reset: Moment?,
) -> Bool {
  Int(world.population) + @party <= world.capacity
    and @is_outlasted_by(next_reset)
    and world.population >= @least
    and @is_fresh_enough(last_reset)
    and @seasons.has(world.season)
}

fn Query.is_outlasted_by(self, next_reset: Moment?) -> Bool {
  reset = next_reset else return true
  reset >= @until
}

fn Query.is_fresh_enough(self, last_reset: Moment?) -> Bool {
  since = @since else return true
  last_reset is some(reset) and reset >= since
}

pub fn Query.accepts_mods(self, installed: Mods) -> Bool {
  @required_mods.ids.all(id => installed.has(id))
    and installed.ids.all(id => @other_mods.allows(id) or @required_mods.has(id))
}

// How many mods its two lists name.
pub fn Query.mod_count(self) -> Int {
  others = match @other_mods {
    :anything_but(mods) | :nothing_but(mods) => mods.ids.size
  }

  @required_mods.ids.size + others
}

fn OtherMods.allows(self, id: u32) -> Bool {
  match self {
    :anything_but(banned) => not banned.has(id)
    :nothing_but(allowed) => allowed.has(id)
  }
}
