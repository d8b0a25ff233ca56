// The worlds that have been announced, in the order that they were first heard from.
import addr { Endpoint }
import ./resets { Upcoming }
import ./world { World }

// Serials count up, and are never used again.
pub data Listing { serial: u64, address: Endpoint, world: World, resets: Upcoming }

pub type Directory {
  pub readonly listings: List<Listing> = [],
  positions: Map<Endpoint, Size> = Map(),
  next_serial: u64 = 0,
}

pub fn Directory.new() -> Directory { Directory {} }

pub fn Directory.announce(edit self, address: Endpoint, take world: World, resets: Upcoming) {
  if @positions.get(address) is some(at) {
    @listings[at].world = world
    @listings[at].resets = resets
  } else {
    @positions[address] = @listings.size
    @listings.push(Listing { serial: @next_serial, address, world, resets })
    @next_serial += 1
  }
}
