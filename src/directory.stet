// The worlds that have been announced, in the order that they were first heard from.
import addr { Endpoint }
import ./world { World }

pub data Listing { address: Endpoint, world: World }

pub type Directory {
  pub readonly listings: List<Listing> = [],
  positions: Map<Endpoint, Size> = Map(),
}

pub fn Directory.new() -> Directory { Directory {} }

pub fn Directory.announce(edit self, address: Endpoint, take world: World) {
  if @positions.get(address) is some(at) {
    @listings[at].world = world
  } else {
    @positions[address] = @listings.size
    @listings.push(Listing { address, world })
  }
}
