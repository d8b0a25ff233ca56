// What a player is looking for.
import ./world { World }

pub type Party = u16 where it >= 1

pub data Query { party: Party }

pub fn Query.matches(self, world: World) -> Bool {
  Int(world.population) + @party <= world.capacity
}
