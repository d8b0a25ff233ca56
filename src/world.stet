// What a host says about its world.

pub type Name = Text where 1 <= it.size <= 64 and is_printable(it)
pub type Description = Text where it.size <= 200 and is_printable(it)

// Players' screens show a host's text as it is, so it can't hold anything that would garble them.
fn is_printable(text: Str) -> Bool { not text.chars.any(c => c.is_unsafe_to_print()) }

// The protocol numbers these in this order.
pub type Season = spring | summer | autumn | winter

// A set of modifications. A query tests thousands of these, so it's a sorted list and not a Set.
pub type Mods { pub readonly ids: List<u32> } where ids.size <= 255
  claim @ids.is_sorted()

pub fn Mods.of(ids: [u32]) -> Mods {
  require ids.size <= 255

  claim every id: u32 { result.ids.has(id) == ids.has(id) }

  var sorted = ids.sorted()
  sorted.dedup()
  Mods { ids: sorted }
}

pub fn Mods.has(self, id: u32) -> Bool {
  claim result == @ids.has(id)

  @ids.get(@ids.partition_point(each => each < id)) == id
}

pub data World {
  name: Name,
  description: Description = "",
  population: u16,
  capacity: u16,
  season: Season = :spring,
  mods: Mods = Mods.of([]),
}
