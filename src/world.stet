// What a host says about its world.

// Players' screens show a name as it is, so it can't hold anything that would garble them.
pub type Name = Text where 1 <= it.size <= 64 and not it.chars.any(c => c.is_unsafe_to_print())

pub data World { name: Name, population: u16, capacity: u16 }
