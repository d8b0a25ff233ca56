// The tables of PROTOCOL.md, as definitions for the claims in wire.stet. None of this runs, and it
// must use none of that module's functions or constants, or one slip would change both.
import addr { Addr }
import ./paging { Match }
import ./seals { Marker }
import ./wire { Refusal, Reply }
import ./world { Mods, Season, World }

spec fn season_number(season: Season) -> Int {
  match season {
    :spring => 0
    :summer => 1
    :autumn => 2
    :winter => 3
  }
}

// ## Replies

pub spec fn reply_bytes(id: Int, reply: Reply) -> List<u8> {
  match reply {
    :accepted(next_reset, is_demoted) =>
      header_bytes(129, id) + reset_bytes(next_reset) + flag_bytes(is_demoted)
    :challenge(cookie) => header_bytes(130, id) + number_bytes(cookie, 8)
    :page(matches, marker) => header_bytes(131, id)
      + marker_bytes(marker)
      + number_bytes(matches.size, 1)
      + matches.flat_map(match_bytes)
    :withdrawn => header_bytes(132, id)
    :refused(refusal) => header_bytes(255, id) + number_bytes(refusal_code(refusal), 1)
  }
}

pub spec fn header_bytes(kind: u8, id: Int) -> List<u8> {
  ['S', 'W', 'B', '1', kind] + number_bytes(id, 4)
}

pub spec fn match_bytes(found: Match) -> List<u8> {
  address_bytes(found.address.address)
    + number_bytes(found.address.port, 2)
    + world_bytes(found.world)
    + reset_bytes(found.next_reset)
    + flag_bytes(found.is_demoted)
}

pub spec fn world_bytes(world: World) -> List<u8> {
  number_bytes(world.name.size, 1)
    + world.name.bytes
    + number_bytes(world.population, 2)
    + number_bytes(world.capacity, 2)
    + number_bytes(season_number(world.season), 1)
    + mods_bytes(world.mods)
}

pub spec fn address_bytes(address: Addr) -> List<u8> {
  match address {
    :v4(bits) => [4] + number_bytes(bits, 4)
    :v6(high, low) => [6] + number_bytes(high, 8) + number_bytes(low, 8)
  }
}

pub spec fn mods_bytes(mods: Mods) -> List<u8> {
  number_bytes(mods.ids.size, 1) + mods.ids.flat_map(id => number_bytes(id, 4))
}

// Clients don't look inside a marker, so PROTOCOL.md leaves its fields out.
pub spec fn marker_bytes(marker: Marker?) -> List<u8> {
  Marker { progress, seal } = marker else return [0]
  [25]
    + number_bytes(u64.wrap(progress.began.micros()), 8)
    + flag_bytes(progress.from.is_demoted)
    + number_bytes(progress.from.serial, 8)
    + number_bytes(seal, 8)
}

pub spec fn reset_bytes(reset: Moment?) -> List<u8> { number_bytes(reset?.seconds() else 0, 8) }

pub spec fn flag_bytes(flag: Bool) -> List<u8> {
  if flag { [1] } else { [0] }
}

pub spec fn number_bytes(number: Int, size: Size) -> List<u8> {
  big_endian_bytes(max(number, 0), size)
}

spec fn refusal_code(refusal: Refusal) -> Int {
  match refusal {
    :malformed => 1
    :unpadded => 2
    :bad_marker => 3
    :unknown_zone => 4
    :overtaken => 5
    :list_full => 6
    :site_full => 7
    :too_fast => 8
  }
}
