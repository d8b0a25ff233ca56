// The tables of PROTOCOL.md, as definitions for the claims in wire.stet. None of this runs, and it
// must use none of that module's functions or constants, or one slip would change both.
import addr { Addr }
import ./paging { Match }
import ./query { Order, Query }
import ./resets { Repeat, ZonedSchedule }
import ./seals { Marker }
import ./wire { Announcement, Refusal, Reply, Request, Search }
import ./world { Mods, Season, World }

spec fn season_number(season: Season) -> Int {
  match season {
    :spring => 0
    :summer => 1
    :autumn => 2
    :winter => 3
  }
}

spec fn order_number(order: Order) -> Int {
  match order {
    :first_announced => 0
    :liveliest => 1
    :freshest => 2
  }
}

// ## Requests
// Each `says_` function tells whether a value is what's written at the start of `bytes`.

// The number in the `size` bytes at `at`.
pub spec fn field(bytes: [u8], at: Int, size: Size) -> Int {
  claim result >= 0

  if 0 <= at and at + size <= bytes.size { big_endian(bytes[at..at + size]) } else { 0 }
}

pub spec fn after(bytes: [u8], size: Int) -> [u8] {
  if 0 <= size <= bytes.size { bytes[size..] } else { [] }
}

pub spec fn has_request_header(datagram: [u8]) -> Bool {
  datagram.size >= 9 and datagram.starts_with("SWB1") and datagram[4] < 128
}

pub spec fn says_request(kind: u8, body: [u8], request: Request) -> Bool {
  match request {
    :from_host(cookie, sequence, change) => cookie == field(body, 0, 8)
      and sequence == field(body, 8, 8)
      and match change {
        :announce(announcement) => kind == 1 and says_announcement(after(body, 16), announcement)
        :withdraw => kind == 2
      }
    :from_player(cookie, search) => kind == 3
      and cookie == field(body, 0, 8)
      and (search is not some(asked) or says_search(after(body, 8), asked))
  }
}

pub spec fn says_announcement(bytes: [u8], announcement: Announcement) -> Bool {
  says_world(bytes, announcement.world)
    and says_resets(after(bytes, world_size(bytes)), announcement.resets)
}

pub spec fn says_world(bytes: [u8], world: World) -> Bool {
  rest = after_text(after_text(bytes))
  says_text(bytes, world.name)
    and says_text(after_text(bytes), world.description)
    and world.population == field(rest, 0, 2)
    and world.capacity == field(rest, 2, 2)
    and season_number(world.season) == field(rest, 4, 1)
    and says_mods(after(rest, 5), world.mods)
}

pub spec fn world_size(bytes: [u8]) -> Int {
  rest = after_text(after_text(bytes))
  text_size(bytes) + text_size(after_text(bytes)) + 5 + mods_size(after(rest, 5))
}

pub spec fn says_resets(bytes: [u8], resets: ZonedSchedule?) -> Bool {
  ZonedSchedule { schedule, zone_name } = resets else return field(bytes, 0, 1) == 0
  rest = after(bytes, if schedule.repeat is :every_days(_) { 3 } else { 1 })
  says_repeat(bytes, schedule.repeat)
    and schedule.is_consistent()
    and schedule.first.year == field(rest, 0, 2)
    and schedule.first.month == field(rest, 2, 1)
    and schedule.first.day == field(rest, 3, 1)
    and schedule.time.hour == field(rest, 4, 1)
    and schedule.time.minute == field(rest, 5, 1)
    and schedule.time.second == 0
    and says_text(after(rest, 6), zone_name)
}

spec fn says_repeat(bytes: [u8], repeat: Repeat) -> Bool {
  match repeat {
    :once => field(bytes, 0, 1) == 1
    :every_days(days) => field(bytes, 0, 1) == 2 and days == field(bytes, 1, 2)
    :monthly_on_date => field(bytes, 0, 1) == 3
    :monthly_on_weekday => field(bytes, 0, 1) == 4
    :monthly_on_last_weekday => field(bytes, 0, 1) == 5
  }
}

// The size of a query with 340 ids, without its cookie or its marker.
const longest_query = 25 + 4 * 340

pub spec fn says_search(bytes: [u8], search: Search) -> Bool {
  says_query(bytes, search.query)
    and search.terms.size == query_size(bytes)
    and query_size(bytes) <= longest_query
    and bytes.starts_with(search.terms)
    and after(bytes, query_size(bytes)).starts_with(marker_bytes(search.marker))
}

pub spec fn says_query(bytes: [u8], query: Query) -> Bool {
  rest = after(bytes, 11 + mods_size(after(bytes, 11)))
  tail = after(bytes, preferences_size(bytes))
  query.party == field(bytes, 0, 2)
    and query.until.micros() == field(bytes, 2, 8) * 1_000_000
    and says_seasons(field(bytes, 10, 1), query.seasons)
    and says_mods(after(bytes, 11), query.required_mods)
    and match query.other_mods {
      :anything_but(mods) => field(rest, 0, 1) == 0 and says_mods(after(rest, 1), mods)
      :nothing_but(mods) => field(rest, 0, 1) == 1 and says_mods(after(rest, 1), mods)
    }
    and order_number(query.order) == field(tail, 0, 1)
    and query.least == field(tail, 1, 2)
    and (query.since is none) == (field(tail, 3, 8) == 0)
    and (query.since?.micros() else 0) == field(tail, 3, 8) * 1_000_000
}

// Whether `bytes` starts with a query that has to be understood. Its dates are before the year
// 10000, and it has at most 340 ids.
pub spec fn has_query(bytes: [u8]) -> Bool {
  tail = after(bytes, preferences_size(bytes))
  query_size(bytes) <= min(bytes.size, longest_query)
    and field(bytes, 0, 2) >= 1
    and field(bytes, 2, 8) < 253_402_300_800
    and 1 <= field(bytes, 10, 1) <= 15
    and field(after(bytes, 11 + mods_size(after(bytes, 11))), 0, 1) <= 1
    and field(tail, 0, 1) <= 2
    and field(tail, 3, 8) < 253_402_300_800
}

pub spec fn has_search(bytes: [u8], marker: Marker?) -> Bool {
  has_query(bytes) and after(bytes, query_size(bytes)).starts_with(marker_bytes(marker))
}

pub spec fn query_size(bytes: [u8]) -> Int { preferences_size(bytes) + 11 }

// The size of a query up to the end of its second list of mods.
pub spec fn preferences_size(bytes: [u8]) -> Int {
  rule_at = 11 + mods_size(after(bytes, 11))
  rule_at + 1 + mods_size(after(after(bytes, rule_at), 1))
}

pub spec fn says_seasons(sum: Int, seasons: [Season]) -> Bool {
  sum
    == (if seasons.has(:spring) { 1 } else { 0 })
      + (if seasons.has(:summer) { 2 } else { 0 })
      + (if seasons.has(:autumn) { 4 } else { 0 })
      + (if seasons.has(:winter) { 8 } else { 0 })
}

pub spec fn says_mods(bytes: [u8], mods: Mods) -> Bool {
  every id: u32 {
    mods.ids.has(id) == any i in 0..field(bytes, 0, 1) { id == field(bytes, 1 + 4 * i, 4) }
  }
}

pub spec fn mods_size(bytes: [u8]) -> Int { 1 + 4 * field(bytes, 0, 1) }

pub spec fn says_text(bytes: [u8], text: Str) -> Bool {
  text.size == field(bytes, 0, 1) and after(bytes, 1).starts_with(text.bytes)
}

pub spec fn text_size(bytes: [u8]) -> Int { 1 + field(bytes, 0, 1) }

spec fn after_text(bytes: [u8]) -> [u8] { after(bytes, text_size(bytes)) }

// ## Replies

pub spec fn reply_bytes(id: Int, reply: Reply) -> List<u8> {
  match reply {
    :accepted(next_reset, is_demoted) =>
      header_bytes(129, id) + reset_bytes(next_reset) + flag_bytes(is_demoted)
    :challenge(cookie) => header_bytes(130, id) + number_bytes(cookie, 8)
    :page(matches, marker) => header_bytes(131, id)
      + marker_bytes(marker)
      + number_bytes(matches.size, 1)
      + matches.flat_map(match_bytes)
    :withdrawn => header_bytes(132, id)
    :refused(refusal) => header_bytes(255, id) + number_bytes(refusal_code(refusal), 1)
  }
}

pub spec fn header_bytes(kind: u8, id: Int) -> List<u8> {
  ['S', 'W', 'B', '1', kind] + number_bytes(id, 4)
}

pub spec fn match_bytes(found: Match) -> List<u8> {
  address_bytes(found.address.address)
    + number_bytes(found.address.port, 2)
    + world_bytes(found.world)
    + reset_bytes(found.next_reset)
    + reset_bytes(found.last_reset)
    + flag_bytes(found.place.is_demoted)
}

pub spec fn world_bytes(world: World) -> List<u8> {
  text_bytes(world.name)
    + text_bytes(world.description)
    + number_bytes(world.population, 2)
    + number_bytes(world.capacity, 2)
    + number_bytes(season_number(world.season), 1)
    + mods_bytes(world.mods)
}

pub spec fn text_bytes(text: Str) -> List<u8> { number_bytes(text.size, 1) + text.bytes }

pub spec fn address_bytes(address: Addr) -> List<u8> {
  match address {
    :v4(bits) => [4] + number_bytes(bits, 4)
    :v6(high, low) => [6] + number_bytes(high, 8) + number_bytes(low, 8)
  }
}

pub spec fn mods_bytes(mods: Mods) -> List<u8> {
  number_bytes(mods.ids.size, 1) + mods.ids.flat_map(id => number_bytes(id, 4))
}

// Clients don't look inside a marker, so PROTOCOL.md leaves its fields out.
pub spec fn marker_bytes(marker: Marker?) -> List<u8> {
  Marker { progress, seal } = marker else return [0]
  [33]
    + number_bytes(u64.wrap(progress.began.micros()), 8)
    + flag_bytes(progress.from.is_demoted)
    + number_bytes(progress.from.rank, 8)
    + number_bytes(progress.from.serial, 8)
    + number_bytes(seal, 8)
}

pub spec fn reset_bytes(reset: Moment?) -> List<u8> { number_bytes(reset?.seconds() else 0, 8) }

pub spec fn flag_bytes(flag: Bool) -> List<u8> {
  if flag { [1] } else { [0] }
}

pub spec fn number_bytes(number: Int, size: Size) -> List<u8> {
  big_endian_bytes(max(number, 0), size)
}

spec fn refusal_code(refusal: Refusal) -> Int {
  match refusal {
    :malformed => 1
    :unpadded => 2
    :bad_marker => 3
    :unknown_zone => 4
    :overtaken => 5
    :list_full => 6
    :site_full => 7
    :too_fast => 8
  }
}
