// Reads requests and writes replies, as PROTOCOL.md lays them out.
import addr { Addr }
import cursor { Cursor }
import time { Date, TimeOfDay }
import ./layout
import ./paging { Match, Place, Progress }
import ./query { Order, OtherMods, Party, Query }
import ./resets { Days, Repeat, Schedule, ZonedSchedule }
import ./seals { Marker }
import ./world { Description, Mods, Name, Season, World }

pub const max_datagram_size = 1472

// Any one match can be cut to fit in a reply of this size, so no world can hold up a search.
pub const min_query_size = 1200

const magic: Str = "SWB1"
const first_reply_kind = 128

pub data Header { kind: u8, id: u32 }
pub const header_size = 9

const marker_size = 33

// A query has to leave room for a marker, or its second page could never be asked for.
const max_query_ids = 340
const max_terms_size = 25 + 4 * max_query_ids

// The most that a page takes, apart from its matches.
pub const page_overhead = header_size + 1 + marker_size + 1

// `terms` is the query as it was sent, for a marker's seal to cover. It leaves out the cookie, so
// that a search can go on with a new one.
pub data Search { query: Query, terms: List<u8>, marker: Marker? }

pub data Announcement { world: World, resets: ZonedSchedule? }

pub type Change = announce(Announcement) | withdraw

// `search` is none if the marker can't be read, which is only refused once the cookie is good.
pub type Request =
  | from_host(cookie: u64, sequence: u64, change: Change)
  | from_player(cookie: u64, search: Search?)

pub fn Request.cookie(self) -> u64 {
  match self {
    :from_host(cookie, _, _) | :from_player(cookie, _) => cookie
  }
}

pub table Refusal | code: u8 {
  malformed       | 1
  unpadded        | 2
  bad_marker      | 3
  unknown_zone    | 4
  overtaken       | 5
  list_full       | 6
  site_full       | 7
  too_fast        | 8
}

pub type Reply =
  | accepted(next_reset: Moment?, is_demoted: Bool)
  | withdrawn
  | challenge(cookie: u64)
  | page(matches: List<Match>, marker: Marker?)
  | refused(Refusal)

// ## Requests

// Returns none for anything but a request. Two servers that answered each other's replies would
// never stop.
pub fn read_header(datagram: [u8]) -> Header? {
  claim if result is not none { datagram.size >= header_size }
  claim (result is not none) == layout.has_request_header(datagram)
  claim if result is some(header) {
    header.kind == datagram[4] and header.id == layout.field(datagram, 5, 4)
  }

  if not datagram.starts_with(magic) { return none }
  header = Header { kind: try datagram.get(4), id: try datagram.be32(5) }
  if header.kind < first_reply_kind { header } else { none }
}

pub fn read_request(kind: u8, body: [u8]) -> Request fails Refusal {
  claim if succeeds { layout.says_request(kind, body, result) }
  claim if succeeds { body.size >= 16 }

  // A valid query is always read, and its marker comes back just as it was written.
  claim every marker: Marker? {
    if kind == 3 and layout.has_search(layout.after(body, 8), marker) {
      succeeds and result is :from_player(_, some(search)) and search.marker == marker
    }
  }

  var input = cursor.new(body)
  read_fields(kind, edit input) catch cursor.Error(_) { fail Refusal.malformed }
}

spec fn has_read(before: [u8], rest: [u8], size: Int) -> Bool {
  0 <= size <= before.size and rest == before[size..]
}

fn read_fields(kind: u8, edit input: Cursor) -> Request {
  claim if succeeds { layout.says_request(kind, old input.rest, result) }
  claim if succeeds { old input.rest.size >= 16 }
  claim every marker: Marker? {
    if kind == 3 and layout.has_search(layout.after(old input.rest, 8), marker) {
      succeeds and result is :from_player(_, some(search)) and search.marker == marker
    }
  }

  match kind {
    1 => :from_host(input.be64(), input.be64(), :announce(read_announcement(edit input)))
    2 => :from_host(input.be64(), input.be64(), :withdraw)
    3 => :from_player(input.be64(), read_search(edit input))
    else => fail Refusal.malformed
  }
}

fn read_announcement(edit input: Cursor) -> Announcement {
  claim if succeeds { layout.says_announcement(old input.rest, result) }

  world = read_world(edit input)
  Announcement { world, resets: read_schedule(edit input) }
}

fn read_world(edit input: Cursor) -> World {
  claim if succeeds { layout.says_world(old input.rest, result) }
  claim if succeeds {
    has_read(old input.rest, input.rest, layout.world_size(old input.rest))
  }

  name = Name.of(read_text(edit input)) else fail Refusal.malformed
  description = Description.of(read_text(edit input)) else fail Refusal.malformed
  population = input.be16()
  capacity = input.be16()
  season = Season.all.get(input.u8()) else fail Refusal.malformed
  World { name, description, population, capacity, season, mods: read_mods(edit input) }
}

fn read_schedule(edit input: Cursor) -> ZonedSchedule? {
  claim if succeeds { layout.says_resets(old input.rest, result) }

  repeat: Repeat = match input.u8() {
    0 => return none
    1 => :once
    2 => :every_days(Days.of(input.be16()) else fail Refusal.malformed)
    3 => :monthly_on_date
    4 => :monthly_on_weekday
    5 => :monthly_on_last_weekday
    else => fail Refusal.malformed
  }

  first = Date.of(input.be16(), input.u8(), input.u8()) else fail Refusal.malformed
  time_of_day = TimeOfDay.of(input.u8(), input.u8(), 0) else fail Refusal.malformed
  schedule = Schedule { first, time: time_of_day, repeat }
  if not 1971 <= first.year <= 9998 or not schedule.is_consistent() { fail Refusal.malformed }
  ZonedSchedule { schedule, zone_name: read_text(edit input) }
}

fn read_search(edit input: Cursor) -> Search? {
  claim if succeeds and result is some(search) { layout.says_search(old input.rest, search) }
  claim every marker: Marker? {
    if layout.has_search(old input.rest, marker) {
      succeeds and result is some(search) and search.marker == marker
    }
  }

  body = input.rest
  query = read_query(edit input)
  terms = copy body[..body.size - input.remaining()]
  if terms.size > max_terms_size { fail Refusal.malformed }
  marker = read_marker(edit input) catch Refusal.bad_marker { return none }
  Search { query, terms, marker }
}

fn read_query(edit input: Cursor) -> Query {
  claim if layout.has_query(old input.rest) { succeeds }
  claim if succeeds { layout.says_query(old input.rest, result) }
  claim if succeeds {
    has_read(old input.rest, input.rest, layout.query_size(old input.rest))
  }

  party = Party.of(input.be16()) else fail Refusal.malformed
  until = read_time(edit input)
  season_bits = input.u8()
  if not 1 <= season_bits <= 15 { fail Refusal.malformed }
  seasons = Season.all.filter(season => ((season_bits >> Int(season)) & 1) == 1)
  required_mods = read_mods(edit input)
  other_mods: OtherMods = match input.u8() {
    0 => :anything_but(read_mods(edit input))
    1 => :nothing_but(read_mods(edit input))
    else => fail Refusal.malformed
  }

  order = Order.all.get(input.u8()) else fail Refusal.malformed
  least = input.be16()
  date = read_time(edit input)
  since = if date == Moment.epoch() { none } else { date }
  Query { party, until, seasons, required_mods, other_mods, order, least, since }
}

fn read_mods(edit input: Cursor) -> Mods {
  claim succeeds == (layout.mods_size(old input.rest) <= old input.rest.size)
  claim if succeeds { layout.says_mods(old input.rest, result) }
  claim if succeeds {
    has_read(old input.rest, input.rest, layout.mods_size(old input.rest))
  }

  var ids = List<u32>()
  count = input.u8()
  for done in 0..count {
    invariant ids.size == done and has_read(old input.rest, input.rest, 1 + 4 * done)
    invariant every i in 0..ids.size { ids[i] == layout.field(old input.rest, 1 + 4 * i, 4) }

    ids.push(input.be32())
  }

  Mods.of(ids)
}

fn read_marker(edit input: Cursor) -> Marker? {
  claim if succeeds { (old input.rest).starts_with(layout.marker_bytes(result)) }
  claim every marker: Marker? {
    if (old input.rest).starts_with(layout.marker_bytes(marker)) { succeeds and result == marker }
  }

  size = input.u8()
  if size == 0 { return none }
  if size != marker_size { fail Refusal.bad_marker }
  began = Duration.checked_from_micros(Int.wrap(input.be64())) else fail Refusal.bad_marker
  group = input.u8()
  if group > 1 { fail Refusal.bad_marker }
  from = Place { is_demoted: group == 1, rank: input.be64(), serial: input.be64() }
  Marker { progress: Progress { began, from }, seal: input.be64() }
}

fn read_time(edit input: Cursor) -> Moment {
  seconds = Int.of(input.be64()) else fail Refusal.malformed
  Moment.checked_from_seconds(seconds) else fail Refusal.malformed
}

fn read_text(edit input: Cursor) -> Text {
  claim if succeeds { layout.says_text(old input.rest, result) }
  claim if succeeds {
    has_read(old input.rest, input.rest, layout.text_size(old input.rest))
  }

  size = input.u8()
  copy (input.bytes(size).utf8() else fail Refusal.malformed)
}

// ## Replies

pub const min_match_size = 33
const max_match_size = 1328

// Returns how many bytes of a page a match takes.
pub fn match_size(found: Match) -> Int {
  claim min_match_size <= result <= max_match_size

  address_size = if found.address.address is :v4(_) { 4 } else { 16 }
  World { name, description, mods, .. } = found.world
  28 + address_size + name.size + description.size + 4 * mods.ids.size
}

pub fn empty_page_size(marker: Marker?) -> Int {
  if marker is none { page_overhead - marker_size } else { page_overhead }
}

pub spec fn page_size(matches: [Match], marker: Marker?) -> Int {
  empty_page_size(marker) + matches.sum(found => match_size(found))
}

// The most that a reply takes.
pub spec fn reply_size(reply: Reply) -> Int {
  :page(matches, marker) = reply else return header_size + 9
  page_size(matches, marker)
}

pub fn write_reply(id: u32, reply: Reply) -> List<u8> {
  claim result == layout.reply_bytes(id, reply)
  claim result.size <= reply_size(reply)
  claim if reply is :page(..) { result.size == reply_size(reply) }

  var out = copy magic.bytes
  out.push(kind_of(reply))
  out.put_be32(id)
  match reply {
    :accepted(next_reset, is_demoted) => {
      put_reset(edit out, next_reset)
      put_flag(edit out, is_demoted)
    }
    :withdrawn => {}
    :challenge(cookie) => out.put_be64(cookie)
    :page(matches, marker) => {
      put_marker(edit out, marker)
      out.push(u8.of(matches.size) else panic("a datagram can't hold that many matches"))
      spec start = out
      for at, found in matches {
        invariant out == start + matches[..at].flat_map(layout.match_bytes)
        invariant out.size == empty_page_size(marker) + matches[..at].sum(each => match_size(each))

        put_match(edit out, found)
      }
    }
    :refused(refusal) => out.push(refusal.code)
  }

  out
}

fn put_marker(edit out: List<u8>, marker: Marker?) {
  claim out == old out + layout.marker_bytes(marker)

  Marker { progress, seal } = marker else return out.push(0)
  out.push(marker_size)
  out.put_be64(u64.wrap(progress.began.micros()))
  put_flag(edit out, progress.from.is_demoted)
  out.put_be64(progress.from.rank)
  out.put_be64(progress.from.serial)
  out.put_be64(seal)
}

fn put_match(edit out: List<u8>, found: Match) {
  claim out == old out + layout.match_bytes(found)
  claim out.size == old out.size + match_size(found)

  Match { address, world, next_reset, last_reset, place } = found
  put_address(edit out, address.address)
  out.put_be16(address.port)
  put_world(edit out, world)
  put_reset(edit out, next_reset)
  put_reset(edit out, last_reset)
  put_flag(edit out, place.is_demoted)
}

fn put_address(edit out: List<u8>, address: Addr) {
  claim out == old out + layout.address_bytes(address)

  match address {
    :v4(bits) => {
      out.push(4)
      out.put_be32(bits)
    }
    :v6(high, low) => {
      out.push(6)
      out.put_be64(high)
      out.put_be64(low)
    }
  }
}

fn put_world(edit out: List<u8>, world: World) {
  claim out == old out + layout.world_bytes(world)
  claim out.size
    == old out.size + 8 + world.name.size + world.description.size + 4 * world.mods.ids.size

  put_text(edit out, world.name)
  put_text(edit out, world.description)
  out.put_be16(world.population)
  out.put_be16(world.capacity)
  out.push(u8(Int(world.season)))
  put_mods(edit out, world.mods)
}

fn put_text(edit out: List<u8>, text: Str) {
  require text.size <= 255

  claim out == old out + layout.text_bytes(text)
  claim out.size == old out.size + 1 + text.size

  out.push(u8(text.size))
  out.extend(text)
}

fn put_mods(edit out: List<u8>, mods: Mods) {
  claim out == old out + layout.mods_bytes(mods)
  claim out.size == old out.size + 1 + 4 * mods.ids.size

  out.push(u8(mods.ids.size))
  for id in mods.ids { out.put_be32(id) }
}

fn put_flag(edit out: List<u8>, flag: Bool) {
  claim out == old out + layout.flag_bytes(flag)

  out.push(if flag { 1 } else { 0 })
}

fn put_reset(edit out: List<u8>, reset: Moment?) {
  claim out == old out + layout.reset_bytes(reset)

  seconds = reset?.seconds() else 0
  out.put_be64(u64.of(seconds) else panic("no schedule begins before 1971"))
}

table kind_of(reply: Reply) -> u8 {
  :accepted(..) => 129
  :challenge(_) => 130
  :page(..)     => 131
  :withdrawn    => 132
  :refused(_)   => 255
}
