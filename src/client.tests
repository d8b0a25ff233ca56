// The clients' side of PROTOCOL.md, for tests. It shares no code with the server's side.
import addr
import cursor { Cursor }

const request_id: u32 = 0x0102_0304

pub fn header(kind: u8) -> List<u8> { concat(["SWB1", [kind], request_id.be_bytes()]) }

fn put_text(edit out: List<u8>, text: Str) {
  out.push(u8(text.size))
  out.extend(text)
}

fn put_mods(edit out: List<u8>, ids: [u32]) {
  out.push(u8(ids.size))
  for id in ids { out.put_be32(id) }
}

pub data Resets {
  repeat: u8,
  days: u16 = 7,
  date: (u16, u8, u8),
  time: (u8, u8) = (19, 0),
  zone: Text = "Europe/Stockholm",
}

fn put_resets(edit out: List<u8>, resets: Resets?) {
  Resets { repeat, days, date, time, zone } = resets else return out.push(0)
  out.push(repeat)
  if repeat == 2 { out.put_be16(days) }
  out.put_be16(date.0)
  out.extend([date.1, date.2, time.0, time.1])
  put_text(edit out, zone)
}

pub data Announcement {
  cookie: u64 = 0,
  sequence: u64? = none,  // If there's none, a test's helper gives it a higher one than the last.
  name: Text = "Norrland",
  description: Text = "",
  population: u16 = 0,
  capacity: u16 = 100,
  season: u8 = 0,
  mods: List<u32> = [],
  resets: Resets? = none,
}

pub fn Announcement.bytes(self) -> List<u8> {
  var out = header(1)
  out.put_be64(@cookie)
  out.put_be64(@sequence else 0)
  put_text(edit out, @name)
  put_text(edit out, @description)
  out.put_be16(@population)
  out.put_be16(@capacity)
  out.push(@season)
  put_mods(edit out, @mods)
  put_resets(edit out, @resets)
  out
}

pub fn withdrawal(cookie: u64, sequence: u64) -> List<u8> {
  concat([header(2), cookie.be_bytes(), sequence.be_bytes()])
}

pub data Wish {
  cookie: u64 = 0,
  party: u16 = 1,
  until: u64 = 0,
  seasons: u8 = 15,
  required: List<u32> = [],
  others_rule: u8 = 0,
  others: List<u32> = [],
  order: u8 = 0,
  least: u16 = 0,
  since: u64 = 0,
  marker: List<u8> = [],
  padded_size: Size = 1200,
}

pub fn Wish.bytes(self) -> List<u8> {
  var out = header(3)
  out.put_be64(@cookie)
  out.put_be16(@party)
  out.put_be64(@until)
  out.push(@seasons)
  put_mods(edit out, @required)
  out.push(@others_rule)
  put_mods(edit out, @others)
  out.push(@order)
  out.put_be16(@least)
  out.put_be64(@since)
  out.push(u8(@marker.size))
  out.extend(@marker)
  out.grow_to(@padded_size, 0)
  out
}

pub data Row {
  address: addr.Endpoint,
  name: Text,
  description: Text,
  population: u16,
  capacity: u16,
  season: u8,
  mods: List<u32>,
  next_reset: u64,
  last_reset: u64,
  demoted: u8,
}

pub data Results { marker: List<u8>, rows: List<Row> }

pub fn Results.names(self) -> List<Text> { @rows.map(row => row.name) }

fn read_sized(edit input: Cursor) -> List<u8> {
  size = input.u8()
  copy input.bytes(size)
}

fn read_text(edit input: Cursor) -> Text {
  read_sized(edit input).into_text() else panic("a text isn't UTF-8")
}

fn read_mods(edit input: Cursor) -> List<u32> {
  var ids = List<u32>()
  for _ in 0..input.u8() { ids.push(input.be32()) }
  ids
}

fn read_row(edit input: Cursor) -> Row {
  family = input.u8()
  expect family is 4 | 6
  address = addr.from_bytes(input.bytes(if family == 4 { 4 } else { 16 })) else panic("no address")
  Row {
    address: addr.Endpoint { address, port: input.be16() },
    name: read_text(edit input),
    description: read_text(edit input),
    population: input.be16(),
    capacity: input.be16(),
    season: input.u8(),
    mods: read_mods(edit input),
    next_reset: input.be64(),
    last_reset: input.be64(),
    demoted: input.u8(),
  }
}

fn read_results(edit input: Cursor) -> Results {
  var results = Results { marker: read_sized(edit input), rows: [] }
  for _ in 0..input.u8() { results.rows.push(read_row(edit input)) }
  results
}

pub type Answer =
  | silence
  | accepted(next_reset: u64, demoted: u8)
  | withdrawn
  | challenge(u64)
  | page(Results)
  | refused(u8)

pub fn Answer.results(self) -> Results {
  :page(results) = self else panic("expected a page, but got {self}")
  results
}

pub fn read_answer(datagram: [u8]) -> Answer {
  if datagram.is_empty() { return :silence }
  var input = cursor.new(datagram)
  expect input.bytes(4) == "SWB1"
  kind = input.u8()
  expect input.be32() == request_id
  answer: Answer = match kind {
    129 => :accepted(input.be64(), input.u8())
    130 => :challenge(input.be64())
    131 => :page(read_results(edit input))
    132 => :withdrawn
    255 => :refused(input.u8())
    else => panic("an unknown kind of reply")
  }

  expect input.is_at_end()
  answer
}
