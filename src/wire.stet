// Reads requests and writes replies, as PROTOCOL.md lays them out.
import cursor { Cursor }
import ./paging { Match }
import ./world { Name, World }

pub const max_datagram_size = 1472

const magic: Str = "SWB1"
const first_reply_kind = 128

pub data Header { kind: u8, id: u32 }
pub const header_size = 9

pub type Request = announce(cookie: u64, world: World)

pub table Refusal | code: u8 {
  malformed       | 1
}

pub type Reply = accepted | challenge(cookie: u64) | refused(Refusal)

// ## Requests

// Returns none for anything but a request. Two servers that answered each other's replies would
// never stop.
pub fn read_header(datagram: [u8]) -> Header? {
  claim if result is not none { datagram.size >= header_size }

  if not datagram.starts_with(magic) { return none }
  header = Header { kind: try datagram.get(4), id: try datagram.be32(5) }
  if header.kind < first_reply_kind { header } else { none }
}

pub fn read_request(kind: u8, body: [u8]) -> Request fails Refusal {
  var input = cursor.new(body)
  read_fields(kind, edit input) catch cursor.Error(_) { fail Refusal.malformed }
}

fn read_fields(kind: u8, edit input: Cursor) -> Request {
  match kind {
    1 => :announce(input.be64(), read_world(edit input))
    else => fail Refusal.malformed
  }
}

fn read_world(edit input: Cursor) -> World {
  name = Name.of(read_text(edit input)) else fail Refusal.malformed
  population = input.be16()
  capacity = input.be16()
  World { name, population, capacity }
}

fn read_text(edit input: Cursor) -> Text {
  size = input.u8()
  copy (input.bytes(size).utf8() else fail Refusal.malformed)
}

// ## Replies

// Returns how many bytes of a page a match takes.
pub fn match_size(found: Match) -> Int {
  address_size = if found.address.address is :v4(_) { 4 } else { 16 }
  8 + address_size + found.world.name.size
}

pub fn write_reply(id: u32, reply: Reply) -> List<u8> {
  var out = copy magic.bytes
  out.push(kind_of(reply))
  out.put_be32(id)
  match reply {
    :accepted => {}
    :challenge(cookie) => out.put_be64(cookie)
    :refused(refusal) => out.push(refusal.code)
  }

  out
}

table kind_of(reply: Reply) -> u8 {
  :accepted     => 129
  :challenge(_) => 130
  :refused(_)   => 255
}
