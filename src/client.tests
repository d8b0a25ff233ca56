// The clients' side of PROTOCOL.md, for tests. It shares no code with the server's side.
import cursor

const request_id: u32 = 0x0102_0304

pub fn header(kind: u8) -> List<u8> { concat(["SWB1", [kind], request_id.be_bytes()]) }

fn put_text(edit out: List<u8>, text: Str) {
  out.push(u8(text.size))
  out.extend(text)
}

pub data Announcement {
  cookie: u64 = 0,
  name: Text = "Norrland",
  population: u16 = 0,
  capacity: u16 = 100,
}

pub fn Announcement.bytes(self) -> List<u8> {
  var out = header(1)
  out.put_be64(@cookie)
  put_text(edit out, @name)
  out.put_be16(@population)
  out.put_be16(@capacity)
  out
}

pub type Answer = silence | accepted | challenge(u64) | refused(u8)

pub fn read_answer(datagram: [u8]) -> Answer {
  if datagram.is_empty() { return :silence }
  var input = cursor.new(datagram)
  expect input.bytes(4) == "SWB1"
  kind = input.u8()
  expect input.be32() == request_id
  answer: Answer = match kind {
    129 => :accepted
    130 => :challenge(input.be64())
    255 => :refused(input.u8())
    else => panic("an unknown kind of reply")
  }

  expect input.is_at_end()
  answer
}
