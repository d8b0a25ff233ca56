// Answers one datagram at a time. Nothing here waits, or uses the network or the clock.
import addr { Endpoint }
import ./directory { Directory }
import ./wire { Reply, Request }

pub type Browser { directory: Directory }

pub fn Browser.new() -> Browser { Browser { directory: Directory() } }

// Returns the datagram to send back, if any.
pub fn Browser.answer(edit self, sender: Endpoint, datagram: [u8]) -> List<u8>? {
  // A sender's address can be forged, so a larger reply would help to flood someone else.
  claim if result is some(bytes) { bytes.size <= datagram.size }

  header = try wire.read_header(datagram)
  reply = @handle(sender, wire.read_request(header.kind, datagram[wire.header_size..])) catch e {
    Reply.refused(e)
  }

  bytes = wire.write_reply(header.id, reply)
  if bytes.size <= datagram.size { bytes } else { none }
}

fn Browser.handle(edit self, sender: Endpoint, take request: Request) -> Reply {
  match take request {
    :announce(world) => {
      @directory.announce(sender, world)
      :accepted
    }
  }
}
