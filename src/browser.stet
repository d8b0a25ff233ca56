// Answers one datagram at a time. Nothing here waits, or uses the network or the clock.
import addr { Endpoint }
import ./directory { Directory }
import ./seals { Sealer }
import ./wire { Reply, Request }

pub type Browser { directory: Directory, sealer: Sealer }

pub fn Browser.new(sealer: Sealer) -> Browser { Browser { directory: Directory(), sealer } }

// Returns the datagram to send back, if any.
pub fn Browser.answer(edit self, sender: Endpoint, datagram: [u8], uptime: Duration) -> List<u8>? {
  // A sender's address can be forged, so a larger reply would help to flood someone else.
  claim if result is some(bytes) { bytes.size <= datagram.size }

  header = try wire.read_header(datagram)
  body = datagram[wire.header_size..]
  reply = @handle(sender, wire.read_request(header.kind, body), uptime) catch e { Reply.refused(e) }

  bytes = wire.write_reply(header.id, reply)
  if bytes.size <= datagram.size { bytes } else { none }
}

fn Browser.handle(edit self, sender: Endpoint, take request: Request, uptime: Duration) -> Reply {
  match take request {
    :announce(cookie, world) => {
      if not @sealer.accepts_cookie(cookie, sender, uptime) {
        return :challenge(@sealer.cookie(sender, uptime))
      }

      @directory.announce(sender, world)
      :accepted
    }
  }
}
