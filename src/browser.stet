// Answers one datagram at a time. Nothing here waits, or uses the network or the clock.
import addr { Endpoint }
import ./directory { Directory }
import ./paging
import ./seals { Sealer }
import ./wire { Refusal, Reply, Search }

pub type Browser { directory: Directory, sealer: Sealer }

pub fn Browser.new(sealer: Sealer) -> Browser { Browser { directory: Directory(), sealer } }

// Returns the datagram to send back, if any.
pub fn Browser.answer(edit self, sender: Endpoint, datagram: [u8], uptime: Duration) -> List<u8>? {
  // A sender's address can be forged, so a larger reply would help to flood someone else.
  claim if result is some(bytes) { bytes.size <= datagram.size }

  header = try wire.read_header(datagram)
  reply = @handle(sender, header.kind, datagram, uptime) catch refusal { Reply.refused(refusal) }

  bytes = wire.write_reply(header.id, reply)
  if bytes.size <= datagram.size { bytes } else { none }
}

fn Browser.handle(edit self, sender: Endpoint, kind: u8, datagram: [u8], uptime: Duration) -> Reply
    fails Refusal {
  require datagram.size >= wire.header_size

  match wire.read_request(kind, datagram[wire.header_size..]) {
    :announce(cookie, world) => {
      if not @sealer.accepts_cookie(cookie, sender, uptime) {
        return :challenge(@sealer.cookie(sender, uptime))
      }

      @directory.announce(sender, world)
      :accepted
    }
    :search(search) => @search(search, datagram.size)
  }
}

// This can't edit the list, so it keeps nothing about the player.
fn Browser.search(self, search: Search, request_size: Size) -> Reply fails Refusal {
  if request_size < wire.min_query_size { fail :unpadded }
  from = match search.marker {
    none => paging.first_place
    some(marker) if @sealer.accepts_marker(marker, search.terms) => marker.from
    some(_) => fail :bad_marker
  }

  page = paging.find_page(@directory, search.query, from, request_size - wire.page_overhead)
  :page(page.matches, page.next.map(next => @sealer.marker(next, search.terms)))
}
