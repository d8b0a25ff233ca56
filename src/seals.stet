// Numbers that only this run of the server can make. A client hands one back, so that the server
// can trust what it covers without having stored anything.
import addr { Endpoint }
import siphash
import ./paging { Progress }

const cookie_period = 10m

pub type Sealer { key: [u8; 16] }

// The key has to be random and secret.
pub fn Sealer.new(key: [u8; 16]) -> Sealer {
  claim result.key == key

  Sealer { key }
}

fn Sealer.hash(self, text: [u8]) -> u64 {
  // Nothing makes it easier to guess: it's all 64 bits, under the whole key, of the whole text.
  claim result == siphash.siphash(@key, text)

  siphash.siphash(@key, text)
}

// A cookie is sent to an address, so whoever hands it back can receive there and hasn't forged it.
pub fn Sealer.cookie(self, address: Endpoint, uptime: Duration) -> u64 {
  claim before Sealer.hash(_, text) { text.starts_with("cookie {address} ") }
  claim last Sealer.hash(self, _) returned hash and result == hash

  @hash("cookie {address} {uptime.round_down(cookie_period).seconds()}")
}

// A cookie is good until the end of the period after its own.
pub fn Sealer.accepts_cookie(self, cookie: u64, address: Endpoint, uptime: Duration) -> Bool {
  claim result == (cookie == @cookie(address, uptime) or cookie == @cookie(address, uptime - 10m))

  cookie == @cookie(address, uptime) or cookie == @cookie(address, uptime - cookie_period)
}

// All that the server needs in order to continue a search. The player keeps it.
pub data Marker { progress: Progress, seal: u64 }

// The seal covers the query's terms, since another query would silently miss the worlds that it
// has passed. It also shuts out an earlier run's markers, whose places mean nothing now.
pub fn Sealer.marker(self, progress: Progress, terms: [u8]) -> Marker {
  // A player chooses the terms, but can't make a seal that's also someone's cookie.
  claim before Sealer.hash(_, text) { text.starts_with("marker ") and text.ends_with(terms) }
  claim last Sealer.hash(self, _) returned hash and result.seal == hash

  Progress { began, from } = progress
  sealed = concat(["marker {began.micros()} {from.is_demoted} {from.rank} {from.serial} ", terms])
  Marker { progress, seal: @hash(sealed) }
}

pub fn Sealer.accepts_marker(self, marker: Marker, terms: [u8]) -> Bool {
  claim result == (marker.seal == @marker(marker.progress, terms).seal)

  marker == @marker(marker.progress, terms)
}
