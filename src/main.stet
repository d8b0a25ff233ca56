// world-browser --listen HOST:PORT [--max-worlds N] [--max-worlds-per-site N]
//
// A UDP server list for a survival game. One task owns the list and answers each datagram in turn,
// so every reply shows the list as it was at one moment.

// One task holds the whole list, so a panic would end the server.
must only panic explicitly

import cli
import io
import net
import serving
import tasks
import server/rate
import ./browser { Browser }
import ./directory { Directory }
import ./now { Now }
import ./quotas { Quotas }
import ./seals { Sealer }
import ./wire

// Nothing is sent but a reply to the latest datagram, and it's never the larger of the two.
claim before Udp.reply(_, to, bytes) {
  last Udp.receive returned :ok(size, sender) and to == sender and bytes.size <= size
}

// The reply is the browser's answer, and the browser is told who really sent the datagram.
claim before Udp.reply(_, _, bytes) { last Browser.answer returned some(reply) and reply == bytes }

claim before Browser.answer(_, sender, datagram, _) {
  last Udp.receive returned :ok(size, peer) and peer.endpoint() == sender and datagram.size == size
}

// A snapshot is taken before each answer if one is due, and in no other way.
claim before Browser.answer(_, _, _, now) {
  last Browser.keep_time(_, time) returned _ and time == now
}

claim never uses Directory.take_snapshot except [Browser.keep_time]

// The key is random, and the list and the allowances change only by the way that checks cookies.
claim before Sealer.new(key) { last Random.bytes returned bytes and key[..] == bytes }
claim never uses Browser.handle except [Browser.answer]
claim never uses rate.Rates except [Browser.handle]
claim never uses Browser.apply except [Browser.handle]
claim never uses Directory.announce except [Browser.apply]
claim never uses Directory.withdraw except [Browser.apply]
claim never uses Directory.forget_silent except [Browser.apply]

claim never uses network except [net.listen_udp, Udp.receive, Udp.reply]

data Options is cli.Cli {
  listen: net.Address,              // where hosts and players send their packets
  max_worlds: Size = 100_000,       // how many worlds to remember
  max_worlds_per_site: Size = 500,  // how many of them for one IPv4 address or IPv6 /48
}

// Returns true if it was canceled, and false if the socket failed.
fn serve(socket: net.Socket, quotas: Quotas) -> Bool {
  started = Clock.monotonic()
  var key = [u8(0); 16]
  key.copy_from(Random.bytes(16))
  var browser = Browser(Sealer(key), quotas)
  var time_to_snapshot = forever
  loop {
    var buffer = List<u8>()
    received = tasks.limit_waits(
      time_to_snapshot,
      () => Udp.receive(socket, edit buffer, wire.max_datagram_size),
    )
    now = Now { uptime: Clock.monotonic() - started, calendar: Clock.now() }
    time_to_snapshot = browser.keep_time(now)
    match received {
      :ok(size, peer) => {
        datagram = buffer.slice(0, size) else panic("receive appends the bytes that it counts")
        sender = peer.endpoint() else continue  // A Unix socket's sender can't be answered.
        reply = browser.answer(sender, datagram, now) else continue
        _ = Udp.reply(socket, peer, reply)  // If it's lost, the client asks again.
      }
      :refused | :timed_out => {}
      :closed | :canceled | :malformed => return tasks.is_canceled()
    }
  }
}

// The exit code is 2 for a bad option, and 1 for any other failure.
fn main() -> u8 {
  options = cli.read<Options>("world-browser") catch e { return cli.report(e) }
  quotas = Quotas { worlds: options.max_worlds, worlds_per_site: options.max_worlds_per_site }
  _serving = serving.begin()
  socket = net.listen_udp(options.listen.host, options.listen.port)
  Console.line("listening on {options.listen}")
  was_told_to_stop =
    tasks.cancel_when(() => serve(socket, quotas), () => { _ = Signal.wait_for_term() })
  if was_told_to_stop { 0 } else { io.report(1, "world-browser: the socket failed") }
}
