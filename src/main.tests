// These tests run the real main on a simulated network and clock.
import server/scenarios { checkpoint, send_sigterm, udp_connect_to, write_bytes }
import ./client { Announcement, Answer }

with scenarios

fn with_server(scenario: fn()) {
  scenarios.run(main, settings: ["--listen", "127.0.0.1:8090"], scenario)
}

// Each name has a port of its own.
fn send(name: Str, datagram: [u8]) -> Answer {
  udp_connect_to(name, 8090)
  reply = write_bytes(name, datagram, 100ms).bytes()
  expect reply.size <= datagram.size
  client.read_answer(reply)
}

fn cookie_for(host: Str) -> u64 {
  :challenge(cookie) = send(host, Announcement {}.bytes()) else panic("there was no challenge")
  cookie
}

test "an announcement is accepted only with the cookie that was sent to its address" {
  with_server(() => {
    announcement = Announcement { cookie: cookie_for("host"), name: "Älvdalen" }
    expect send("stranger", announcement.bytes()) is :challenge(_)
    expect send("host", announcement.bytes()) == :accepted
  })
}

test "an announcement that's cut short, or has a bad name, is refused" {
  with_server(() => {
    whole = Announcement {}.bytes()
    for size in 10..whole.size { expect send("host", whole[..size]) == :refused(1) }
    for name in ["", "a".repeat(65), "two\nlines", "\u{202e}txet"] {
      expect send("host", Announcement { name }.bytes()) == :refused(1)
    }
  })
}

test "there's no reply to a stranger's packet, to a reply, or where even a refusal wouldn't fit" {
  with_server(() => {
    expect send("a", "GET / HTTP/1.1\r\n\r\n") == :silence
    expect send("a", concat([client.header(255), [1, 0, 0, 0]])) == :silence
    expect send("a", client.header(9)) == :silence
    expect send("a", concat([client.header(9), [0]])) == :refused(1)
  })
}

test "a shutdown is prompt and clean" {
  with_server(() => {
    since = checkpoint()
    send_sigterm()
    expect since.exit_codes() == [0] and checkpoint().at - since.at < 1000
  })
}
