// These tests run the real main on a simulated network and clock.
import tasks
import server/scenarios { checkpoint, kill, send_sigterm, start, udp_connect_to, write_bytes }
import ./client { Announcement, Answer, Wish }

with scenarios

fn with_server(scenario: fn()) {
  scenarios.run(main, settings: ["--listen", "127.0.0.1:8090"], scenario)
}

// Each name has a port of its own.
fn send(name: Str, datagram: [u8]) -> Answer {
  udp_connect_to(name, 8090)
  reply = write_bytes(name, datagram, 100ms).bytes()
  expect reply.size <= datagram.size
  client.read_answer(reply)
}

fn cookie_for(host: Str) -> u64 {
  :challenge(cookie) = send(host, Announcement {}.bytes()) else panic("there was no challenge")
  cookie
}

// The world's name is also its host's.
fn announce(announcement: Announcement) -> Answer {
  cookie = cookie_for(announcement.name)
  send(announcement.name, Announcement { ..announcement, cookie }.bytes())
}

fn find(wish: Wish) -> Answer { send("player", wish.bytes()) }

// About fifteen of these fit on a page.
fn long_name(number: Int) -> Text { "world {number.zero_pad(2)}".pad_end(64, '.') }

fn announce_many(count: Int) {
  for number in 0..count {
    expect announce(Announcement { name: long_name(number) }) == :accepted
  }
}

test "an announcement is accepted only with the cookie that was sent to its address" {
  with_server(() => {
    announcement = Announcement { cookie: cookie_for("host"), name: "Älvdalen" }
    expect send("stranger", announcement.bytes()) is :challenge(_)
    expect find(Wish {}).results().rows.is_empty()
    expect send("host", announcement.bytes()) == :accepted
    expect find(Wish {}).results().names() == ["Älvdalen"]
  })
}

test "an announcement that's cut short, or has a bad name, is refused" {
  with_server(() => {
    whole = Announcement {}.bytes()
    for size in 10..whole.size { expect send("host", whole[..size]) == :refused(1) }
    for name in ["", "a".repeat(65), "two\nlines", "\u{202e}txet"] {
      expect send("host", Announcement { name }.bytes()) == :refused(1)
    }
  })
}

test "there's no reply to a stranger's packet, to a reply, or where even a refusal wouldn't fit" {
  with_server(() => {
    expect send("a", "GET / HTTP/1.1\r\n\r\n") == :silence
    expect send("a", concat([client.header(255), [1, 0, 0, 0]])) == :silence
    expect send("a", client.header(9)) == :silence
    expect send("a", concat([client.header(9), [0]])) == :refused(1)
  })
}

test "a party is shown only the worlds with room for all of it" {
  with_server(() => {
    _ = announce(Announcement { name: "tight", population: 7, capacity: 10 })
    _ = announce(Announcement { name: "roomy", population: 6, capacity: 10 })
    [row] = find(Wish { party: 4 }).results().rows else panic("expected one match")
    expect (row.name, row.population, row.capacity) == ("roomy", 6, 10)
    expect find(Wish { party: 0 }) == :refused(1)
  })
}

test "a player chooses by season and mods" {
  with_server(() => {
    _ = announce(Announcement { name: "plain" })
    _ = announce(Announcement { name: "cold", season: 3, mods: [9, 4, 9] })
    [row] = find(Wish { seasons: 8 + 2 }).results().rows else panic("expected one match")
    expect (row.name, row.season) == ("cold", 3) and row.mods == [4, 9]
    expect find(Wish { required: [9] }).results().names() == ["cold"]
    expect find(Wish { others: [4] }).results().names() == ["plain"]
    expect find(Wish { others_rule: 1, others: [4] }).results().names() == ["plain"]

    expect send("host", Announcement { season: 4 }.bytes()) == :refused(1)
    for wish in [Wish { seasons: 0 }, Wish { seasons: 16 }, Wish { others_rule: 2 }] {
      expect find(wish) == :refused(1)
    }
  })
}

test "a player pages through, and more padding buys a longer page" {
  with_server(() => {
    announce_many(20)
    first = find(Wish {}).results()
    second = find(Wish { marker: first.marker }).results()
    expect first.names() + second.names() == List.filled_by(20, long_name)
    expect second.marker.is_empty()
    expect find(Wish { padded_size: 1472 }).results().rows.size > first.rows.size
    expect find(Wish { padded_size: 1199 }) == :refused(2)
  })
}

test "players who page at once, while a host announces, each see every world once" {
  with_server(() => {
    announce_many(20)
    simulate(only: [], () => tasks.map_index(4, i => {
      if i == 0 {
        expect announce(Announcement { name: long_name(3), population: 1 }) == :accepted
      } else {
        first = send("player {i}", Wish {}.bytes()).results()
        second = send("player {i}", Wish { marker: first.marker }.bytes()).results()
        expect first.names() + second.names() == List.filled_by(20, long_name)
      }
    }))
  })
}

test "a marker is refused if it's damaged, for another query, or from before a restart" {
  with_server(() => {
    announce_many(20)
    marker = find(Wish {}).results().marker
    for at in 0..marker.size {
      var damaged = copy marker
      damaged[at] ^= 1
      expect find(Wish { marker: damaged }) == :refused(3)
    }

    expect find(Wish { marker: marker[1..] }) == :refused(3)
    expect find(Wish { party: 2, marker }) == :refused(3)

    kill()
    start([])
    announce_many(20)
    expect find(Wish { marker }) == :refused(3)
  })
}

test "a shutdown is prompt and clean" {
  with_server(() => {
    since = checkpoint()
    send_sigterm()
    expect since.exit_codes() == [0] and checkpoint().at - since.at < 1000
  })
}
