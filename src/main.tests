// These tests run the real main on a simulated network and clock.
import tasks
import time
import server/scenarios {
  checkpoint, kill, move_clock, send_sigterm, start, udp_connect_to, wait, write_bytes,
}
import ./client { Announcement, Answer, Resets, Wish }

with scenarios

fn with_server(scenario: fn()) {
  scenarios.run(main, settings: ["--listen", "127.0.0.1:8090"], scenario)
}

// Each name has a port of its own.
fn send(name: Str, datagram: [u8]) -> Answer {
  udp_connect_to(name, 8090)
  reply = write_bytes(name, datagram, 100ms).bytes()
  expect reply.size <= datagram.size
  client.read_answer(reply)
}

// Hosts and players have the same cookies.
fn cookie_for(name: Str) -> u64 {
  :challenge(cookie) = send(name, Announcement {}.bytes()) else panic("there was no challenge")
  cookie
}

// The world's name is also its host's. Each request takes time, so the time will do as a sequence.
fn announce(announcement: Announcement) -> Answer {
  cookie = cookie_for(announcement.name)
  sequence = announcement.sequence else u64(checkpoint().at)
  send(announcement.name, Announcement { ..announcement, cookie, sequence }.bytes())
}

fn find(wish: Wish, player: Str = "player") -> Answer {
  send(player, Wish { ..wish, cookie: cookie_for(player) }.bytes())
}

// About fifteen of these fit on a page.
fn long_name(number: Int) -> Text { "world {number.zero_pad(2)}".pad_end(64, '.') }

fn announce_many(count: Int) {
  for number in 0..count {
    expect announce(Announcement { name: long_name(number) }) is :accepted(..)
  }
}

test "an announcement is accepted only with the cookie that was sent to its address" {
  with_server(() => {
    announcement = Announcement { cookie: cookie_for("host"), name: "Älvdalen" }
    expect send("stranger", announcement.bytes()) is :challenge(_)
    expect find(Wish {}).results().rows.is_empty()
    expect send("host", announcement.bytes()) is :accepted(..)
    expect find(Wish {}).results().names() == ["Älvdalen"]
  })
}

test "a query is answered only with the cookie that was sent to its address" {
  with_server(() => {
    _ = announce(Announcement {})
    :challenge(cookie) = send("player", Wish {}.bytes()) else panic("there was no challenge")
    expect send("player", Wish { cookie }.bytes()).results().names() == ["Norrland"]
    expect send("stranger", Wish { cookie }.bytes()) is :challenge(_)
    expect send("player", Wish { cookie, padded_size: 0 }.bytes()) == :refused(2)
  })
}

test "without a cookie, a malformed query is refused, and one with a bad marker is challenged" {
  with_server(() => {
    whole = Wish { marker: List.filled(33, u8(0)), padded_size: 0 }.bytes()
    for size in 10..whole.size { expect send("player", whole[..size]) == :refused(1) }
    too_long = Wish { required: List.filled(86, u32(1)), others: List.filled(255, u32(2)) }
    for wish in [Wish { party: 0 }, too_long] { expect send("player", wish.bytes()) == :refused(1) }

    for (size, byte) in [(32, 0), (33, 0), (33, 1), (33, 0x7f), (33, 0xff)] {
      wish = Wish { marker: List.filled(size, u8(byte)) }
      expect send("player", wish.bytes()) is :challenge(_)
      expect find(wish) == :refused(3)
    }
  })
}

test "only its own host can withdraw a world, and a late announcement doesn't bring it back" {
  with_server(() => {
    _ = announce(Announcement { name: "host", sequence: 1 })
    cookie = cookie_for("host")
    expect send("stranger", client.withdrawal(cookie, 3)) is :challenge(_)
    expect send("stranger", client.withdrawal(cookie_for("stranger"), 3)) == :withdrawn
    expect find(Wish {}).results().names() == ["host"]

    expect send("host", client.withdrawal(cookie, 3)) == :withdrawn
    expect announce(Announcement { name: "host", sequence: 2 }) == :refused(5)
    expect find(Wish {}).results().rows.is_empty()
  })
}

test "a new host's withdrawal stops its late announcement, and leaves no mark on its next one" {
  with_server(() => {
    expect send("A", client.withdrawal(cookie_for("A"), 5)) == :withdrawn
    expect announce(Announcement { name: "A", sequence: 4 }) == :refused(5)
    expect find(Wish {}).results().rows.is_empty()

    _ = announce(Announcement { name: "B" })
    expect announce(Announcement { name: "A", sequence: 6, population: 80 }) == :accepted(0, 0)
    expect find(Wish {}).results().names() == ["B", "A"]
  })
}

test "a cookie is no good after a restart, which makes a new key" {
  with_server(() => {
    cookie = cookie_for("host")
    kill()
    start([])
    expect send("host", Announcement { cookie }.bytes()) is :challenge(fresh) and fresh != cookie
  })
}

test "a silent host's world lapses by the time that has passed, whatever the calendar says" {
  with_server(() => {
    _ = announce(Announcement {})
    move_clock(each(-24h, 24h))
    wait(179s)
    expect find(Wish {}).results().rows.size == 1
    wait(1s)
    expect find(Wish {}).results().rows.is_empty()
  })
}

test "an announcement that's cut short, or has a bad name, is refused" {
  with_server(() => {
    whole = Announcement {}.bytes()
    for size in 10..whole.size { expect send("host", whole[..size]) == :refused(1) }
    for name in ["", "a".repeat(65), "two\nlines", "\u{202e}txet"] {
      expect send("host", Announcement { name }.bytes()) == :refused(1)
    }
  })
}

test "there's no reply to a stranger's packet, to a reply, or where even a refusal wouldn't fit" {
  with_server(() => {
    expect send("a", "GET / HTTP/1.1\r\n\r\n") == :silence
    expect send("a", concat([client.header(255), [1, 0, 0, 0]])) == :silence
    expect send("a", client.header(9)) == :silence
    expect send("a", concat([client.header(9), [0]])) == :refused(1)
  })
}

test "a datagram that's empty or too large is dropped, and the server carries on" {
  with_server(() => {
    expect send("a", []) == :silence
    expect find(Wish { padded_size: each(1473, 60_000) }) == :silence
    expect find(Wish { padded_size: 1472 }) is :page(_)
  })
}

test "a party is shown only the worlds with room for all of it" {
  with_server(() => {
    _ = announce(Announcement { name: "tight", population: 7, capacity: 10 })
    _ = announce(Announcement { name: "roomy", population: 6, capacity: 10 })
    [row] = find(Wish { party: 4 }).results().rows else panic("expected one match")
    expect (row.name, row.population, row.capacity) == ("roomy", 6, 10)
    expect find(Wish { party: 0 }) == :refused(1)
  })
}

test "a player chooses by season and mods" {
  with_server(() => {
    _ = announce(Announcement { name: "plain" })
    _ = announce(Announcement { name: "cold", season: 3, mods: [9, 4, 9] })
    [row] = find(Wish { seasons: 8 + 2 }).results().rows else panic("expected one match")
    expect (row.name, row.season) == ("cold", 3) and row.mods == [4, 9]
    expect find(Wish { required: [9] }).results().names() == ["cold"]
    expect find(Wish { others: [4] }).results().names() == ["plain"]
    expect find(Wish { others_rule: 1, others: [4] }).results().names() == ["plain"]

    expect send("host", Announcement { season: 4 }.bytes()) == :refused(1)
    for wish in [Wish { seasons: 0 }, Wish { seasons: 16 }, Wish { others_rule: 2 }] {
      expect find(wish) == :refused(1)
    }
  })
}

fn seconds_at(text: Str) -> u64 {
  u64((time.parse(text) else panic("not a timestamp")).seconds())
}

test "a player isn't shown a world that resets before their date" {
  with_server(() => {
    move_clock(Moment.from_seconds(Int(seconds_at("2027-01-07T17:59:00Z"))) - Clock.now())
    tonight = seconds_at("2027-01-07T18:00:00Z")
    next_week = seconds_at("2027-01-14T18:00:00Z")
    weekly = Announcement { name: "weekly", resets: Resets { repeat: 2, date: (2026, 7, 2) } }
    expect announce(weekly) is :accepted(reset, ..) and reset == tonight
    _ = announce(Announcement { name: "endless" })

    expect find(Wish { until: tonight }).results().rows.map(row => row.next_reset) == [tonight, 0]
    expect find(Wish { until: tonight + 1 }).results().names() == ["endless"]

    wait(61s)  // The host doesn't announce again.
    expect find(Wish { until: next_week }).results().rows.map(row => row.next_reset)
      == [next_week, 0]
    expect find(Wish { until: next_week + 1 }).results().names() == ["endless"]
    expect find(Wish { until: u64.max_value() }) == :refused(1)
  })
}

test "a player chooses by population, and by how lately a world was reset" {
  with_server(() => {
    move_clock(Moment.from_seconds(Int(seconds_at("2027-01-07T12:00:00Z"))) - Clock.now())
    resets = Resets { repeat: 2, days: 14, date: (2026, 12, 3) }
    _ = announce(Announcement { name: "busy", population: 300, capacity: 400 })
    _ = announce(Announcement { name: "fresh", population: 299, capacity: 400, resets })

    since = seconds_at("2026-12-31T18:00:00Z")
    expect find(Wish { least: 299 }).results().rows.map(row => row.last_reset) == [0, since]
    expect find(Wish { least: 300 }).results().names() == ["busy"]
    for date in [1, since] {
      expect find(Wish { since: date }).results().names() == ["fresh"]
    }

    for wish in [Wish { since: since + 1 }, Wish { least: 300, since }] {
      expect find(wish).results().rows.is_empty()
    }

    expect find(Wish { since: seconds_at("9999-12-31T23:59:59Z") }).results().rows.is_empty()
    expect find(Wish { since: u64.max_value() }) == :refused(1)
  })
}

test "a reset counts again once the server's calendar is set back past it" {
  repeat: u8 = each(1, 2)
  with_server(() => {
    move_clock(Moment.from_seconds(Int(seconds_at("2027-01-07T18:30:00Z"))) - Clock.now())
    _ = announce(Announcement { resets: Resets { repeat, date: (2027, 1, 7) } })

    move_clock(-1h)
    tonight = seconds_at("2027-01-07T18:00:00Z")
    expect find(Wish { until: tonight + 1 }).results().rows.is_empty()
    expect find(Wish { until: tonight }).results().rows.map(row => row.next_reset) == [tonight]
  })
}

test "a world is still shown once the server's calendar has leapt past several resets" {
  with_server(() => {
    move_clock(Moment.from_seconds(Int(seconds_at("2027-01-07T12:00:00Z"))) - Clock.now())
    _ = announce(Announcement { resets: Resets { repeat: 2, days: 1, date: (2027, 1, 7) } })

    move_clock(48h)
    expect find(Wish {}).results().rows.map(row => row.next_reset)
      == [seconds_at("2027-01-09T18:00:00Z")]
  })
}

test "each kind of schedule gives its own next reset" {
  with_server(() => {
    move_clock(Moment.from_seconds(Int(seconds_at("2027-04-01T00:00:00Z"))) - Clock.now())
    for (repeat, day) in [(1, 0), (2, 1), (3, 28), (4, 22), (5, 29)] {
      resets = Resets { repeat: u8(repeat), date: (2027, 1, 28), time: (6, 30), zone: "UTC" }
      expected = if day == 0 { 0 } else { seconds_at("2027-04-{day.zero_pad(2)}T06:30:00Z") }
      expect announce(Announcement { resets }) is :accepted(reset, ..) and reset == expected
    }
  })
}

test "a schedule that makes no sense is refused" {
  with_server(() => {
    weekly = Resets { repeat: 2, date: (2027, 1, 7) }
    expect announce(Announcement { resets: Resets { ..weekly, zone: "Asgard" } }) == :refused(4)
    wrong = [
      Resets { ..weekly, days: 0 },
      Resets { ..weekly, repeat: 5 },
      Resets { ..weekly, repeat: 6 },
      Resets { ..weekly, date: (2027, 2, 29) },
      Resets { ..weekly, date: (1970, 1, 1) },
      Resets { ..weekly, time: (24, 0) },
    ]
    for resets in wrong { expect announce(Announcement { resets }) == :refused(1) }
    expect find(Wish {}).results().rows.is_empty()
  })
}

test "the order follows a change within a minute, and a quiet server keeps answering" {
  with_server(() => {
    _ = announce(Announcement { name: "A", population: 9 })
    _ = announce(Announcement { name: "B", population: 5 })
    expect find(Wish { order: 1 }).results().names() == ["A", "B"]
    _ = announce(Announcement { name: "B", population: 15 })
    wait(each(1m, 170s))
    expect find(Wish { order: 1 }).results().names() == ["B", "A"]
  })
}

test "a player pages through, and more padding buys a longer page" {
  with_server(() => {
    announce_many(20)
    first = find(Wish {}).results()
    second = find(Wish { marker: first.marker }).results()
    expect first.names() + second.names() == List.filled_by(20, long_name)
    expect second.marker.is_empty()
    expect find(Wish { padded_size: 1472 }).results().rows.size > first.rows.size
    expect find(Wish { padded_size: 1199 }) == :refused(2)
  })
}

test "the longest query can be paged through, and one that leaves no room for a marker is refused" {
  with_server(() => {
    required = List.filled_by(110, id => u32(id))
    for name in ["a", "b", "c", "d"] { _ = announce(Announcement { name, mods: required }) }

    longest = Wish { required, others: List.filled_by(230, id => u32(1000 + id)) }
    first = find(longest).results()
    second = find(Wish { ..longest, marker: first.marker }).results()
    expect first.names() + second.names() == ["a", "b", "c", "d"] and second.marker.is_empty()

    others = List.filled_by(each(231, 247), id => u32(1000 + id))
    expect find(Wish { required, others }) == :refused(1)
  })
}

test "players who page at once, while a host announces, each see every world once" {
  with_server(() => {
    announce_many(20)
    simulate(only: [], () => tasks.map_index(4, i => {
      if i == 0 {
        expect announce(Announcement { name: long_name(3), population: 1 }) is :accepted(..)
      } else {
        wish = Wish { order: u8(i - 1) }
        first = find(wish, "player {i}").results()
        second = find(Wish { ..wish, marker: first.marker }, "player {i}").results()
        expect first.names() + second.names() == List.filled_by(20, long_name)
      }
    }))
  })
}

test "a marker is refused if it's damaged, for another query, or from before a restart" {
  with_server(() => {
    announce_many(20)
    marker = find(Wish {}).results().marker
    for at in 0..marker.size {
      var damaged = copy marker
      damaged[at] ^= 1
      expect find(Wish { marker: damaged }) == :refused(3)
    }

    expect find(Wish { marker: marker[1..] }) == :refused(3)
    expect find(Wish { party: 2, marker }) == :refused(3)
    others = [Wish { until: 1 }, Wish { seasons: 1 }, Wish { required: [1] }, Wish { others: [1] }]
    for wish in others[..] + [Wish { least: 1 }, Wish { since: 1 }] {
      expect find(Wish { ..wish, marker }) == :refused(3)
    }

    kill()
    start([])
    announce_many(20)
    expect find(Wish { marker }) == :refused(3)
  })
}

test "a host whose population jumps is told so, and comes last for half an hour" {
  with_server(() => {
    liar = Announcement { name: "liar", population: 90 }
    expect announce(Announcement { ..liar, population: 2 }) == :accepted(0, 0)
    _ = announce(Announcement { name: "honest" })
    expect announce(liar) == :accepted(0, 1)

    wait(29m)
    expect announce(liar) == :accepted(0, 1)
    _ = announce(Announcement { name: "honest", population: 90 })
    expect find(Wish {}).results().rows.map(row => (row.name, row.demoted))
      == [("honest", 0), ("liar", 1)]

    wait(61s)
    expect find(Wish {}).results().names() == ["liar", "honest"]
  })
}

test "a search can be continued for an hour after its first page" {
  with_server(() => {
    announce_many(20)
    marker = find(Wish {}).results().marker
    wait(59m)
    expect find(Wish { marker }) is :page(_)
    wait(61s)
    expect find(Wish { marker }) == :refused(3)
  })
}

test "a site that floods the server with queries has to wait, but can still announce" {
  with_server(() => {
    query = Wish { cookie: cookie_for("flood") }.bytes()
    answers = List.filled_by(300, _ => client.read_answer(write_bytes("flood", query, 1ms).bytes()))
    expect answers[..200].all(answer => answer is :page(_)) and answers.has(:refused(8))
    expect announce(Announcement {}) is :accepted(..)
    wait(1s)
    expect find(Wish {}) is :page(_)
  })
}

test "a host that floods the server has to wait, while another announces and a player searches" {
  with_server(() => {
    cookie = cookie_for("flood")
    simulate(only: [], () => tasks.map_index(3, i => {
      if i == 0 {
        answers = List.filled_by(100, number => {
          request = Announcement { cookie, sequence: u64(number) }.bytes()
          client.read_answer(write_bytes("flood", request, 1ms).bytes())
        })

        expect answers[..50].all(answer => answer is :accepted(..)) and answers.has(:refused(8))
      } else if i == 1 {
        expect announce(Announcement { name: "other" }) is :accepted(..)
      } else {
        expect find(Wish {}) is :page(_)
      }
    }))
  })
}

test "the quotas refuse a new world until a silent one has been forgotten" {
  (flag, code) = each(("--max-worlds", 6), ("--max-worlds-per-site", 7))
  scenarios.run(main, settings: ["--listen", "127.0.0.1:8090", flag, "1"], () => {
    _ = announce(Announcement { name: "old" })
    expect announce(Announcement { name: "new" }) == :refused(u8(code))
    wait(64m)
    expect announce(Announcement { name: "new" }) is :accepted(..)
  })
}

test "a withdrawal that there's no room to remember is still answered, and displaces nothing" {
  (flag, code) = each(("--max-worlds", 6), ("--max-worlds-per-site", 7))
  scenarios.run(main, settings: ["--listen", "127.0.0.1:8090", flag, "1"], () => {
    _ = announce(Announcement { name: "old" })
    expect send("new", client.withdrawal(cookie_for("new"), 5)) == :withdrawn
    expect announce(Announcement { name: "new", sequence: 4 }) == :refused(u8(code))
    expect find(Wish {}).results().names() == ["old"]
  })
}

test "a remembered withdrawal holds a share of the quotas for three minutes, and not for four" {
  (flag, code) = each(("--max-worlds", 6), ("--max-worlds-per-site", 7))
  scenarios.run(main, settings: ["--listen", "127.0.0.1:8090", flag, "1"], () => {
    expect send("old", client.withdrawal(cookie_for("old"), 5)) == :withdrawn
    wait(179s)
    expect announce(Announcement { name: "new" }) == :refused(u8(code))
    wait(60s)
    expect announce(Announcement { name: "new" }) is :accepted(..)
  })
}

test "a shutdown is prompt and clean" {
  with_server(() => {
    since = checkpoint()
    send_sigterm()
    expect since.exit_codes() == [0] and checkpoint().at - since.at < 1000
  })
}
