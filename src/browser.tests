import random
import tasks
import ./client { Announcement, Answer, Resets, Wish }
import ./rig {
  Rig, described, first_mods, host, lettered, new_year, next_week, on_wire, once, tonight,
}

test "the largest world fits in the reply to the smallest query" {
  var rig = Rig()
  largest = Announcement { name: "å".repeat(32), mods: first_mods(255) }
  for number in [0, 2] { rig.announce(host(number), largest) }
  first = rig.find(Wish {})
  second = rig.find(Wish { marker: first.marker })
  expect (first.rows + second.rows).map(row => row.address) == [host(0), host(2)]
  expect first.rows[0].mods == largest.mods
}

test "every size of padding gets a page that fits, and is nearly full" {
  var rig = Rig()
  for number in 0..70 {
    rig.announce(host(2 * number + 1), Announcement { name: "w" })
  }

  for padded_size in 1200..=1472 {
    expect rig.find(Wish { padded_size }).rows.size == (padded_size - 44) / 33
  }
}

test "the work for a page counts each world's mods, even if none of the worlds matches" {
  (worlds, banned) = each((299, 1), (99, 255))  // A longer list takes longer to look a mod up in.
  var rig = Rig(Quotas { worlds: 300, worlds_per_site: 300 })
  for number in 0..worlds {
    rig.announce(host(number), Announcement { mods: first_mods(255) })
  }

  rig.announce(host(worlds), Announcement { name: "plain" })

  wish = Wish { others: List.filled_by(banned, id => u32(254 + id)) }
  first = rig.find(wish)
  expect first.rows.is_empty()
  expect rig.find(Wish { ..wish, marker: first.marker }).names() == ["plain"]
}

test "a damaged request gets a well-formed reply or none" (edits: List<(u8, u8)>, cut: u8?) {
  var rig = Rig()
  resets = Resets { repeat: 2, date: (2027, 1, 7) }
  cookie = rig.cookie(host(1))
  announcement = Announcement { cookie, description: "på", mods: [1, 2], resets }
  for request in [announcement.bytes(), Wish { cookie, required: [1], others: [3] }.bytes()] {
    var damaged = copy request
    for (at, byte) in edits { damaged[9 + at % 69] = byte }
    if cut is some(size) { damaged.truncate(size) }
    _ = rig.send(host(1), damaged)
  }

  _ = rig.find(Wish {})
}

test "a search goes on after a challenge, at another address or once its cookie has expired" {
  (player, pause) = each((host(201), 0s), (host(200), 20m))
  var rig = Rig()
  for number in 0..100 { rig.announce(host(number), Announcement {}) }
  var page = rig.ask_from(host(200), Wish {}).results()
  var rows = copy page.rows
  outdated = Wish { cookie: each(0, rig.cookie(host(200))), marker: page.marker }

  rig.uptime += pause
  for number in 0..100 { rig.announce(host(number), Announcement {}) }
  :challenge(cookie) = rig.send(player, outdated.bytes()) else panic("there was no challenge")
  while not page.marker.is_empty() {
    page = rig.send(player, Wish { cookie, marker: page.marker }.bytes()).results()
    rows.extend(page.rows)
  }

  expect rows.map(row => row.address) == List.filled_by(100, host)
}

// ## Large values
// Each of these numbers would be taken for another if it lost its high bytes.

test "a large party needs room for all of it" {
  party: u16 = each(255, 256, 257, 0x8000, 65_000)
  var rig = Rig()
  rig.announce(host(1), Announcement { name: "tight", population: 301, capacity: party + 300 })
  rig.announce(host(2), Announcement { name: "roomy", population: 300, capacity: party + 300 })
  expect rig.find(Wish { party }).names() == ["roomy"]
}

test "a world comes back as it was announced" (address: Endpoint, population: u16, mods: [u32; 3]) {
  var rig = Rig()
  rig.announce(address, Announcement { population, capacity: 65_535, mods: mods.list() })
  rows = rig.find(Wish {}).rows
  expect rows.size == if population < 65_535 { 1 } else { 0 }
  for row in rows {
    expect (row.address, row.population, row.capacity) == (address, population, 65_535)
    expect Set.of(row.mods) == Set.of(mods) and row.mods.is_sorted()
  }
}

test "every byte of a match is in its place" {
  var rig = Rig()
  address = Endpoint {
    address: each(addr.Addr.v4(0xc0a8_0102), :v6(0xfd01_0203_0405_0607, 0x8809_0a0b_0c0d_0e0f)),
    port: 0xd1d2,
  }

  mods: List<u32> = [0x0102_0304, 0xf1f2_f3f4]
  resets = Resets { repeat: 1, date: (9998, 12, 31), time: (23, 59), zone: "UTC" }
  rig.announce(address, Announcement { population: 0x8182, capacity: 0x9192, mods, resets })
  [row] = rig.find(Wish {}).rows else panic("expected one match")
  expect (row.address, row.population, row.capacity) == (address, 0x8182, 0x9192)
  expect row.mods == mods and row.next_reset == 253_370_764_740
}

test "mods that differ only in a high bit are different mods" {
  other: u32 = 5 + (1 << each(8, 16, 24, 31))
  var rig = Rig()
  rig.announce(host(1), Announcement { mods: [5] })
  expect rig.count(Wish { required: [other] }) == 0
  expect rig.count(Wish { others: [other] }) == 1
  expect rig.count(Wish { others_rule: 1, others: [other] }) == 0
}

test "a date after 2106, and a long gap between resets, keep their high bytes" {
  var rig = Rig()
  resets = Resets { repeat: 2, days: 40_000, date: (2026, 12, 31), time: (0, 0), zone: "UTC" }
  rig.announce(host(1), Announcement { resets })
  reset = u64(new_year.seconds() + 39_999 * 86_400)
  expect rig.count(Wish { until: reset }) == 1 and rig.count(Wish { until: reset + 1 }) == 0
}

test "a large sequence overtakes a small one" {
  sequence: u64 = 1 << each(8, 16, 32, 63)
  var rig = Rig()
  cookie = rig.cookie(host(1))
  rig.announce(host(1), Announcement { sequence })
  expect rig.send(host(1), client.withdrawal(cookie, sequence - 1)) == :refused(5)
  expect rig.send(host(1), client.withdrawal(cookie, sequence + 1)) == :withdrawn
  expect rig.send(host(1), Announcement { cookie, sequence }.bytes()) == :refused(5)
}

test "a marker still works after years of uptime, and is refused with any bit changed" {
  var rig = Rig()
  rig.uptime = 24h * 4000
  for number in 0..2 {
    rig.announce(host(number), Announcement { mods: first_mods(255) })
  }

  marker = rig.find(Wish {}).marker
  expect rig.find(Wish { marker }).rows.map(row => row.address) == [host(1)]
  for bit in 0..8 * marker.size {
    var damaged = copy marker
    damaged[bit / 8] ^= 1 << (bit % 8)
    expect rig.ask(Wish { marker: damaged }) == :refused(3)
  }
}

// ## The limits for a site

const office: u64 = 0x2001_0db8_0001_0000

// Each of these has a port of its own, and on IPv6 a subnet and an address of its own too.
fn at_site(is_v6: Bool, site: Int, number: Int) -> Endpoint {
  subnet = office + u64(site * 0x1_0000 + number * 257 % 0x1_0000)
  address = if is_v6 { addr.Addr.v6(subnet, u64(number)) } else { :v4(u32(0x0a00_0001 + site)) }
  Endpoint { address, port: u16(1000 + number) }
}

test "a site has one allowance of queries, whatever ports and addresses it uses" {
  is_v6 = each(false, true)
  var rig = Rig()
  for number in 0..200 {
    expect rig.ask_from(at_site(is_v6, 0, number), Wish {}) is :page(_)
  }

  expect rig.ask_from(at_site(is_v6, 0, 200), Wish {}) == :refused(8)
  expect rig.ask_from(at_site(is_v6, 1, 200), Wish {}) is :page(_)

  _ = tasks.sleep(1s)
  answers = List.filled_by(150, number => rig.ask_from(at_site(is_v6, 0, number), Wish {}))
  expect answers.count(answer => answer is :page(_)) == 100
}

test "a flood of forged queries doesn't shut a player out" {
  var rig = Rig()
  player = at_site(each(false, true), 0, 0)
  for number in 0..1000 {
    forged = Wish { cookie: u64(number), padded_size: 1200 * (number % 2) }
    expect rig.send(player, forged.bytes()) == :challenge(rig.cookie(player))
  }

  for _ in 0..200 { expect rig.ask_from(player, Wish {}) is :page(_) }
}

test "a site's quota of worlds is still exact after others have been forgotten" {
  is_v6 = each(false, true)
  var rig = Rig(Quotas { worlds: 100, worlds_per_site: 3 })
  rig.announce(at_site(is_v6, 0, 0), Announcement {})
  rig.uptime = 30m
  for number in 1..3 { rig.announce(at_site(is_v6, 0, number), Announcement {}) }

  rig.uptime = 64m  // The first is forgotten, which makes room for just one more.
  rig.announce(at_site(is_v6, 0, 3), Announcement {})
  extra = at_site(is_v6, 0, 4)
  expect rig.send(extra, Announcement { cookie: rig.cookie(extra) }.bytes()) == :refused(7)
  rig.announce(at_site(is_v6, 1, 4), Announcement {})
}

// ## Resending

test "resending doesn't demote a host, as new announcements of the same population would" {
  var rig = Rig()
  for second in 0..30 {
    rig.uptime = 1s * second
    rig.announce(host(1), Announcement { sequence: 1, population: 10 })
    rig.announce(host(3), Announcement { population: 10 })
  }

  rig.uptime = 30s
  expect rig.try_announce(host(1), Announcement { sequence: 2, population: 31 }) == :accepted(0, 0)
  expect rig.try_announce(host(3), Announcement { population: 31 }) == :accepted(0, 1)
}

test "resending doesn't keep a world shown" {
  var rig = Rig()
  for uptime in [0s, 170s] {
    rig.uptime = uptime
    rig.announce(host(1), Announcement { sequence: 1 })
  }

  rig.uptime = each(180s, 181s)
  expect rig.count(Wish {}) == 0
}

test "a different message with the same sequence is refused" {
  var rig = Rig()
  rig.announce(host(1), Announcement { sequence: 5, population: 10 })
  expect rig.try_announce(host(1), Announcement { sequence: 5, population: 11 }) == :refused(5)
  expect rig.withdraw(host(1), 5) == :refused(5)
  expect rig.find(Wish {}).rows.map(row => row.population) == [10]

  for _ in 0..2 { expect rig.withdraw(host(1), 6) == :withdrawn }
  expect rig.try_announce(host(1), Announcement { sequence: 6, population: 10 }) == :refused(5)
  expect rig.count(Wish {}) == 0
}

test "an announcement that differs in any one field isn't a repeat" {
  first = Announcement { sequence: 5, mods: [1, 2], resets: tonight() }
  others = [
    Announcement { ..first, name: "Gotland" },
    Announcement { ..first, description: "PvE" },
    Announcement { ..first, capacity: 99 },
    Announcement { ..first, season: 1 },
    Announcement { ..first, mods: [1] },
    Announcement { ..first, resets: none },
    Announcement { ..first, resets: Resets { ..tonight(), days: 14 } },
    Announcement { ..first, resets: Resets { ..tonight(), zone: "Europe/London" } },
  ]
  var rig = Rig()
  rig.announce(host(1), first)
  for other in others { expect rig.try_announce(host(1), other) == :refused(5) }
  rig.announce(host(1), Announcement { ..first, mods: [2, 1, 2] })
}

test "a repeat gets the present next reset and demotion, whatever its cookie and padding" {
  var rig = Rig()
  expect not rig.report(18h + 30m, 0) and rig.report(18h + 30m, 90)
  rig.uptime = 18h + 59m
  request = Announcement { sequence: 9, population: 90, resets: tonight() }
  expect rig.try_announce(host(1), request) == :accepted(on_wire(19h), 1)

  rig.uptime = 19h + 1m
  padded = concat([Announcement { ..request, cookie: rig.cookie(host(1)) }.bytes(), "padding"])
  expect rig.send(host(1), padded) == :accepted(on_wire(19h + 24h * 7), 0)
}

test "a repeated withdrawal doesn't renew its three minutes, whether or not the world is listed" {
  var rig = Rig()
  if each(false, true) { rig.announce(host(1), Announcement {}) }
  for uptime in [0s, 3m - 1us] {
    rig.uptime = uptime
    expect rig.withdraw(host(1), 6) == :withdrawn
    expect rig.try_announce(host(1), Announcement { sequence: 6 }) == :refused(5)
  }

  rig.uptime = 3m
  rig.announce(host(1), Announcement { sequence: each(u64(2), 6) })
  expect rig.count(Wish {}) == 1
}

test "after its three minutes, the same announcement is a new one" {
  var rig = Rig()
  for uptime in [0s, 3m] {
    rig.uptime = uptime
    rig.announce(host(1), Announcement { sequence: 1 })
  }

  rig.uptime = 6m - 1us
  expect rig.count(Wish {}) == 1
}

// ## A world's allowance of announcements

test "a burst of announcements is cut short, and stops neither a neighbor nor a withdrawal" {
  (gap, accepted, latest) = each((0s, 50, 50), (9ms, 58, 90))
  var rig = Rig(), answers = List<Answer>()
  for number in 1..=100 {
    rig.uptime += gap
    answers.push(rig.try_announce(host(1), described(0, "{number}")))
  }

  expect answers[..50].all(answer => answer == :accepted(0, 0))
  expect answers.count(answer => answer == :refused(8)) == 100 - accepted
  expect answers.find_last_where(answer => answer is :accepted(..)) == latest - 1
  expect rig.descriptions() == ["{latest}"]

  rig.announce(host(3), lettered(1))
  expect rig.withdraw(host(1)) == :withdrawn and rig.names(Wish {}) == "B"
  rig.uptime += 1s
  rig.announce(host(1), described(0, ""))
  expect rig.names(Wish {}) == "A B"
}

type Sending = fresh | repeated | late | unknown_zone | withdrawal

// Whether one more would keep every stretch of time within 50, and 10 for each second.
fn model_allows(accepted: [Duration], uptime: Duration) -> Bool {
  for at, start in accepted {
    if 100ms * (accepted.size - at + 1 - 50) > uptime - start { return false }
  }

  true
}

test "whatever a host sends, only its accepted announcements count against its allowance" (
  bursts: List<(u8, Sending, u8)>,
) {
  var rig = Rig(), accepted: List<Duration> = [0s]
  var latest: Announcement? = Announcement { sequence: 1 }, sequence = rig.next_sequence()
  rig.announce(host(1), Announcement { sequence })
  for (pause, sending, count) in bursts + [(u8(0), Sending.fresh, u8(51))] {
    rig.uptime += 25ms * pause
    if rig.uptime >= 3m { break }  // After that, an old sequence could count as a new one.
    for _ in 0..count {
      match sending {
        :fresh => {
          fresh = Announcement { sequence: rig.next_sequence(), description: "{accepted.size}" }
          if model_allows(accepted, rig.uptime) {
            rig.announce(host(1), fresh)
            accepted.push(rig.uptime)
            latest = fresh
            sequence = rig.sequence
          } else {
            expect rig.try_announce(host(1), fresh) == :refused(8)
          }
        }
        :repeated => if latest is some(announcement) {
          rig.announce(host(1), announcement)
        } else {
          expect rig.withdraw(host(1), sequence) == :withdrawn
        }
        :late => expect rig.try_announce(host(1), Announcement { sequence: 0 }) == :refused(5)
        :unknown_zone => {
          lost = Announcement { resets: Resets { ..tonight(), zone: "Mu" } }
          code: u8 = if model_allows(accepted, rig.uptime) { 4 } else { 8 }
          expect rig.try_announce(host(1), lost) == :refused(code)
        }
        :withdrawal => {
          expect rig.withdraw(host(1)) == :withdrawn
          latest = none
          sequence = rig.sequence
        }
      }
    }

    expect rig.descriptions().first() == latest?.description
  }
}

// ## The server's calendar

test "wherever the calendar is moved, a world is shown as it would be if it had just announced" (
  moves_in_hours: List<i16>,
) {
  repeat: u8 = each(1, 2, 3, 4, 5)
  stay = each(0s, 12h)
  announcement = Announcement { resets: Resets { repeat, days: 1, date: (2026, 12, 25) } }
  var rig = Rig()
  rig.announce(host(1), announcement)
  for hours in moves_in_hours {
    rig.booted = new_year + 1h * hours
    var fresh = Rig { ..Rig(), booted: rig.booted, players: rig.players }
    fresh.announce(host(1), announcement)
    wish = Wish { until: u64((rig.booted + stay).seconds()) }
    expect rig.find(wish).rows == fresh.find(wish).rows
  }
}

test "after the calendar is set back, a page works out only a few resets, and misses no world" {
  var rig = Rig()
  resets = Resets { repeat: 2, date: (2027, 1, 7) }
  for number in 0..30 {
    rig.announce(host(number), Announcement { name: "w", resets })
  }

  expect rig.count(Wish { padded_size: 1230 }) == 30

  rig.booted -= 1h
  first = rig.find(Wish {})
  expect (first.rows.size, rig.count(Wish { marker: first.marker })) == (20, 10)
}

// ## Reset day

test "a world can empty before its reset and fill after it, and is then measured from there" {
  last = each(70, 71)
  var rig = Rig()
  for step in 0..28 { expect not rig.report(18h + 45m + 30s * step, 60) }
  for step in 0..2 { expect not rig.report(18h + 59m + 30s * step, 0) }
  for step in 0..20 { expect not rig.report(19h + 30s * step, min(45 * step, 90)) }
  expect not rig.report(19h + 9m + 50s, 40)
  expect rig.report(19h + 10m + 10s, last) == (last == 71)
}

test "a reset earns a grace only with ten minutes' notice" {
  notice = each(8m, 10m - 1us, 10m)
  var rig = Rig()
  expect not rig.report(19h - notice, 0) and not rig.report(19h, 0)
  expect rig.report(19h + 10s, 60) == (notice < 10m)
}

test "a reset that's put off or called off keeps its grace only if that has begun" {
  changed = each(18h + 53m, 18h + 55m - 1us, 18h + 55m, 18h + 58m)
  resets: Resets? = if each(true, false) { next_week() } else { none }
  var rig = Rig()
  expect not rig.report(18h + 45m, 0)
  expect not rig.report(changed, 0, resets) and not rig.report(19h + 1m, 0, resets)
  expect rig.report(19h + 1m + 10s, 60, resets) == (changed < 18h + 55m)
}

test "a grace runs from five minutes before the reset until ten after, despite a withdrawal" {
  offset = each(-5m - 1us, -5m, 10m - 1us, 10m)
  var rig = Rig()
  expect not rig.report(18h + 45m, 0) and not rig.report(19h + offset - 2s, 0)
  if each(false, true) { rig.close_world(19h + offset - 1s) }
  expect rig.report(19h + offset, 90) == (offset < -5m or offset >= 10m)
}

test "a host can earn each grace during the one before, and so always have one" {
  var rig = Rig()
  expect not rig.report(18h + 50m, 0)
  for minute in 5..60 by 15 {
    resets = Resets { ..tonight(), time: (19, u8(minute)) }
    for step in 0..15 {
      at = 18h + 50m + 1m * (minute + step)
      announced = if step < 5 { resets } else { none }
      expect not rig.report(at, 100, announced) and not rig.report(at, 0, announced)
    }
  }
}

test "a demotion runs on through a grace, and ends on time" {
  var rig = Rig()
  expect not rig.report(18h + 35m, 0) and rig.report(18h + 35m, 90)
  expect rig.report(19h + 4m, 0) and rig.report(19h + 4m, 90)
  expect not rig.report(19h + 5m, 0)
}

test "an excuse for a fall outlasts the grace in which it began" {
  var rig = Rig()
  expect not rig.report(18h + 45m, 90)
  if each(false, true) {
    expect not rig.report(19h + 1m, 90)
    rig.close_world(19h + 9m)
  }

  expect not rig.report(19h + 9m + 50s, 90) and not rig.report(19h + 10m, 0)
  expect rig.report(19h + 10m, 90)
}

test "a grace is only around its reset, wherever the calendar is moved" {
  move = each(-24h, -4m, -3m, 11m, 12m, 24h)
  var rig = Rig()
  expect not rig.report(18h + 45m, 0) and not rig.report(18h + 58m, 0)
  rig.booted += move
  expect rig.report(18h + 58m, 90) == (move < -3m or move > 11m)
}

// ## The last reset

test "a reset counts if its host had withdrawn, and not if it was moved beforehand" {
  var rig = Rig()
  for step in 0..=40 {
    rig.uptime = 18h + 45m + 30s * step
    if step < 28 { rig.announce(host(1), Announcement { resets: once(1, 19) }) }
    if step == 28 { rig.close_world(18h + 59m) }
    if step >= 36 { rig.announce(host(1), Announcement { resets: once(8, 19) }) }
    rig.announce(host(2), Announcement { resets: once(if step < 26 { 1 } else { 8 }, 19) })
  }

  expect rig.last_resets() == [on_wire(19h), 0]
}

test "a reset is the next one at its very instant, and the last one just after" {
  var rig = Rig()
  _ = rig.report(19h - each(1m, 0s), 0, Resets { ..tonight(), date: (2026, 12, 25) })
  for (uptime, last) in [(19h, 19h - 24h * 7), (19h + 1us, 19h)] {
    rig.uptime = uptime
    expect rig.find(Wish {}).rows.map(row => (row.last_reset, row.next_reset))
      == [(on_wire(last), on_wire(last + 24h * 7))]
  }
}

test "a reset that came outlasts any new schedule, until the world is forgotten" {
  changed = each(19h - 1m, 19h - 1m + 1us, 19h - 1us, 19h, 19h + 1us, 20h + 2m, 20h + 2m + 1us)
  resets: Resets? = if each(true, false) { next_week() } else { none }
  var rig = Rig()
  _ = rig.report(18h + 59m, 0)
  _ = rig.report(changed, 0, resets)
  _ = rig.report(changed + 1m, 0, resets)
  expect rig.last_resets() == [if 19h - 1m < changed <= 20h + 2m { on_wire(19h) } else { 0 }]
}

test "a date that was already past when it was given counts only while it's in the schedule" {
  var rig = Rig()
  _ = rig.report(9h, 0, once(1, 9, 30))
  for (hour, last) in [(8, 9h + 30m), (10, 10h), (10, 10h), (20, 9h + 30m)] {
    _ = rig.report(10h + 1m, 0, once(1, u8(hour)))
    expect rig.last_resets() == [on_wire(last)]
  }
}

test "a reset that came isn't the last while the calendar is set back before it" {
  var rig = Rig()
  _ = rig.report(18h + 59m, 0)
  _ = rig.report(19h + 1m, 0, next_week())
  rig.booted -= 1m
  expect rig.last_resets() == [0]
  rig.uptime += 1us
  expect rig.last_resets() == [on_wire(19h)]
}

test "a reset that's moved in its last minute still counts, once its time has passed" {
  february = 24h * 31
  var rig = Rig { ..Rig(), booted: new_year + february }
  for (number, uptime, day) in [
    (0, 19h - 10m, 1),
    (1, 19h - 10m, 1),
    (1, 19h - 1m, 8),
    (0, 19h - 1s, 8),
  ] {
    rig.uptime = uptime
    resets = Resets { ..tonight(), date: (2027, 2, u8(day)) }
    rig.announce(host(2 * number + 1), Announcement { ..lettered(number), resets })
  }

  expect rig.find(Wish {}).rows.map(row => (row.last_reset, row.next_reset))
    == List.filled(2, (u64(0), on_wire(february + 24h * 7 + 19h)))

  rig.uptime = 19h + 1s
  expect rig.last_resets() == [on_wire(february + 19h), 0]
  expect rig.names(Wish { since: on_wire(february + 18h) }) == "A"
}

test "a reset that's cancelled in its last minute leaves the one before it until its time" {
  var rig = Rig()
  _ = rig.report(17h + 50m, 10, once(1, 18))
  _ = rig.report(18h + 10m, 10, once(1, 19))
  for uptime in [19h - 30s, 19h - 10s] { _ = rig.report(uptime, 10, none) }
  rig.uptime = 19h - 5s
  expect rig.last_resets() == [on_wire(18h)]
  rig.uptime = 19h + 1s
  expect rig.last_resets() == [on_wire(19h)]
  _ = rig.report(19h + 20s, 10, none)
  expect rig.last_resets() == [on_wire(19h)]
}

test "a late move outlasts setting the calendar back, unless the reset is then cancelled in time" {
  is_put_back = each(false, true)
  var rig = Rig()
  _ = rig.report(18h + 50m, 0)
  _ = rig.report(19h - 1s, 0, none)
  rig.booted -= 5m
  if is_put_back { _ = rig.report(19h, 0) }
  for uptime in [19h + 1m, 19h + 6m] { _ = rig.report(uptime, 0, none) }
  expect rig.last_resets() == [if is_put_back { 0 } else { on_wire(19h) }]
}

test "a reset that was moved in its last minute reaches the order, though its host is silent" {
  var rig = Rig { ..Rig(), uptime: 19h - 1m }
  rig.announce(host(0), Announcement { resets: once(1, 18) })
  _ = rig.report(19h - 1m, 0)
  _ = rig.report(19h - 1s, 0, next_week())
  rig.uptime = 19h + 1m
  expect rig.find(Wish { order: 2 }).rows.map(row => row.address) == [host(1), host(0)]
}

// ## Orders

// The worlds go on announcing every 30 seconds.
fn Rig.carry_on(edit self, worlds: [Announcement], duration: Duration) {
  for _ in 0..duration.seconds() / 30 {
    @uptime += 30s
    @announce_all(worlds)
  }
}

fn with_crowds(crowds: [u16]) -> List<Announcement> {
  List.filled_by(crowds.size, at => Announcement { ..lettered(at), population: crowds[at] })
}

test "the liveliest worlds with room come first, and ties go to the first announced" {
  var rig = Rig()
  worlds = with_crowds([5, 60, 197, 60])
  rig.announce_all(worlds)
  rig.carry_on(worlds, each(0s, 2m))
  expect rig.names(Wish { party: 4 }) == "A B D"
  expect rig.names(Wish { party: 4, order: 1 }) == "B D A"
  expect rig.names(Wish { party: 4, order: 1, least: 60 }) == "B D"
  expect rig.names(Wish { party: 4, order: 1, least: 61 }) == ""
  expect rig.names(Wish { party: 3, order: 1 }) == "C B D A"
}

test "the freshest worlds come first, and those that were never reset come last" {
  schedules: List<Resets?> = [
    none,
    Resets { repeat: 2, days: 14, date: (2026, 12, 3) },
    Resets { repeat: 4, date: (2026, 10, 1) },
    Resets { repeat: 1, date: (2027, 1, 6), time: (8, 0) },
    Resets { repeat: 2, days: 7, date: (2027, 1, 8) },
  ]
  worlds = List.filled_by(5, at => Announcement { ..lettered(at), resets: schedules[at] })
  var rig = Rig { ..Rig(), booted: new_year + 24h * 6 + 12h }
  rig.announce_all(worlds)

  since = on_wire(-6h)
  expect rig.names(Wish { order: 2 }) == "D B C A E"
  expect rig.find(Wish { order: 2 }).rows.map(row => row.last_reset)
    == [on_wire(24h * 5 + 7h), since, on_wire(-24h * 28 - 6h), 0, 0]
  expect rig.names(Wish { order: 2, since }) == "D B"
  expect rig.names(Wish { order: 2, since: since + 1 }) == "D"

  rig.carry_on(worlds, 6h + 2m)
  expect rig.names(Wish { order: 2 }) == "C D B A E"
}

test "a search keeps its order while populations change, and a later one goes by the new ones" {
  var rig = Rig()
  var worlds = List.filled_by(100, at => Announcement { population: u16(at), capacity: 200 })
  rig.announce_all(worlds)
  rig.carry_on(worlds, each(0s, 30s, 1m))
  first = rig.find(Wish { order: 1 })
  shown = first.rows.size
  for at in 0..100 {
    worlds[at].population = u16(if at >= 100 - shown { at - 20 } else { at + 20 })
  }

  rig.carry_on(worlds, each(30s, 2m))

  rest = rig.find_all(Wish { order: 1, marker: first.marker })
  expect (first.rows + rest).map(row => row.address) == List.filled_by(100, at => host(99 - at))
  expect rest.map(row => Int(row.population)) == List.filled_by(100 - shown, at => 119 - shown - at)

  rig.carry_on(worlds, 2m)
  expect rig.find_all(Wish { order: 1 }).map(row => row.address)
    == List.filled_by(100, at => at).sorted_by(at => -Int(worlds[at].population)).map(host)
}

test "a world that resets during a search keeps its place, and is first in a later one" {
  var rig = Rig { ..Rig(), uptime: 2h - 10s }
  worlds = List.filled_by(100, at => Announcement {
    resets: Resets {
      ..tonight(),
      days: 1,
      date: (2026, 12, 1),
      time: (u8(2 + at / 6), u8(at % 6 * 10)),
    },
  })

  rig.announce_all(worlds)
  first = rig.find(Wish { order: 2 })
  rig.carry_on(worlds, each(30s, 2m))

  rows = first.rows + rig.find_all(Wish { order: 2, marker: first.marker })
  expect rows.map(row => row.address) == List.filled_by(100, at => host(99 - at))
  expect rows[99].last_reset == on_wire(2h)

  rig.carry_on(worlds, 2m)
  expect rig.find(Wish { order: 2 }).rows[0].address == host(0)
}

test "a reset reaches the order within a minute, though no host announces or the calendar moves" {
  daily = Resets { ..tonight(), days: 1, date: (2026, 12, 1), time: (0, 1) }
  var rig = Rig()
  rig.announce(host(0), Announcement { name: "daily", resets: daily })
  rig.announce(host(1), Announcement {
    name: "once",
    resets: Resets { ..once(31, 12), date: (2026, 12, 31) },
  })

  expect rig.names(Wish { order: 2 }) == "once daily"

  (move, wait, names) = each(
    (0s, 2m + 1us, "daily once"),
    (24h * 9, 1m, "daily once"),
    (-13h, 1m, "daily once"),
    (-1h, 1m, "once daily"),
  )
  rig.booted += move
  rig.uptime += wait
  expect rig.names(Wish { order: 2 }) == names
}

test "a search keeps its order for an hour, while other worlds are forgotten and new ones listed" {
  var rig = Rig()
  large = Announcement { capacity: 200, mods: first_mods(255) }
  for number, population in [u16(50), 10, 30, 20] {
    rig.announce(host(number), Announcement { ..large, population })
  }

  rig.uptime = 30m
  for number, population in [u16(40), 60, 50] {
    rig.announce(host(number + 1), Announcement { ..large, population })
  }

  rig.uptime = 31m + 59s
  first = rig.find(Wish { order: 1 })

  for minute in 32..=91 {
    rig.uptime = 1m * minute + 59s
    for number in 1..5 {
      rig.announce(host(number), Announcement { ..large, population: u16(minute + 13 - number) })
    }
  }

  rows = first.rows + rig.find_all(Wish { order: 1, marker: first.marker })
  expect rig.browser.directory.listings.size == 4
  expect rows.map(row => row.address) == [2, 3, 4, 1].map(host)
}

test "demoted worlds come last, and among themselves in the order that was asked for" {
  var rig = Rig()
  rig.announce_all(with_crowds([10, 50, 30, 5]))
  rig.carry_on(with_crowds([70, 50, 30, 90]), 2m + 30s)
  expect rig.find(Wish { order: 1 }).rows.map(row => (row.name, row.demoted))
    == [("B", 0), ("C", 0), ("D", 1), ("A", 1)]
}

test "the longest query can be paged in order 2, and a marker is good only with the same terms" {
  var rig = Rig()
  required = first_mods(85)
  rig.announce_all(List.filled(100, Announcement { mods: required }))
  expect rig.ask(Wish { order: each(3, 255) }) == :refused(1)

  // One list holds at most 255 ids.
  others = List.filled_by(255, id => u32(1000 + id))
  expect rig.find_all(Wish { order: 2, required, others }).size == 100
  expect rig.ask(Wish { order: 2, required: first_mods(86), others }) == :refused(1)

  wish = Wish { order: 1, marker: rig.find(Wish { order: 1 }).marker }
  expect rig.ask(wish) is :page(_)
  for other in [Wish { ..wish, order: 2 }, Wish { ..wish, least: 1 }, Wish { ..wish, since: 1 }] {
    expect rig.ask(other) == :refused(3)
  }
}

// ## Descriptions

test "a match has its world's description, which may be empty" {
  rules = "PvE på svenska. Inga räder före 18:00."
  var rig = Rig()
  rig.announce_all([described(0, rules), described(1, "")])
  expect rig.names(Wish {}) == "A B" and rig.descriptions() == [rules, ""]
}

test "a description may have 200 bytes, and a longer one changes nothing" {
  longest = "å".repeat(100)
  var rig = Rig()
  rig.announce(host(0), described(0, longest))
  expect rig.descriptions() == [longest]

  expect rig.try_announce(host(0), described(0, longest + "a", population: 15)) == :refused(1)
  expect rig.find(Wish {}).rows.map(row => (row.population, row.description)) == [(10, longest)]
}

test "a description with a control character or a direction mark is refused" {
  controls = "\u{0}\t\n\r\u{1b}\u{7f}\u{85}\u{9b}\u{2028}\u{2029}"
  marks = "\u{61c}\u{200e}\u{200f}\u{202a}\u{202e}\u{2066}\u{2069}"
  var rig = Rig()
  for bad in (controls + marks).chars {
    expect rig.try_announce(host(0), described(0, "No{bad}raids")) == :refused(1)
  }

  expect rig.count(Wish {}) == 0
}

test "a description that isn't UTF-8 is refused" {
  // The others are half a character, an overlong line feed and a surrogate.
  bad: List<u8> = each([0xff], [0xc3], [0xc0, 0x8a], [0xed, 0xa0, 0x80])
  var rig = Rig()
  valid = Announcement { ..described(0, "?".repeat(bad.size)), cookie: rig.cookie(host(0)) }.bytes()
  at = valid.find_last('?') else panic("there's no description")
  expect rig.send(host(0), concat([valid[..at + 1 - bad.size], bad, valid[at + 1..]]))
    == :refused(1)
  expect rig.count(Wish {}) == 0
  expect rig.send(host(0), valid) is :accepted(..)
}

test "each accepted announcement replaces the description, and a late one doesn't" {
  var rig = Rig()
  rig.announce(host(0), Announcement { ..described(0, "Old rules"), sequence: 5 })
  rig.announce(host(0), Announcement { ..described(0, "New rules"), sequence: 7 })
  late = Announcement { ..described(0, "Late"), sequence: 6 }
  expect rig.try_announce(host(0), late) == :refused(5)
  expect rig.descriptions() == ["New rules"]

  rig.announce(host(0), Announcement { ..described(0, ""), sequence: 8 })
  expect rig.descriptions() == [""]
}

test "a new description neither moves a world nor demotes it" {
  var rig = Rig()
  rig.announce_all([described(0, "One", 5), described(1, "Two", 60), described(2, "Three", 30)])
  rig.announce(host(0), described(0, "Four", 5))
  expect rig.descriptions() == ["Four", "Two", "Three"]
  expect rig.descriptions(Wish { order: 1 }) == ["Two", "Three", "Four"]
  expect rig.find(Wish {}).rows.all(row => row.demoted == 0)
}

fn largest_with(description: Str) -> Announcement {
  Announcement { name: "å".repeat(32), description, population: 10, mods: first_mods(255) }
}

fn cut(letter: Str, count: Int) -> Text { letter.repeat(count) + "…" }

test "worlds that are too large for a reply are cut, and hold up no search" {
  order: u8 = each(0, 1, 2)
  whole = "å".repeat(100)
  var rig = Rig()
  large = largest_with(whole)
  rig.announce_all([large, described(1, whole), described(2, whole), large, large])
  rows = rig.find_all(Wish { order })
  expect rows.map(row => row.address) == List.filled_by(5, host)
  expect rows[0].name == large.name and rows[0].mods == large.mods

  // The fourth has a shorter address, and the last page has no marker.
  expect rows.map(row => row.description)
    == [cut("å", 12), whole, whole, cut("å", 18), cut("å", 29)]
  expect rig.descriptions(Wish { order, padded_size: 1372 }) == List.filled(5, whole)
}

test "with any padding, a description keeps every whole character that fits" {
  letter = each("a", "å", "€", "🌲")
  whole = letter.repeat(200 / letter.size)
  var rig = Rig()
  for number in [0, 2] { rig.announce(host(number), largest_with(whole)) }
  for padded_size in 1200..=1472 {
    // Without their descriptions, the two pages take this many bytes.
    rooms = [1172, 1139].map(rest => padded_size - rest)
    expect rig.descriptions(Wish { padded_size }) == rooms.map(room => if room >= whole.size {
      whole
    } else {
      cut(letter, (room - 3) / letter.size)
    })
  }
}

test "a description that's cut ends in an ellipsis" {
  rules = "Raids and PvP are allowed on this server only on Saturdays after 18:00."
  var rig = Rig()
  rig.announce(host(1), largest_with(rules))
  rig.announce(host(3), described(1, ""))
  (padded_size, shown) = each(
    (1200, "Raids and PvP are allowed on this ser…"),
    (1230, "Raids and PvP are allowed on this server only on Saturdays after 18…"),
    (1231, rules),
  )
  expect rig.find(Wish { padded_size }).rows[0].description == shown

  rig.announce(host(1), largest_with("å".repeat(100)))
  expect rig.find(Wish {}).rows[0].description == "å".repeat(18) + "…"
}

test "no description is cut for a world with up to 212 mods" {
  (mods, size) = each((212, 200), (213, 196))
  var rig = Rig()
  world = Announcement { ..largest_with("a".repeat(200)), mods: first_mods(mods) }
  rig.announce_all([world, world])
  expect rig.descriptions()[0].size == size
}

// ## The key

// Returns the replies to one request of each sort, without their cookies and seals.
fn replies_under(key: [u8; 16]) -> List<Answer> {
  quotas = Quotas { worlds: 2, worlds_per_site: 1 }
  var rig = Rig { browser: Browser(Sealer(key), quotas) }, answers = List<Answer>()
  large = Announcement { sequence: 1, mods: first_mods(255) }
  lost = Announcement { sequence: 1, resets: Resets { repeat: 1, date: (2027, 1, 7), zone: "Mu" } }
  for (number, sent) in [
    (0, large),
    (2, large),
    (1, large),
    (3, large),
    (0, Announcement {}),
    (0, lost),
  ] {
    answers.push(
      rig.send(host(number), Announcement { ..sent, cookie: rig.cookie(host(number)) }.bytes())
    )
  }

  expect rig.send(host(3), client.withdrawal(rig.cookie(host(1)), 2))
    == :challenge(rig.cookie(host(3)))
  expect rig.send(host(3), Wish {}.bytes()) == :challenge(rig.cookie(host(3)))
  for wish in [Wish { party: 0 }, Wish { padded_size: 1199 }] { answers.push(rig.ask(wish)) }
  var first = rig.find(Wish {})
  answers.push(rig.ask(Wish { marker: first.marker }))
  first.marker.truncate(25)
  answers.push(:page(first))
  answers.push(rig.ask(Wish { marker: concat([first.marker, [0; 8]]) }))
  answers.push(rig.send(host(0), client.withdrawal(rig.cookie(host(0)), 2)))
  answers
}

test "apart from the sender's cookie and a marker's seal, no reply depends on the key" (
  key: [u8; 16],
) {
  expect replies_under(key) == replies_under([7; 16])
}

// ## A model, written from the spec's words

data Heard { announcement: Announcement, at: Duration }

// Every resetting host here resets daily in UTC.
fn model_reset(announcement: Announcement, uptime: Duration) -> Int {
  (hour, minute) = announcement.resets?.time else return 0
  var reset = new_year + 1h * hour + 1m * minute
  while reset < new_year + uptime { reset += 24h }
  reset.seconds()
}

// `history` is every announcement that a world has made.
fn model_last_reset(history: [Heard], uptime: Duration) -> Int {
  var last = 0
  for number, heard in history {
    (hour, minute) = heard.announcement.resets?.time else continue
    replaced = history.get(number + 1)?.at
    for day in -1..=1 {
      reset = 24h * day + 1h * hour + 1m * minute
      counts = replaced is not some(end) or heard.at <= reset < end + 1m
      if counts and reset < uptime { last = max(last, (new_year + reset).seconds()) }
    }
  }

  last
}

// Returns the values that a search may rank a world by, of which the highest comes first.
fn model_values(history: [Heard], order: u8, began: Duration) -> List<Int> {
  var moments = List<(Int, Duration)>()
  if history[0].at >= began { moments.push((0, history[0].at)) }
  for number, heard in history {
    from = max(heard.at, began - 1m)
    to = min(history.get(number + 1)?.at else began, began)
    if from <= to { moments.extend([(number, from), (number, to)]) }
  }

  moments.map(((number, uptime)) => match order {
    0 => 0
    1 => Int(history[number].announcement.population)
    else => model_last_reset(history[..number + 1], uptime)
  })
}

// Whether there's a choice of those values that puts the rows in order.
fn model_is_in_order(
  rows: [client.Row],
  histories: Map<Endpoint, List<Heard>>,
  order: u8,
  began: Duration,
) -> Bool {
  var previous = (-1, 0, 0)
  for row in rows {
    turn = histories.keys().find(row.address) else return false
    values = model_values(histories[row.address], order, began)
    places = values.map(value => (Int(row.demoted), -value, Int(turn)))
    previous = places.filter(place => place > previous).min() else return false
  }

  true
}

fn model_matches(heard: Heard, history: [Heard], wish: Wish, uptime: Duration) -> Bool {
  world = heard.announcement
  reset = model_reset(world, uptime)
  uptime - heard.at < 3m
    and Int(world.capacity) - world.population >= wish.party
    and (reset == 0 or reset >= Int(wish.until))
    and world.population >= wish.least
    and model_last_reset(history, uptime) >= Int(wish.since)
    and ((wish.seasons >> world.season) & 1) == 1
    and wish.required.all(id => world.mods.has(id))
}

// Populations swing widely enough to get hosts demoted, and a page holds only a few such worlds.
fn random_announcement(edit rng: random.Rng) -> Announcement {
  daily = Resets {
    repeat: 2,
    days: 1,
    date: (2026, 5, 1),
    time: (u8(rng.below(4)), u8(rng.below(60))),
    zone: "UTC",
  }

  Announcement {
    description: "{rng.below(1000)}å".repeat(rng.below(41)),
    population: u16(if rng.below(8) == 0 { rng.below(104) } else { 45 + rng.below(10) }),
    season: u8(rng.below(4)),
    mods: first_mods(rng.below(200)),
    resets: if rng.below(4) == 0 { daily } else { none },
  }
}

test "through hours of comings and goings, each search shows what the model says" {
  var rng = random.new(each(0..8)), rig = Rig(), model = Map<Endpoint, Heard>()
  order: u8 = each(0, 1, 2)
  var histories = Map<Endpoint, List<Heard>>(), steady_worlds = 0, demoted_rows = 0
  for _ in 0..40 {
    var wish = Wish {
      party: u16(1 + rng.below(30)),
      until: u64((new_year + rig.uptime + 1m * rng.below(90)).seconds()),
      seasons: if rng.below(3) == 0 { u8(1 + rng.below(15)) } else { 15 },
      required: first_mods(rng.below(20)),
      order,
      least: if rng.below(4) == 0 { u16(rng.below(55)) } else { 0 },
      since: if rng.below(4) == 0 { on_wire(1m * rng.below(30) - 24h * rng.below(2)) } else { 0 },
    }

    var seen = List<client.Row>(), steady = List.filled_by(16, host), began = 0s
    loop {
      for _ in 0..8 {
        rig.uptime += 1s * rng.below(if rng.below(20) == 0 { 120 } else { 8 })
        address = host(rng.below(16))
        if rng.below(12) == 0 {
          expect rig.withdraw(address) == :withdrawn
          _ = model.swap_remove(address)
        } else {
          announcement = random_announcement(edit rng)
          rig.announce(address, announcement)
          model[address] = Heard { announcement, at: rig.uptime }
          histories.get_or_insert(address, []).push(model[address])
        }
      }

      matching = model.keys()
        .filter(address => model_matches(model[address], histories[address], wish, rig.uptime))
      steady.retain(address => matching.has(address))
      if wish.marker.is_empty() { began = rig.uptime }
      page = rig.find(wish)
      for row in page.rows {
        expect matching.has(row.address) and not seen.any(earlier => earlier.address == row.address)
        world = model[row.address].announcement
        expect row.description == world.description
        expect (row.population, row.season) == (world.population, world.season)
        expect row.mods == world.mods and Int(row.next_reset) == model_reset(world, rig.uptime)
        expect Int(row.last_reset) == model_last_reset(histories[row.address], rig.uptime)
        seen.push(row)
      }

      if page.marker.is_empty() { break }
      wish.marker = page.marker
    }

    expect steady.all(address => seen.any(row => row.address == address))
    expect seen.map(row => row.demoted).is_sorted()
    expect model_is_in_order(seen, histories, order, began)
    steady_worlds += steady.size
    demoted_rows += seen.count(row => row.demoted == 1)
  }

  expect steady_worlds > 20 and demoted_rows > 5  // Or else the checks above showed little.
}

test "however a host moves its resets at the last moment, its last one is what the model says" {
  var rng = random.new(each(0..40)), rig = Rig(), history = List<Heard>()
  var resets: Resets? = none, tick = 0s
  for _ in 0..100 {
    // The times fall on and beside the minutes, which is where the rule changes.
    tick += 20s * rng.below(4)
    rig.uptime = max(rig.uptime + 1us, tick + 1us * (rng.below(3) - 1))
    if rng.below(3) == 0 {
      minute = tick.seconds() / 60 + rng.below(3)
      time = (u8(minute / 60), u8(minute % 60))
      daily = Resets { ..tonight(), days: 1, date: (2026, 5, 1), time }
      resets = if rng.below(3) == 0 { none } else { daily }
    }

    if rng.below(2) == 0 or rig.uptime >= (history.last()?.at else -3m) + 3m {
      if rng.below(8) == 0 { expect rig.withdraw(host(1)) == :withdrawn }
      rig.announce(host(1), Announcement { resets })
      history.push(Heard { announcement: Announcement { resets }, at: rig.uptime })
    }

    expect rig.last_resets() == [u64(model_last_reset(history, rig.uptime))]
  }
}

// ## A model of demotions, which keeps all that a host has said

data Report { at: Duration, population: Int, next_reset: Duration? }

// The `from`s are the earliest reports that a rise and a fall are compared with.
type Conduct {
  reports: List<Report> = [],
  excuses: List<Duration> = [],
  jumps: List<Duration> = [],
  rises_from: Size = 0,
  falls_from: Size = 0,
}

fn Conduct.has_grace(self, at: Duration) -> Bool {
  for number, notice in @reports {
    reset = notice.next_reset else continue
    is_kept = @reports[number..].all(later => later.next_reset == reset or later.at >= reset - 5m)
    if notice.at <= reset - 10m and is_kept and reset - 5m <= at < reset + 10m { return true }
  }

  false
}

// Returns whether the world is then demoted.
fn Conduct.hear(edit self, report: Report) -> Bool {
  Report { at, population, .. } = report
  if @reports.last() is some(last) and last.next_reset is some(reset) and reset <= at {
    @excuses.push(at)
  }

  may_fall = @excuses.any(since => at < since + 5m)
  rose = @reports[@rises_from..].any(was => 2s * (population - was.population - 20) > at - was.at)
  fell = @reports[@falls_from..].any(was => 2s * (was.population - population - 20) > at - was.at)
  has_grace = @has_grace(at)
  is_jump = not has_grace and (rose or fell and not may_fall)
  if is_jump { @jumps.push(at) }
  if is_jump or has_grace { @rises_from = @reports.size }
  if is_jump or has_grace or may_fall { @falls_from = @reports.size }
  @reports.push(report)
  @jumps.any(jump => at < jump + 30m)
}

test "however a host moves its resets, it's demoted by each jump outside a grace, and by no other" {
  var rng = random.new(each(0..20)), rig = Rig(), conduct = Conduct {}
  var at = 0s, population = 0, minute = 0, repeat: u8 = 0, in_grace = 0, demotions = 0
  for _ in 0..1000 {
    at += [0s, 10s, 10s, 30s, 1m, 2m][rng.below(6)] * if rng.below(30) == 0 { 10 } else { 1 }
    if rng.below(12) == 0 {
      minute = at.seconds() / 60 + rng.below(20)
      repeat = u8(rng.below(3))  // never, once or daily
    }

    if rng.below(30) == 0 and not conduct.reports.is_empty() {
      rig.close_world(at)
      conduct.excuses.push(at)
    }

    schedule = Resets { ..tonight(), repeat, days: 1, time: (u8(minute / 60), u8(minute % 60)) }
    resets = if repeat == 0 { none } else { schedule }
    next_reset =
      List.filled_by(repeat, day => 1m * minute + 24h * day).filter(reset => reset >= at).min()

    // A demotion would hide the next half hour's jumps, so most are only tried on copies.
    swing = Report { at, population: rng.below(100), next_reset }
    var trial_rig = copy rig, trial_conduct = copy conduct
    is_demoted = trial_conduct.hear(swing)
    expect trial_rig.report(at, swing.population, resets) == is_demoted
    if not is_demoted or rng.below(100) == 0 { population = swing.population }
    expect rig.report(at, population, resets) == conduct.hear(Report { ..swing, population })

    if conduct.has_grace(at) { in_grace += 1 }
    if is_demoted { demotions += 1 }
  }

  expect in_grace > 10 and demotions > 10  // Or else the checks above showed little.
}
