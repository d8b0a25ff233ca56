// Whether a host's message is new, repeated or late, and what comes of each.
import ../client { Announcement, Answer, Resets, Wish }
import ../quotas { Quotas }
import ../rig { Rig, host, lettered, on_wire, tonight }

fn Rig.populations(edit self) -> List<u16> { @find(Wish {}).rows.map(row => row.population) }

test "a message whose sequence is no higher than the latest changes nothing" {
  var rig = Rig()
  rig.announce(host(1), Announcement { sequence: 8, population: 9 })
  late: u64 = each(7, 8)
  rig.uptime = 1s
  expect rig.try_announce(host(1), Announcement { sequence: late, population: 3 }) == :refused(5)
  expect rig.withdraw(host(1), late) == :refused(5)
  expect rig.populations() == [9]

  rig.uptime = 2s
  expect rig.withdraw(host(1), 10) == :withdrawn
  rig.uptime = 3s
  expect rig.try_announce(host(1), Announcement { sequence: 9 }) == :refused(5)
  expect rig.count(Wish {}) == 0
}

test "a host that has lost count is believed once its listing has lapsed" {
  var rig = Rig()
  rig.announce(host(1), Announcement { sequence: 500 })
  rig.uptime = 3m - 1us
  expect rig.try_announce(host(1), Announcement { sequence: 1 }) == :refused(5)
  rig.uptime = 3m
  rig.announce(host(1), Announcement { sequence: 2, population: 4 })
  expect rig.populations() == [4]
}

test "an unlisted world's highest withdrawal counts for three minutes, on one share of the quotas" {
  var rig = Rig(Quotas { worlds: 1, worlds_per_site: 1 })
  expect rig.withdraw(host(1), 5) == :withdrawn
  rig.uptime = 1m
  highest: u64 = each(6, 8)
  expect rig.withdraw(host(1), highest) == :withdrawn
  rig.uptime = 2m
  again: u64 = each(3, 6)
  expect rig.withdraw(host(1), again) == if again == highest { :withdrawn } else { :refused(5) }

  rig.uptime = 4m - 1us
  for _ in 0..2 {  // The first of these brings on a sweep.
    expect rig.try_announce(host(1), Announcement { sequence: 4 }) == :refused(5)
  }

  rig.uptime = 4m
  rig.announce(host(1), Announcement { sequence: 4 })
  expect rig.populations() == [0]
}

test "resending doesn't demote a host, as new announcements of the same population would" {
  var rig = Rig()
  for second in 0..30 {
    rig.uptime = 1s * second
    rig.announce(host(1), Announcement { sequence: 1, population: 10 })
    rig.announce(host(3), Announcement { population: 10 })
  }

  rig.uptime = 30s
  expect rig.try_announce(host(1), Announcement { sequence: 2, population: 31 }) == :accepted(0, 0)
  expect rig.try_announce(host(3), Announcement { population: 31 }) == :accepted(0, 1)
}

test "resending doesn't keep a world shown" {
  var rig = Rig()
  for uptime in [0s, 170s] {
    rig.uptime = uptime
    rig.announce(host(1), Announcement { sequence: 1 })
  }

  rig.uptime = each(180s, 181s)
  expect rig.count(Wish {}) == 0
}

test "a different message with the same sequence is refused" {
  var rig = Rig()
  rig.announce(host(1), Announcement { sequence: 5, population: 10 })
  expect rig.try_announce(host(1), Announcement { sequence: 5, population: 11 }) == :refused(5)
  expect rig.withdraw(host(1), 5) == :refused(5)
  expect rig.populations() == [10]

  for _ in 0..2 { expect rig.withdraw(host(1), 6) == :withdrawn }
  expect rig.try_announce(host(1), Announcement { sequence: 6, population: 10 }) == :refused(5)
  expect rig.count(Wish {}) == 0
}

test "an announcement that differs in any one field isn't a repeat" {
  first = Announcement { sequence: 5, mods: [1, 2], resets: tonight() }
  others = [
    Announcement { ..first, name: "Gotland" },
    Announcement { ..first, description: "PvE" },
    Announcement { ..first, capacity: 99 },
    Announcement { ..first, season: 1 },
    Announcement { ..first, mods: [1] },
    Announcement { ..first, resets: none },
    Announcement { ..first, resets: Resets { ..tonight(), days: 14 } },
    Announcement { ..first, resets: Resets { ..tonight(), zone: "Europe/London" } },
  ]
  var rig = Rig()
  rig.announce(host(1), first)
  for other in others { expect rig.try_announce(host(1), other) == :refused(5) }
  rig.announce(host(1), Announcement { ..first, mods: [2, 1, 2] })
}

test "a repeat gets the present next reset and demotion, whatever its cookie and padding" {
  var rig = Rig()
  expect not rig.report(18h + 30m, 0) and rig.report(18h + 30m, 90)
  rig.uptime = 18h + 59m
  request = Announcement { sequence: 9, population: 90, resets: tonight() }
  expect rig.try_announce(host(1), request) == :accepted(on_wire(19h), 1)

  rig.uptime = 19h + 1m
  padded = concat([Announcement { ..request, cookie: rig.cookie(host(1)) }.bytes(), "padding"])
  expect rig.send(host(1), padded) == :accepted(on_wire(19h + 24h * 7), 0)
}

test "a repeated withdrawal doesn't renew its three minutes, whether or not the world is listed" {
  var rig = Rig()
  if each(false, true) { rig.announce(host(1), Announcement {}) }
  for uptime in [0s, 3m - 1us] {
    rig.uptime = uptime
    expect rig.withdraw(host(1), 6) == :withdrawn
    expect rig.try_announce(host(1), Announcement { sequence: 6 }) == :refused(5)
  }

  rig.uptime = 3m
  rig.announce(host(1), Announcement { sequence: each(u64(2), 6) })
  expect rig.count(Wish {}) == 1
}

test "after its three minutes, the same announcement is a new one" {
  var rig = Rig()
  for uptime in [0s, 3m] {
    rig.uptime = uptime
    rig.announce(host(1), Announcement { sequence: 1 })
  }

  rig.uptime = 6m - 1us
  expect rig.count(Wish {}) == 1
}

test "a refused announcement doesn't use up its sequence" {
  var rig = Rig()
  rig.announce(host(1), Announcement { ..lettered(0), sequence: 5, population: 10 })
  resets = Resets { ..tonight(), zone: "Mars/Base" }
  refused = Announcement { ..lettered(0), sequence: 6, population: 11, resets }
  expect rig.try_announce(host(1), refused) == :refused(4)
  rig.announce(host(1), Announcement { ..lettered(0), sequence: 6, population: 12 })
  expect rig.populations() == [12]
}

test "resending doesn't keep a world's share of the quotas, as a new announcement does" {
  (sequence, answer) = each((u64(1), Answer.accepted(0, 0)), (2, :refused(6)))
  var rig = Rig(Quotas { worlds: 1, worlds_per_site: 500 })
  rig.announce(host(1), Announcement { ..lettered(0), sequence: 1, population: 10 })
  rig.uptime = 170s
  rig.announce(host(1), Announcement { ..lettered(0), sequence, population: 10 })
  rig.uptime = 64m
  expect rig.try_announce(host(3), Announcement { ..lettered(1), population: 10 }) == answer
}
