// Which reset a player is shown as a world's last.
import ../client { Announcement, Resets, Wish }
import ../rig { Rig, host, lettered, new_year, next_week, on_wire, once, tonight }

test "a reset counts if its host had withdrawn, and not if it was moved beforehand" {
  var rig = Rig()
  for step in 0..=40 {
    rig.uptime = 18h + 45m + 30s * step
    if step < 28 { rig.announce(host(1), Announcement { resets: once(1, 19) }) }
    if step == 28 { rig.close_world(18h + 59m) }
    if step >= 36 { rig.announce(host(1), Announcement { resets: once(8, 19) }) }
    rig.announce(host(2), Announcement { resets: once(if step < 26 { 1 } else { 8 }, 19) })
  }

  expect rig.last_resets() == [on_wire(19h), 0]
}

test "a reset is the next one at its very instant, and the last one just after" {
  var rig = Rig()
  _ = rig.report(19h - each(1m, 0s), 0, Resets { ..tonight(), date: (2026, 12, 25) })
  for (uptime, last) in [(19h, 19h - 24h * 7), (19h + 1us, 19h)] {
    rig.uptime = uptime
    expect rig.find(Wish {}).rows.map(row => (row.last_reset, row.next_reset))
      == [(on_wire(last), on_wire(last + 24h * 7))]
  }
}

test "a reset that came outlasts any new schedule, until the world is forgotten" {
  changed = each(19h - 1m, 19h - 1m + 1us, 19h - 1us, 19h, 19h + 1us, 20h + 2m, 20h + 2m + 1us)
  resets: Resets? = if each(true, false) { next_week() } else { none }
  var rig = Rig()
  _ = rig.report(18h + 59m, 0)
  _ = rig.report(changed, 0, resets)
  _ = rig.report(changed + 1m, 0, resets)
  expect rig.last_resets() == [if 19h - 1m < changed <= 20h + 2m { on_wire(19h) } else { 0 }]
}

test "a date that was already past when it was given counts only while it's in the schedule" {
  var rig = Rig()
  _ = rig.report(9h, 0, once(1, 9, 30))
  for (hour, last) in [(8, 9h + 30m), (10, 10h), (10, 10h), (20, 9h + 30m)] {
    _ = rig.report(10h + 1m, 0, once(1, u8(hour)))
    expect rig.last_resets() == [on_wire(last)]
  }
}

test "a reset that came isn't the last while the calendar is set back before it" {
  var rig = Rig()
  _ = rig.report(18h + 59m, 0)
  _ = rig.report(19h + 1m, 0, next_week())
  rig.booted -= 1m
  expect rig.last_resets() == [0]
  rig.uptime += 1us
  expect rig.last_resets() == [on_wire(19h)]
}

test "a reset that's moved in its last minute still counts, once its time has passed" {
  february = 24h * 31
  var rig = Rig { ..Rig(), booted: new_year + february }
  for (number, uptime, day) in [
    (0, 19h - 10m, 1),
    (1, 19h - 10m, 1),
    (1, 19h - 1m, 8),
    (0, 19h - 1s, 8),
  ] {
    rig.uptime = uptime
    resets = Resets { ..tonight(), date: (2027, 2, u8(day)) }
    rig.announce(host(2 * number + 1), Announcement { ..lettered(number), resets })
  }

  expect rig.find(Wish {}).rows.map(row => (row.last_reset, row.next_reset))
    == List.filled(2, (u64(0), on_wire(february + 24h * 7 + 19h)))

  rig.uptime = 19h + 1s
  expect rig.last_resets() == [on_wire(february + 19h), 0]
  expect rig.names(Wish { since: on_wire(february + 18h) }) == "A"
}

test "a reset that's cancelled in its last minute leaves the one before it until its time" {
  var rig = Rig()
  _ = rig.report(17h + 50m, 10, once(1, 18))
  _ = rig.report(18h + 10m, 10, once(1, 19))
  for uptime in [19h - 30s, 19h - 10s] { _ = rig.report(uptime, 10, none) }
  rig.uptime = 19h - 5s
  expect rig.last_resets() == [on_wire(18h)]
  rig.uptime = 19h + 1s
  expect rig.last_resets() == [on_wire(19h)]
  _ = rig.report(19h + 20s, 10, none)
  expect rig.last_resets() == [on_wire(19h)]
}

test "a late move outlasts setting the calendar back, unless the reset is then cancelled in time" {
  is_put_back = each(false, true)
  var rig = Rig()
  _ = rig.report(18h + 50m, 0)
  _ = rig.report(19h - 1s, 0, none)
  rig.booted -= 5m
  if is_put_back { _ = rig.report(19h, 0) }
  for uptime in [19h + 1m, 19h + 6m] { _ = rig.report(uptime, 0, none) }
  expect rig.last_resets() == [if is_put_back { 0 } else { on_wire(19h) }]
}

test "a reset that was moved in its last minute reaches the order, though its host is silent" {
  var rig = Rig { ..Rig(), uptime: 19h - 1m }
  rig.announce(host(0), Announcement { resets: once(1, 18) })
  _ = rig.report(19h - 1m, 0)
  _ = rig.report(19h - 1s, 0, next_week())
  rig.uptime = 19h + 1m
  expect rig.find(Wish { order: 2 }).rows.map(row => row.address) == [host(1), host(0)]
}

test "a reset that's cancelled in its last minute is the last one, but excuses no fall" {
  var rig = Rig { ..Rig(), uptime: 18h + 58m }
  a = Announcement { ..lettered(0), population: 90, resets: once(1, 19) }
  b = Announcement { ..a, name: "B" }
  rig.announce(host(1), a)
  rig.announce(host(3), b)
  rig.uptime = 19h - 30s
  rig.announce(host(1), Announcement { ..a, resets: none })
  rig.announce(host(3), b)

  rig.uptime = 19h + 10s
  expect rig.try_announce(host(1), lettered(0)) == :accepted(0, 1)
  expect rig.try_announce(host(3), lettered(1)) == :accepted(0, 0)
  rig.uptime += 1s
  expect rig.names(Wish {}) == "B A" and rig.last_resets() == [on_wire(19h), on_wire(19h)]
}
