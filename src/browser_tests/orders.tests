// The orders that a player can ask for, and how a search keeps its own while worlds change.
import ../client { Announcement, Resets, Wish }
import ../rig { Rig, first_mods, host, lettered, new_year, on_wire, once, tonight }

// The worlds go on announcing every 30 seconds.
fn Rig.carry_on(edit self, worlds: [Announcement], duration: Duration) {
  for _ in 0..duration.seconds() / 30 {
    @uptime += 30s
    @announce_all(worlds)
  }
}

fn with_crowds(crowds: [u16]) -> List<Announcement> {
  List.filled_by(crowds.size, at => Announcement { ..lettered(at), population: crowds[at] })
}

test "the liveliest worlds with room come first, and ties go to the first announced" {
  var rig = Rig()
  worlds = with_crowds([5, 60, 197, 60])
  rig.announce_all(worlds)
  rig.carry_on(worlds, each(0s, 2m))
  expect rig.names(Wish { party: 4 }) == "A B D"
  expect rig.names(Wish { party: 4, order: 1 }) == "B D A"
  expect rig.names(Wish { party: 4, order: 1, least: 60 }) == "B D"
  expect rig.names(Wish { party: 4, order: 1, least: 61 }) == ""
  expect rig.names(Wish { party: 3, order: 1 }) == "C B D A"
}

test "the freshest worlds come first, and those that were never reset come last" {
  schedules: List<Resets?> = [
    none,
    Resets { repeat: 2, days: 14, date: (2026, 12, 3) },
    Resets { repeat: 4, date: (2026, 10, 1) },
    Resets { repeat: 1, date: (2027, 1, 6), time: (8, 0) },
    Resets { repeat: 2, days: 7, date: (2027, 1, 8) },
  ]
  worlds = List.filled_by(5, at => Announcement { ..lettered(at), resets: schedules[at] })
  var rig = Rig { ..Rig(), booted: new_year + 24h * 6 + 12h }
  rig.announce_all(worlds)

  since = on_wire(-6h)
  expect rig.names(Wish { order: 2 }) == "D B C A E"
  expect rig.find(Wish { order: 2 }).rows.map(row => row.last_reset)
    == [on_wire(24h * 5 + 7h), since, on_wire(-24h * 28 - 6h), 0, 0]
  expect rig.names(Wish { order: 2, since }) == "D B"
  expect rig.names(Wish { order: 2, since: since + 1 }) == "D"

  rig.carry_on(worlds, 6h + 2m)
  expect rig.names(Wish { order: 2 }) == "C D B A E"
}

test "a search keeps its order while populations change, and a later one goes by the new ones" {
  var rig = Rig()
  var worlds = List.filled_by(100, at => Announcement { population: u16(at), capacity: 200 })
  rig.announce_all(worlds)
  rig.carry_on(worlds, each(0s, 30s, 1m))
  first = rig.find(Wish { order: 1 })
  shown = first.rows.size
  for at in 0..100 {
    worlds[at].population = u16(if at >= 100 - shown { at - 20 } else { at + 20 })
  }

  rig.carry_on(worlds, each(30s, 2m))

  rest = rig.find_all(Wish { order: 1, marker: first.marker })
  expect (first.rows + rest).map(row => row.address) == List.filled_by(100, at => host(99 - at))
  expect rest.map(row => Int(row.population)) == List.filled_by(100 - shown, at => 119 - shown - at)

  rig.carry_on(worlds, 2m)
  expect rig.find_all(Wish { order: 1 }).map(row => row.address)
    == List.filled_by(100, at => at).sorted_by(at => -Int(worlds[at].population)).map(host)
}

test "a world that resets during a search keeps its place, and is first in a later one" {
  var rig = Rig { ..Rig(), uptime: 2h - 10s }
  worlds = List.filled_by(100, at => Announcement {
    resets: Resets {
      ..tonight(),
      days: 1,
      date: (2026, 12, 1),
      time: (u8(2 + at / 6), u8(at % 6 * 10)),
    },
  })

  rig.announce_all(worlds)
  first = rig.find(Wish { order: 2 })
  rig.carry_on(worlds, each(30s, 2m))

  rows = first.rows + rig.find_all(Wish { order: 2, marker: first.marker })
  expect rows.map(row => row.address) == List.filled_by(100, at => host(99 - at))
  expect rows[99].last_reset == on_wire(2h)

  rig.carry_on(worlds, 2m)
  expect rig.find(Wish { order: 2 }).rows[0].address == host(0)
}

test "a reset reaches the order within a minute, though no host announces or the calendar moves" {
  daily = Resets { ..tonight(), days: 1, date: (2026, 12, 1), time: (0, 1) }
  var rig = Rig()
  rig.announce(host(0), Announcement { name: "daily", resets: daily })
  rig.announce(host(1), Announcement {
    name: "once",
    resets: Resets { ..once(31, 12), date: (2026, 12, 31) },
  })

  expect rig.names(Wish { order: 2 }) == "once daily"

  (move, wait, names) = each(
    (0s, 2m + 1us, "daily once"),
    (24h * 9, 1m, "daily once"),
    (-13h, 1m, "daily once"),
    (-1h, 1m, "once daily"),
  )
  rig.booted += move
  rig.uptime += wait
  expect rig.names(Wish { order: 2 }) == names
}

test "a search keeps its order for an hour, while other worlds are forgotten and new ones listed" {
  var rig = Rig()
  large = Announcement { capacity: 200, mods: first_mods(255) }
  for number, population in [u16(50), 10, 30, 20] {
    rig.announce(host(number), Announcement { ..large, population })
  }

  rig.uptime = 30m
  for number, population in [u16(40), 60, 50] {
    rig.announce(host(number + 1), Announcement { ..large, population })
  }

  rig.uptime = 31m + 59s
  first = rig.find(Wish { order: 1 })

  for minute in 32..=91 {
    rig.uptime = 1m * minute + 59s
    for number in 1..5 {
      rig.announce(host(number), Announcement { ..large, population: u16(minute + 13 - number) })
    }
  }

  rows = first.rows + rig.find_all(Wish { order: 1, marker: first.marker })
  expect rig.browser.directory.listings.size == 4
  expect rows.map(row => row.address) == [2, 3, 4, 1].map(host)
}

test "demoted worlds come last, and among themselves in the order that was asked for" {
  var rig = Rig()
  rig.announce_all(with_crowds([10, 50, 30, 5]))
  rig.carry_on(with_crowds([70, 50, 30, 90]), 2m + 30s)
  expect rig.find(Wish { order: 1 }).rows.map(row => (row.name, row.demoted))
    == [("B", 0), ("C", 0), ("D", 1), ("A", 1)]
}

test "the longest query can be paged in order 2, and a marker is good only with the same terms" {
  var rig = Rig()
  required = first_mods(85)
  rig.announce_all(List.filled(100, Announcement { mods: required }))
  expect rig.ask(Wish { order: each(3, 255) }) == :refused(1)

  // One list holds at most 255 ids.
  others = List.filled_by(255, id => u32(1000 + id))
  expect rig.find_all(Wish { order: 2, required, others }).size == 100
  expect rig.ask(Wish { order: 2, required: first_mods(86), others }) == :refused(1)

  wish = Wish { order: 1, marker: rig.find(Wish { order: 1 }).marker }
  expect rig.ask(wish) is :page(_)
  for other in [Wish { ..wish, order: 2 }, Wish { ..wish, least: 1 }, Wish { ..wish, since: 1 }] {
    expect rig.ask(other) == :refused(3)
  }
}
