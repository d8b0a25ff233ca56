// How much a page holds, and how a search goes on from one to the next.
import ../client { Announcement, Wish }
import ../quotas { Quotas }
import ../rig { Rig, first_mods, host }

test "the largest world fits in the reply to the smallest query" {
  var rig = Rig()
  largest = Announcement { name: "å".repeat(32), mods: first_mods(255) }
  for number in [0, 2] { rig.announce(host(number), largest) }
  first = rig.find(Wish {})
  second = rig.find(Wish { marker: first.marker })
  expect (first.rows + second.rows).map(row => row.address) == [host(0), host(2)]
  expect first.rows[0].mods == largest.mods
}

test "every size of padding gets a page that fits, and is nearly full" {
  var rig = Rig()
  for number in 0..70 {
    rig.announce(host(2 * number + 1), Announcement { name: "w" })
  }

  for padded_size in 1200..=1472 {
    expect rig.find(Wish { padded_size }).rows.size == (padded_size - 44) / 33
  }
}

test "the work for a page counts each world's mods, even if none of the worlds matches" {
  (worlds, banned) = each((299, 1), (99, 255))  // A longer list takes longer to look a mod up in.
  var rig = Rig(Quotas { worlds: 300, worlds_per_site: 300 })
  for number in 0..worlds {
    rig.announce(host(number), Announcement { mods: first_mods(255) })
  }

  rig.announce(host(worlds), Announcement { name: "plain" })

  wish = Wish { others: List.filled_by(banned, id => u32(254 + id)) }
  first = rig.find(wish)
  expect first.rows.is_empty()
  expect rig.find(Wish { ..wish, marker: first.marker }).names() == ["plain"]
}

test "a search goes on after a challenge, at another address or once its cookie has expired" {
  (player, pause) = each((host(201), 0s), (host(200), 20m))
  var rig = Rig()
  for number in 0..100 { rig.announce(host(number), Announcement {}) }
  var page = rig.ask_from(host(200), Wish {}).results()
  var rows = copy page.rows
  outdated = Wish { cookie: each(0, rig.cookie(host(200))), marker: page.marker }

  rig.uptime += pause
  for number in 0..100 { rig.announce(host(number), Announcement {}) }
  :challenge(cookie) = rig.send(player, outdated.bytes()) else panic("there was no challenge")
  while not page.marker.is_empty() {
    page = rig.send(player, Wish { cookie, marker: page.marker }.bytes()).results()
    rows.extend(page.rows)
  }

  expect rows.map(row => row.address) == List.filled_by(100, host)
}

test "a marker can be used again, and with other padding" {
  var rig = Rig()
  hosts = List.filled_by(100, number => host(2 * number + 1))
  for address in hosts {
    rig.announce(address, Announcement { name: "w", population: 10, capacity: 200 })
  }

  first = rig.find(Wish {})
  second = rig.find(Wish { marker: first.marker })
  longer = rig.find(Wish { marker: first.marker, padded_size: 1472 })
  last = rig.find(Wish { marker: longer.marker })
  for (page, from, to) in [(first, 0, 35), (second, 35, 70), (longer, 35, 78), (last, 78, 100)] {
    expect page.rows.map(row => row.address) == hosts[from..to]
  }

  expect last.marker.is_empty()
}

test "a world that's over its capacity is accepted, and is shown in its place once it has room" {
  var rig = Rig()
  rig.announce(host(1), Announcement { name: "A", population: 45, capacity: 40 })
  rig.announce(host(3), Announcement { name: "B", population: 10, capacity: 200 })
  expect rig.names(Wish {}) == "B"
  rig.announce(host(1), Announcement { name: "A", population: 39, capacity: 40 })
  expect rig.names(Wish {}) == "A B" and rig.names(Wish { party: 2 }) == "B"
}
