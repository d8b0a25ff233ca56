// Each field of a packet keeps its whole value, and a damaged one does no harm.
import addr { Endpoint }
import ../client { Announcement, Resets, Wish }
import ../rig { Rig, first_mods, host, new_year }

test "a damaged request gets a well-formed reply or none" (edits: List<(u8, u8)>, cut: u8?) {
  var rig = Rig()
  resets = Resets { repeat: 2, date: (2027, 1, 7) }
  cookie = rig.cookie(host(1))
  announcement = Announcement { cookie, description: "på", mods: [1, 2], resets }
  for request in [announcement.bytes(), Wish { cookie, required: [1], others: [3] }.bytes()] {
    var damaged = copy request
    for (at, byte) in edits { damaged[9 + at % 69] = byte }
    if cut is some(size) { damaged.truncate(size) }
    _ = rig.send(host(1), damaged)
  }

  _ = rig.find(Wish {})
}

// ## Large values
// Each of these numbers would be taken for another if it lost its high bytes.

test "a large party needs room for all of it" {
  party: u16 = each(255, 256, 257, 0x8000, 65_000)
  var rig = Rig()
  rig.announce(host(1), Announcement { name: "tight", population: 301, capacity: party + 300 })
  rig.announce(host(2), Announcement { name: "roomy", population: 300, capacity: party + 300 })
  expect rig.find(Wish { party }).names() == ["roomy"]
}

test "a world comes back as it was announced" (address: Endpoint, population: u16, mods: [u32; 3]) {
  var rig = Rig()
  rig.announce(address, Announcement { population, capacity: 65_535, mods: mods.list() })
  rows = rig.find(Wish {}).rows
  expect rows.size == if population < 65_535 { 1 } else { 0 }
  for row in rows {
    expect (row.address, row.population, row.capacity) == (address, population, 65_535)
    expect Set.of(row.mods) == Set.of(mods) and row.mods.is_sorted()
  }
}

test "every byte of a match is in its place" {
  var rig = Rig()
  address = Endpoint {
    address: each(addr.Addr.v4(0xc0a8_0102), :v6(0xfd01_0203_0405_0607, 0x8809_0a0b_0c0d_0e0f)),
    port: 0xd1d2,
  }

  mods: List<u32> = [0x0102_0304, 0xf1f2_f3f4]
  resets = Resets { repeat: 1, date: (9998, 12, 31), time: (23, 59), zone: "UTC" }
  rig.announce(address, Announcement { population: 0x8182, capacity: 0x9192, mods, resets })
  [row] = rig.find(Wish {}).rows else panic("expected one match")
  expect (row.address, row.population, row.capacity) == (address, 0x8182, 0x9192)
  expect row.mods == mods and row.next_reset == 253_370_764_740
}

test "mods that differ only in a high bit are different mods" {
  other: u32 = 5 + (1 << each(8, 16, 24, 31))
  var rig = Rig()
  rig.announce(host(1), Announcement { mods: [5] })
  expect rig.count(Wish { required: [other] }) == 0
  expect rig.count(Wish { others: [other] }) == 1
  expect rig.count(Wish { others_rule: 1, others: [other] }) == 0
}

test "a date after 2106, and a long gap between resets, keep their high bytes" {
  var rig = Rig()
  resets = Resets { repeat: 2, days: 40_000, date: (2026, 12, 31), time: (0, 0), zone: "UTC" }
  rig.announce(host(1), Announcement { resets })
  reset = u64(new_year.seconds() + 39_999 * 86_400)
  expect rig.count(Wish { until: reset }) == 1 and rig.count(Wish { until: reset + 1 }) == 0
}

test "a large sequence overtakes a small one" {
  sequence: u64 = 1 << each(8, 16, 32, 63)
  var rig = Rig()
  cookie = rig.cookie(host(1))
  rig.announce(host(1), Announcement { sequence })
  expect rig.send(host(1), client.withdrawal(cookie, sequence - 1)) == :refused(5)
  expect rig.send(host(1), client.withdrawal(cookie, sequence + 1)) == :withdrawn
  expect rig.send(host(1), Announcement { cookie, sequence }.bytes()) == :refused(5)
}

test "a marker still works after years of uptime, and is refused with any bit changed" {
  var rig = Rig()
  rig.uptime = 24h * 4000
  for number in 0..2 {
    rig.announce(host(number), Announcement { mods: first_mods(255) })
  }

  marker = rig.find(Wish {}).marker
  expect rig.find(Wish { marker }).rows.map(row => row.address) == [host(1)]
  for bit in 0..8 * marker.size {
    var damaged = copy marker
    damaged[bit / 8] ^= 1 << (bit % 8)
    expect rig.ask(Wish { marker: damaged }) == :refused(3)
  }
}
