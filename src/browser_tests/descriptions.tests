// Which descriptions are accepted, and how one is cut to fit a reply.
import ../client { Announcement, Wish }
import ../rig { Rig, described, first_mods, host }

test "a match has its world's description, which may be empty" {
  rules = "PvE på svenska. Inga räder före 18:00."
  var rig = Rig()
  rig.announce_all([described(0, rules), described(1, "")])
  expect rig.names(Wish {}) == "A B" and rig.descriptions() == [rules, ""]
}

test "a description may have 200 bytes, and a longer one changes nothing" {
  longest = "å".repeat(100)
  var rig = Rig()
  rig.announce(host(0), described(0, longest))
  expect rig.descriptions() == [longest]

  expect rig.try_announce(host(0), described(0, longest + "a", population: 15)) == :refused(1)
  expect rig.find(Wish {}).rows.map(row => (row.population, row.description)) == [(10, longest)]
}

test "a description with a control character or a direction mark is refused" {
  controls = "\u{0}\t\n\r\u{1b}\u{7f}\u{85}\u{9b}\u{2028}\u{2029}"
  marks = "\u{61c}\u{200e}\u{200f}\u{202a}\u{202e}\u{2066}\u{2069}"
  var rig = Rig()
  for bad in (controls + marks).chars {
    expect rig.try_announce(host(0), described(0, "No{bad}raids")) == :refused(1)
  }

  expect rig.count(Wish {}) == 0
}

test "a description that isn't UTF-8 is refused" {
  // The others are half a character, an overlong line feed and a surrogate.
  bad: List<u8> = each([0xff], [0xc3], [0xc0, 0x8a], [0xed, 0xa0, 0x80])
  var rig = Rig()
  valid = Announcement { ..described(0, "?".repeat(bad.size)), cookie: rig.cookie(host(0)) }.bytes()
  at = valid.find_last('?') else panic("there's no description")
  expect rig.send(host(0), concat([valid[..at + 1 - bad.size], bad, valid[at + 1..]]))
    == :refused(1)
  expect rig.count(Wish {}) == 0
  expect rig.send(host(0), valid) is :accepted(..)
}

test "each accepted announcement replaces the description, and a late one doesn't" {
  var rig = Rig()
  rig.announce(host(0), Announcement { ..described(0, "Old rules"), sequence: 5 })
  rig.announce(host(0), Announcement { ..described(0, "New rules"), sequence: 7 })
  late = Announcement { ..described(0, "Late"), sequence: 6 }
  expect rig.try_announce(host(0), late) == :refused(5)
  expect rig.descriptions() == ["New rules"]

  rig.announce(host(0), Announcement { ..described(0, ""), sequence: 8 })
  expect rig.descriptions() == [""]
}

test "a new description neither moves a world nor demotes it" {
  var rig = Rig()
  rig.announce_all([described(0, "One", 5), described(1, "Two", 60), described(2, "Three", 30)])
  rig.announce(host(0), described(0, "Four", 5))
  expect rig.descriptions() == ["Four", "Two", "Three"]
  expect rig.descriptions(Wish { order: 1 }) == ["Two", "Three", "Four"]
  expect rig.find(Wish {}).rows.all(row => row.demoted == 0)
}

fn largest_with(description: Str) -> Announcement {
  Announcement { name: "å".repeat(32), description, population: 10, mods: first_mods(255) }
}

fn cut(letter: Str, count: Int) -> Text { letter.repeat(count) + "…" }

test "worlds that are too large for a reply are cut, and hold up no search" {
  order: u8 = each(0, 1, 2)
  whole = "å".repeat(100)
  var rig = Rig()
  large = largest_with(whole)
  rig.announce_all([large, described(1, whole), described(2, whole), large, large])
  rows = rig.find_all(Wish { order })
  expect rows.map(row => row.address) == List.filled_by(5, host)
  expect rows[0].name == large.name and rows[0].mods == large.mods

  // The fourth has a shorter address, and the last page has no marker.
  expect rows.map(row => row.description)
    == [cut("å", 12), whole, whole, cut("å", 18), cut("å", 29)]
  expect rig.descriptions(Wish { order, padded_size: 1372 }) == List.filled(5, whole)
}

test "with any padding, a description keeps every whole character that fits" {
  letter = each("a", "å", "€", "🌲")
  whole = letter.repeat(200 / letter.size)
  var rig = Rig()
  for number in [0, 2] { rig.announce(host(number), largest_with(whole)) }
  for padded_size in 1200..=1472 {
    // Without their descriptions, the two pages take this many bytes.
    rooms = [1172, 1139].map(rest => padded_size - rest)
    expect rig.descriptions(Wish { padded_size }) == rooms.map(room => if room >= whole.size {
      whole
    } else {
      cut(letter, (room - 3) / letter.size)
    })
  }
}

test "a description that's cut ends in an ellipsis" {
  rules = "Raids and PvP are allowed on this server only on Saturdays after 18:00."
  var rig = Rig()
  rig.announce(host(1), largest_with(rules))
  rig.announce(host(3), described(1, ""))
  (padded_size, shown) = each(
    (1200, "Raids and PvP are allowed on this ser…"),
    (1230, "Raids and PvP are allowed on this server only on Saturdays after 18…"),
    (1231, rules),
  )
  expect rig.find(Wish { padded_size }).rows[0].description == shown

  rig.announce(host(1), largest_with("å".repeat(100)))
  expect rig.find(Wish {}).rows[0].description == "å".repeat(18) + "…"
}

test "no description is cut for a world with up to 212 mods" {
  (mods, size) = each((212, 200), (213, 196))
  var rig = Rig()
  world = Announcement { ..largest_with("a".repeat(200)), mods: first_mods(mods) }
  rig.announce_all([world, world])
  expect rig.descriptions()[0].size == size
}
