// What players are shown once the server's calendar has been set back or forward.
import ../client { Announcement, Resets, Wish }
import ../rig { Rig, host, new_year }

test "wherever the calendar is moved, a world is shown as it would be if it had just announced" (
  moves_in_hours: List<i16>,
) {
  repeat: u8 = each(1, 2, 3, 4, 5)
  stay = each(0s, 12h)
  announcement = Announcement { resets: Resets { repeat, days: 1, date: (2026, 12, 25) } }
  var rig = Rig()
  rig.announce(host(1), announcement)
  for hours in moves_in_hours {
    rig.booted = new_year + 1h * hours
    var fresh = Rig { ..Rig(), booted: rig.booted, players: rig.players }
    fresh.announce(host(1), announcement)
    wish = Wish { until: u64((rig.booted + stay).seconds()) }
    expect rig.find(wish).rows == fresh.find(wish).rows
  }
}

test "after the calendar is set back, a page works out only a few resets, and misses no world" {
  var rig = Rig()
  resets = Resets { repeat: 2, date: (2027, 1, 7) }
  for number in 0..30 {
    rig.announce(host(number), Announcement { name: "w", resets })
  }

  expect rig.count(Wish { padded_size: 1230 }) == 30

  rig.booted -= 1h
  first = rig.find(Wish {})
  expect (first.rows.size, rig.count(Wish { marker: first.marker })) == (20, 10)
}
