// A world's allowance of announcements.
import ../client { Announcement, Answer, Resets, Wish }
import ../rig { Rig, described, host, lettered, tonight }

test "a burst of announcements is cut short, and stops neither a neighbor nor a withdrawal" {
  (gap, accepted, latest) = each((0s, 50, 50), (9ms, 58, 90))
  var rig = Rig(), answers = List<Answer>()
  for number in 1..=100 {
    rig.uptime += gap
    answers.push(rig.try_announce(host(1), described(0, "{number}")))
  }

  expect answers[..50].all(answer => answer == :accepted(0, 0))
  expect answers.count(answer => answer == :refused(8)) == 100 - accepted
  expect answers.find_last_where(answer => answer is :accepted(..)) == latest - 1
  expect rig.descriptions() == ["{latest}"]

  rig.announce(host(3), lettered(1))
  expect rig.withdraw(host(1)) == :withdrawn and rig.names(Wish {}) == "B"
  rig.uptime += 1s
  rig.announce(host(1), described(0, ""))
  expect rig.names(Wish {}) == "A B"
}

test "resending an announcement that was over the allowance is a new try" {
  requests =
    List.filled_by(51, at => Announcement { ..described(0, "{at + 1}"), sequence: u64(at + 1) })
  var rig = Rig()
  for request in requests[..50] { rig.announce(host(1), request) }
  expect rig.try_announce(host(1), requests[50]) == :refused(8)

  rig.uptime = 1s
  rig.announce(host(1), requests[50])
  expect rig.descriptions() == ["51"]
  expect rig.try_announce(host(1), requests[49]) == :refused(5)
}

type Sending = fresh | repeated | late | unknown_zone | withdrawal

// Whether one more would keep every stretch of time within 50, and 10 for each second.
fn model_allows(accepted: [Duration], uptime: Duration) -> Bool {
  for at, start in accepted {
    if 100ms * (accepted.size - at + 1 - 50) > uptime - start { return false }
  }

  true
}

test "whatever a host sends, only its accepted announcements count against its allowance" (
  bursts: List<(u8, Sending, u8)>,
) {
  var rig = Rig(), accepted: List<Duration> = [0s]
  var latest: Announcement? = Announcement { sequence: 1 }, sequence = rig.next_sequence()
  rig.announce(host(1), Announcement { sequence })
  for (pause, sending, count) in bursts + [(u8(0), Sending.fresh, u8(51))] {
    rig.uptime += 25ms * pause
    if rig.uptime >= 3m { break }  // After that, an old sequence could count as a new one.
    for _ in 0..count {
      match sending {
        :fresh => {
          fresh = Announcement { sequence: rig.next_sequence(), description: "{accepted.size}" }
          if model_allows(accepted, rig.uptime) {
            rig.announce(host(1), fresh)
            accepted.push(rig.uptime)
            latest = fresh
            sequence = rig.sequence
          } else {
            expect rig.try_announce(host(1), fresh) == :refused(8)
          }
        }
        :repeated => if latest is some(announcement) {
          rig.announce(host(1), announcement)
        } else {
          expect rig.withdraw(host(1), sequence) == :withdrawn
        }
        :late => expect rig.try_announce(host(1), Announcement { sequence: 0 }) == :refused(5)
        :unknown_zone => {
          lost = Announcement { resets: Resets { ..tonight(), zone: "Mu" } }
          code: u8 = if model_allows(accepted, rig.uptime) { 4 } else { 8 }
          expect rig.try_announce(host(1), lost) == :refused(code)
        }
        :withdrawal => {
          expect rig.withdraw(host(1)) == :withdrawn
          latest = none
          sequence = rig.sequence
        }
      }
    }

    expect rig.descriptions().first() == latest?.description
  }
}
