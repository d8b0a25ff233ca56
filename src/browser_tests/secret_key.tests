// The server's key doesn't show in its replies.
import ../browser { Browser }
import ../client { Announcement, Answer, Resets, Wish }
import ../quotas { Quotas }
import ../rig { Rig, first_mods, host }
import ../seals { Sealer }

// Returns the replies to one request of each sort, without their cookies and seals.
fn replies_under(key: [u8; 16]) -> List<Answer> {
  quotas = Quotas { worlds: 2, worlds_per_site: 1 }
  var rig = Rig { browser: Browser(Sealer(key), quotas) }, answers = List<Answer>()
  large = Announcement { sequence: 1, mods: first_mods(255) }
  lost = Announcement { sequence: 1, resets: Resets { repeat: 1, date: (2027, 1, 7), zone: "Mu" } }
  for (number, sent) in [
    (0, large),
    (2, large),
    (1, large),
    (3, large),
    (0, Announcement {}),
    (0, lost),
  ] {
    answers.push(
      rig.send(host(number), Announcement { ..sent, cookie: rig.cookie(host(number)) }.bytes())
    )
  }

  expect rig.send(host(3), client.withdrawal(rig.cookie(host(1)), 2))
    == :challenge(rig.cookie(host(3)))
  expect rig.send(host(3), Wish {}.bytes()) == :challenge(rig.cookie(host(3)))
  for wish in [Wish { party: 0 }, Wish { padded_size: 1199 }] { answers.push(rig.ask(wish)) }
  var first = rig.find(Wish {})
  answers.push(rig.ask(Wish { marker: first.marker }))
  first.marker.truncate(25)
  answers.push(:page(first))
  answers.push(rig.ask(Wish { marker: concat([first.marker, [0; 8]]) }))
  answers.push(rig.send(host(0), client.withdrawal(rig.cookie(host(0)), 2)))
  answers
}

test "apart from the sender's cookie and a marker's seal, no reply depends on the key" (
  key: [u8; 16],
) {
  expect replies_under(key) == replies_under([7; 16])
}
