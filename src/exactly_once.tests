import ./client { Announcement, Wish }
import ./query { Order }
import ./quotas { Quotas }
import ./rig { Rig, Sent, first_mods, host }

const visitor = Endpoint { address: :v4(1), port: 1 }

fn page_filler(population: u16 = 0) -> Announcement {
  Announcement { population, mods: first_mods(255) }
}

// Returns the next marker. The player is challenged before every page.
fn Rig.next_page(edit self, wish: Wish) -> List<u8> {
  :challenge(cookie) = @send(visitor, wish.bytes()) else panic("there was no challenge")
  @send(visitor, Wish { ..wish, cookie }.bytes()).results().marker
}

fn Rig.sent(self) -> List<Sent> { @recording else panic("it isn't recording") }

// The claims would also hold if `page_through` never finished a search.
test "the proof covers a search in which worlds come, go, lapse and are demoted" {
  var rig = Rig { ..Rig(Quotas { worlds: 9, worlds_per_site: 9 }), recording: [] }
  empty = copy rig.browser
  order = each(Order.all)
  var wish = Wish { order: u8(Int(order)) }
  for number in 1..=4 { rig.announce(host(number), page_filler()) }
  wish.marker = rig.next_page(wish)

  rig.announce(host(1), page_filler(population: 90))
  _ = rig.withdraw(host(2))
  _ = rig.next_page(wish)
  lost = rig.sent().size - 1  // The reply to that one is lost.
  wish.marker = rig.next_page(wish)

  rig.uptime = 1h  // They have all lapsed, and a sweep is due.
  for number in [5, 4, 3, 1] { rig.announce(host(number), page_filler()) }
  while not wish.marker.is_empty() { wish.marker = rig.next_page(wish) }

  var history = List<Arrival>()
  for at, Sent { sender, datagram, now } in rig.sent() {
    history.push(Arrival {
      sender,
      datagram,
      now,
      reaches_player: sender == visitor and at != lost,
    })
  }

  number = each(1, 2, 3, 4, 5)
  terms = wish.bytes()[17..42]
  player = Player { query: Query { party: 1, order }, terms, began: 0s, watched: host(number) }
  (ending, seen) = page_through(empty, player, history)
  expect seen.matches.map(found => found.address) == [1, 3, 4, 5].map(host)
  expect ending == :last_page and seen.kept_matching == (number is 1 | 3 | 4)
}
