import ./client { Announcement, Wish }
import ./directory { Quotas }
import ./query { Order }
import ./seals { Sealer }

const visitor = Endpoint { address: :v4(1), port: 1 }

fn host(port: u16) -> Endpoint { Endpoint { address: :v4(0x0a00_0001), port } }

// It writes down what it sends to a Browser, so that `page_through` can play that again.
type Recorder { browser: Browser, history: List<Arrival> = [], uptime: Duration = 0s, order: u8 }

fn Recorder.send(
  edit self,
  sender: Endpoint,
  datagram: [u8],
  reaches_player: Bool = false,
) -> client.Answer {
  now = Now { uptime: @uptime, calendar: Moment.epoch() + @uptime }
  @history.push(Arrival { sender, datagram, now, reaches_player })
  _ = @browser.keep_time(now)
  client.read_answer(@browser.answer(sender, datagram, now) else [])
}

fn Recorder.cookie(self, port: u16) -> u64 { @browser.sealer.cookie(host(port), @uptime) }

fn Recorder.sequence(self) -> u64 { u64(@history.size) }

// Each of these worlds fills a page.
fn Recorder.announce(edit self, port: u16, population: u16 = 0) {
  mods = List.filled_by(255, id => u32(id))
  announcement = Announcement { cookie: @cookie(port), sequence: @sequence(), population, mods }
  expect @send(host(port), announcement.bytes()) is :accepted(..)
}

// The player is challenged before every page.
fn Recorder.next_page(edit self, marker: [u8], reaches_player: Bool = true) -> List<u8> {
  answer = @send(visitor, Wish { order: @order, marker }.bytes(), reaches_player: true)
  :challenge(cookie) = answer else panic("there was no challenge")
  @send(visitor, Wish { cookie, order: @order, marker }.bytes(), reaches_player).results().marker
}

// The claims would also hold if `page_through` never finished a search.
test "the proof covers a search in which worlds come, go, lapse and are demoted" {
  empty = Browser(Sealer([7; 16]), Quotas { worlds: 9, worlds_per_site: 9 })
  order = each(Order.all)
  var recorder = Recorder { browser: copy empty, order: u8(Int(order)) }
  for port in 1..=4 { recorder.announce(u16(port)) }
  var marker = recorder.next_page([])

  recorder.announce(1, population: 90)
  _ = recorder.send(host(2), client.withdrawal(recorder.cookie(2), recorder.sequence()))
  _ = recorder.next_page(marker, reaches_player: false)  // The reply to this one is lost.
  marker = recorder.next_page(marker)

  recorder.uptime = 1h  // They have all lapsed, and a sweep is due.
  for port in [5, 4, 3, 1] { recorder.announce(u16(port)) }
  while not marker.is_empty() { marker = recorder.next_page(marker) }

  port: u16 = each(1, 2, 3, 4, 5)
  terms = Wish { order: recorder.order }.bytes()[17..42]
  player = Player { query: Query { party: 1, order }, terms, began: 0s, watched: host(port) }
  (ending, seen) = page_through(empty, player, recorder.history)
  expect seen.matches.map(found => found.address.port) == [1, 3, 4, 5]
  expect ending == :last_page and seen.kept_matching == (port is 1 | 3 | 4)
}
