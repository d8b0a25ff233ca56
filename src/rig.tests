// A Rig sends real packets straight to a Browser, so a test can choose any address and time.
import addr { Endpoint }
import ./browser { Browser }
import ./client { Announcement, Answer, Resets, Wish }
import ./now { Now }
import ./quotas { Quotas }
import ./seals { Sealer }

// ## Times and schedules
// A rig starts at midnight on the new year, so its uptime is also the time of day.

pub const new_year = Moment.from_seconds(1_798_761_600)  // 2027-01-01T00:00:00Z

// The time in a packet, for that long after the new year.
pub fn on_wire(offset: Duration) -> u64 { u64((new_year + offset).seconds()) }

pub fn tonight() -> Resets {
  Resets { repeat: 2, date: (2027, 1, 1), time: (19, 0), zone: "UTC" }
}

pub fn next_week() -> Resets { Resets { ..tonight(), date: (2027, 1, 8) } }

pub fn once(day: u8, hour: u8, minute: u8 = 0) -> Resets {
  Resets { repeat: 1, date: (2027, 1, day), time: (hour, minute), zone: "UTC" }
}

// ## Hosts and their worlds

// The even numbers share an IPv6 address, and the odd ones an IPv4 address.
pub fn host(number: Int) -> Endpoint {
  address = if number % 2 == 0 { addr.Addr.v6(0x2001_0db8 << 32, 5) } else { :v4(0x0a00_0001) }
  Endpoint { address, port: u16(7000 + number) }
}

pub fn first_mods(count: Int) -> List<u32> { List.filled_by(count, id => u32(id)) }

pub fn lettered(number: Int) -> Announcement {
  Announcement { name: "ABCDE"[number..number + 1], capacity: 200 }
}

pub fn described(number: Int, description: Str, population: u16 = 10) -> Announcement {
  Announcement { ..lettered(number), description, population }
}

// ## The rig

pub data Sent { sender: Endpoint, datagram: List<u8>, now: Now }

// `booted` is what the calendar would have shown at an uptime of 0.
pub data Rig {
  browser: Browser,
  uptime: Duration = 0s,
  booted: Moment = new_year,
  players: u32 = 0,
  sequence: u64 = 0,
  recording: List<Sent>? = none,  // If a test starts one, it gets every datagram.
}

pub fn Rig.new(quotas: Quotas = Quotas { worlds: 100, worlds_per_site: 100 }) -> Rig {
  Rig { browser: Browser(Sealer([7; 16]), quotas) }
}

pub fn Rig.send(edit self, sender: Endpoint, datagram: [u8]) -> Answer {
  now = Now { uptime: @uptime, calendar: @booted + @uptime }
  if edit @recording is some(sent) { sent.push(Sent { sender, datagram, now }) }
  _ = @browser.keep_time(now)
  reply = @browser.answer(sender, datagram, now) else []
  expect reply.size <= datagram.size
  client.read_answer(reply)
}

pub fn Rig.cookie(self, host: Endpoint) -> u64 { @browser.sealer.cookie(host, @uptime) }

// ## Playing a host

pub fn Rig.next_sequence(edit self) -> u64 {
  @sequence += 1
  @sequence
}

pub fn Rig.try_announce(edit self, host: Endpoint, announcement: Announcement) -> Answer {
  sequence = announcement.sequence else @next_sequence()
  @send(host, Announcement { ..announcement, cookie: @cookie(host), sequence }.bytes())
}

pub fn Rig.withdraw(edit self, host: Endpoint, sequence: u64? = none) -> Answer {
  number = sequence else @next_sequence()
  @send(host, client.withdrawal(@cookie(host), number))
}

pub fn Rig.announce(edit self, host: Endpoint, announcement: Announcement) {
  expect @try_announce(host, announcement) is :accepted(..)
}

pub fn Rig.announce_all(edit self, worlds: [Announcement]) {
  for number, world in worlds { @announce(host(number), world) }
}

// Announces the one world at that uptime, and returns whether it's then demoted.
pub fn Rig.report(
  edit self,
  uptime: Duration,
  population: Int,
  resets: Resets? = tonight(),
) -> Bool {
  @uptime = uptime
  announcement = Announcement { population: u16(population), resets }
  :accepted(_, demoted) = @try_announce(host(1), announcement) else panic("it wasn't accepted")
  demoted == 1
}

pub fn Rig.close_world(edit self, uptime: Duration) {
  @uptime = uptime
  expect @withdraw(host(1)) == :withdrawn
}

// ## Playing a player

pub fn Rig.ask_from(edit self, player: Endpoint, wish: Wish) -> Answer {
  @send(player, Wish { ..wish, cookie: @cookie(player) }.bytes())
}

// Each page is asked for from a new address, which a server without sessions can't mind.
pub fn Rig.ask(edit self, wish: Wish) -> Answer {
  @players += 1
  @ask_from(Endpoint { address: :v4(@players), port: 1 }, wish)
}

pub fn Rig.find(edit self, wish: Wish) -> client.Results { @ask(wish).results() }

pub fn Rig.count(edit self, wish: Wish) -> Int { @find(wish).rows.size }

pub fn Rig.last_resets(edit self) -> List<u64> { @find(Wish {}).rows.map(row => row.last_reset) }

// Returns the rest of a search, from its marker on.
pub fn Rig.find_all(edit self, wish: Wish) -> List<client.Row> {
  var page = @find(wish)
  var rows = copy page.rows
  while not page.marker.is_empty() {
    page = @find(Wish { ..wish, marker: page.marker })
    rows.extend(page.rows)
  }

  rows
}

pub fn Rig.names(edit self, wish: Wish) -> Text { @find_all(wish).map(row => row.name).join(" ") }

pub fn Rig.descriptions(edit self, wish: Wish = Wish {}) -> List<Text> {
  @find_all(wish).map(row => row.description)
}
