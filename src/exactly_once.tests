import ./directory { Quotas }

fn host(port: u16) -> Endpoint { Endpoint { address: :v4(0x0a00_0001), port } }

fn at(uptime: Duration) -> Now { Now { uptime, calendar: Moment.epoch() + uptime } }

fn announcement(port: u16, population: u16) -> Change {
  :announce(host(port), World { name: "w", population, capacity: 100 }, Upcoming {}, 0)
}

// The claim would also hold if `times_shown` always returned none.
test "the proof covers a search in which worlds come, go and are demoted" {
  var list = Directory(Quotas { worlds: 9, worlds_per_site: 9 })
  for port in 1..=3 { apply(edit list, announcement(u16(port), 0), at(0s)) }
  one_match = Event.page(Budget { bytes: 24 })
  history: List<(Now, Event)> = [
    (at(1s), one_match),
    (at(2s), :change(announcement(1, 90))),
    (at(3s), :change(:withdraw(host(2), 1))),
    (at(4s), :change(announcement(4, 0))),
    (at(5s), :change(:sweep)),
    (at(6s), one_match),
    (at(7s), one_match),
  ]

  counts =
    [1, 2, 3].map(port => times_shown(list, Query { party: 1 }, 1s, host(u16(port)), history))
  expect counts == [1, none, 1]
}
