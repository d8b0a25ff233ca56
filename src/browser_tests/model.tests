// Compares searches and last resets with a model that's written from the spec's words.
import addr { Endpoint }
import random
import ../client { Announcement, Resets, Wish }
import ../rig { Rig, first_mods, host, new_year, on_wire, tonight }

data Heard { announcement: Announcement, at: Duration }

// Every resetting host here resets daily in UTC.
fn model_reset(announcement: Announcement, uptime: Duration) -> Int {
  (hour, minute) = announcement.resets?.time else return 0
  var reset = new_year + 1h * hour + 1m * minute
  while reset < new_year + uptime { reset += 24h }
  reset.seconds()
}

// `history` is every announcement that a world has made.
fn model_last_reset(history: [Heard], uptime: Duration) -> Int {
  var last = 0
  for number, heard in history {
    (hour, minute) = heard.announcement.resets?.time else continue
    replaced = history.get(number + 1)?.at
    for day in -1..=1 {
      reset = 24h * day + 1h * hour + 1m * minute
      counts = replaced is not some(end) or heard.at <= reset < end + 1m
      if counts and reset < uptime { last = max(last, (new_year + reset).seconds()) }
    }
  }

  last
}

// Returns the values that a search may rank a world by, of which the highest comes first.
fn model_values(history: [Heard], order: u8, began: Duration) -> List<Int> {
  var moments = List<(Int, Duration)>()
  if history[0].at >= began { moments.push((0, history[0].at)) }
  for number, heard in history {
    from = max(heard.at, began - 1m)
    to = min(history.get(number + 1)?.at else began, began)
    if from <= to { moments.extend([(number, from), (number, to)]) }
  }

  moments.map(((number, uptime)) => match order {
    0 => 0
    1 => Int(history[number].announcement.population)
    else => model_last_reset(history[..number + 1], uptime)
  })
}

// Whether there's a choice of those values that puts the rows in order.
fn model_is_in_order(
  rows: [client.Row],
  histories: Map<Endpoint, List<Heard>>,
  order: u8,
  began: Duration,
) -> Bool {
  var previous = (-1, 0, 0)
  for row in rows {
    turn = histories.keys().find(row.address) else return false
    values = model_values(histories[row.address], order, began)
    places = values.map(value => (Int(row.demoted), -value, Int(turn)))
    previous = places.filter(place => place > previous).min() else return false
  }

  true
}

fn model_matches(heard: Heard, history: [Heard], wish: Wish, uptime: Duration) -> Bool {
  world = heard.announcement
  reset = model_reset(world, uptime)
  uptime - heard.at < 3m
    and Int(world.capacity) - world.population >= wish.party
    and (reset == 0 or reset >= Int(wish.until))
    and world.population >= wish.least
    and model_last_reset(history, uptime) >= Int(wish.since)
    and ((wish.seasons >> world.season) & 1) == 1
    and wish.required.all(id => world.mods.has(id))
}

// Populations swing widely enough to get hosts demoted, and a page holds only a few such worlds.
fn random_announcement(edit rng: random.Rng) -> Announcement {
  daily = Resets {
    repeat: 2,
    days: 1,
    date: (2026, 5, 1),
    time: (u8(rng.below(4)), u8(rng.below(60))),
    zone: "UTC",
  }

  Announcement {
    description: "{rng.below(1000)}å".repeat(rng.below(41)),
    population: u16(if rng.below(8) == 0 { rng.below(104) } else { 45 + rng.below(10) }),
    season: u8(rng.below(4)),
    mods: first_mods(rng.below(200)),
    resets: if rng.below(4) == 0 { daily } else { none },
  }
}

test "through hours of comings and goings, each search shows what the model says" {
  var rng = random.new(each(0..8)), rig = Rig(), model = Map<Endpoint, Heard>()
  order: u8 = each(0, 1, 2)
  var histories = Map<Endpoint, List<Heard>>(), steady_worlds = 0, demoted_rows = 0
  for _ in 0..40 {
    var wish = Wish {
      party: u16(1 + rng.below(30)),
      until: u64((new_year + rig.uptime + 1m * rng.below(90)).seconds()),
      seasons: if rng.below(3) == 0 { u8(1 + rng.below(15)) } else { 15 },
      required: first_mods(rng.below(20)),
      order,
      least: if rng.below(4) == 0 { u16(rng.below(55)) } else { 0 },
      since: if rng.below(4) == 0 { on_wire(1m * rng.below(30) - 24h * rng.below(2)) } else { 0 },
    }

    var seen = List<client.Row>(), steady = List.filled_by(16, host), began = 0s
    loop {
      for _ in 0..8 {
        rig.uptime += 1s * rng.below(if rng.below(20) == 0 { 120 } else { 8 })
        address = host(rng.below(16))
        if rng.below(12) == 0 {
          expect rig.withdraw(address) == :withdrawn
          _ = model.swap_remove(address)
        } else {
          announcement = random_announcement(edit rng)
          rig.announce(address, announcement)
          model[address] = Heard { announcement, at: rig.uptime }
          histories.get_or_insert(address, []).push(model[address])
        }
      }

      matching = model.keys()
        .filter(address => model_matches(model[address], histories[address], wish, rig.uptime))
      steady.retain(address => matching.has(address))
      if wish.marker.is_empty() { began = rig.uptime }
      page = rig.find(wish)
      for row in page.rows {
        expect matching.has(row.address) and not seen.any(earlier => earlier.address == row.address)
        world = model[row.address].announcement
        expect row.description == world.description
        expect (row.population, row.season) == (world.population, world.season)
        expect row.mods == world.mods and Int(row.next_reset) == model_reset(world, rig.uptime)
        expect Int(row.last_reset) == model_last_reset(histories[row.address], rig.uptime)
        seen.push(row)
      }

      if page.marker.is_empty() { break }
      wish.marker = page.marker
    }

    expect steady.all(address => seen.any(row => row.address == address))
    expect seen.map(row => row.demoted).is_sorted()
    expect model_is_in_order(seen, histories, order, began)
    steady_worlds += steady.size
    demoted_rows += seen.count(row => row.demoted == 1)
  }

  expect steady_worlds > 20 and demoted_rows > 5  // Or else the checks above showed little.
}

test "however a host moves its resets at the last moment, its last one is what the model says" {
  var rng = random.new(each(0..40)), rig = Rig(), history = List<Heard>()
  var resets: Resets? = none, tick = 0s
  for _ in 0..100 {
    // The times fall on and beside the minutes, which is where the rule changes.
    tick += 20s * rng.below(4)
    rig.uptime = max(rig.uptime + 1us, tick + 1us * (rng.below(3) - 1))
    if rng.below(3) == 0 {
      minute = tick.seconds() / 60 + rng.below(3)
      time = (u8(minute / 60), u8(minute % 60))
      daily = Resets { ..tonight(), days: 1, date: (2026, 5, 1), time }
      resets = if rng.below(3) == 0 { none } else { daily }
    }

    if rng.below(2) == 0 or rig.uptime >= (history.last()?.at else -3m) + 3m {
      if rng.below(8) == 0 { expect rig.withdraw(host(1)) == :withdrawn }
      rig.announce(host(1), Announcement { resets })
      history.push(Heard { announcement: Announcement { resets }, at: rig.uptime })
    }

    expect rig.last_resets() == [u64(model_last_reset(history, rig.uptime))]
  }
}
