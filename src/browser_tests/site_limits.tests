// A site's allowance of queries, and its quota of worlds.
import addr { Endpoint }
import tasks
import ../client { Announcement, Wish }
import ../quotas { Quotas }
import ../rig { Rig }

const office: u64 = 0x2001_0db8_0001_0000

// Each of these has a port of its own, and on IPv6 a subnet and an address of its own too.
fn at_site(is_v6: Bool, site: Int, number: Int) -> Endpoint {
  subnet = office + u64(site * 0x1_0000 + number * 257 % 0x1_0000)
  address = if is_v6 { addr.Addr.v6(subnet, u64(number)) } else { :v4(u32(0x0a00_0001 + site)) }
  Endpoint { address, port: u16(1000 + number) }
}

test "a site has one allowance of queries, whatever ports and addresses it uses" {
  is_v6 = each(false, true)
  var rig = Rig()
  for number in 0..200 {
    expect rig.ask_from(at_site(is_v6, 0, number), Wish {}) is :page(_)
  }

  expect rig.ask_from(at_site(is_v6, 0, 200), Wish {}) == :refused(8)
  expect rig.ask_from(at_site(is_v6, 1, 200), Wish {}) is :page(_)

  _ = tasks.sleep(1s)
  answers = List.filled_by(150, number => rig.ask_from(at_site(is_v6, 0, number), Wish {}))
  expect answers.count(answer => answer is :page(_)) == 100
}

test "a flood of forged queries doesn't shut a player out" {
  var rig = Rig()
  player = at_site(each(false, true), 0, 0)
  for number in 0..1000 {
    forged = Wish { cookie: u64(number), padded_size: 1200 * (number % 2) }
    expect rig.send(player, forged.bytes()) == :challenge(rig.cookie(player))
  }

  for _ in 0..200 { expect rig.ask_from(player, Wish {}) is :page(_) }
}

test "a site's quota of worlds is still exact after others have been forgotten" {
  is_v6 = each(false, true)
  var rig = Rig(Quotas { worlds: 100, worlds_per_site: 3 })
  rig.announce(at_site(is_v6, 0, 0), Announcement {})
  rig.uptime = 30m
  for number in 1..3 { rig.announce(at_site(is_v6, 0, number), Announcement {}) }

  rig.uptime = 64m  // The first is forgotten, which makes room for just one more.
  rig.announce(at_site(is_v6, 0, 3), Announcement {})
  extra = at_site(is_v6, 0, 4)
  expect rig.send(extra, Announcement { cookie: rig.cookie(extra) }.bytes()) == :refused(7)
  rig.announce(at_site(is_v6, 1, 4), Announcement {})
}
