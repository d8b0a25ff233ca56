// Groups addresses by who is likely to control them, for quotas.
import addr { Addr }

// One IPv4 address, or an IPv6 /48, since one customer is often given a whole /48.
pub fn site_of(address: Addr) -> Addr {
  claim match address {
    :v4(_) => result == address
    :v6(high, _) => result is :v6(prefix, 0) and prefix == high - high % 0x1_0000
  }

  match address {
    :v4(_) => address
    :v6(high, _) => :v6(high & 0xffff_ffff_ffff_0000, 0)
  }
}

expect site_of(:v4(1)) != site_of(:v4(2))
expect site_of(:v6(0x2001_0db8_0001_0002, 3)) == site_of(:v6(0x2001_0db8_0001_ffff, 4))
expect site_of(:v6(0x2001_0db8_0001_0002, 3)) != site_of(:v6(0x2001_0db8_0002_0002, 3))
