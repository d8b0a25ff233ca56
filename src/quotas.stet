// How many worlds the list and each site may have.
//
// Every listing takes a share, even if it's hidden, and so does an unlisted world's withdrawal.
import addr { Addr, Endpoint }
import ./directory { Rejection }
import ./listing { Listing }
import ./sites { site_of }
import ./stamps { Stamp }

pub data Quotas { worlds: Size, worlds_per_site: Size }

// How many shares have been taken.
pub type Shares { pub readonly total: Int = 0, by_site: Map<Addr, Int> = Map() }

pub fn Shares.new() -> Shares { Shares {} }

pub fn Shares.at(self, site: Addr) -> Int { @by_site.get(site) else 0 }

pub fn Shares.add(edit self, host: Endpoint) {
  @total += 1
  @by_site.increment(site_of(host.address))
}

pub fn Shares.clear(edit self) {
  @total = 0
  @by_site.clear()
}

// Returns none if both quotas have a share to spare for this host.
pub fn Quotas.lack_of_room(self, taken: Shares, host: Endpoint) -> Rejection? {
  if taken.total >= @worlds { return :list_full }
  if taken.at(site_of(host.address)) >= @worlds_per_site { :site_full } else { none }
}

// ## What a site really has, for claims

pub spec fn withdrawals_at(withdrawals: Map<Endpoint, Stamp>, site: Addr) -> Int {
  withdrawals.entry_list().count(entry => site_of(entry.key.address) == site)
}

pub spec fn worlds_at(listings: [Listing], site: Addr) -> Int {
  listings.count(listing => site_of(listing.address.address) == site)
}
