// When a host's message came, and for how long it counts.
import ./now { Now }

// How long a world is shown after its latest announcement.
pub const listing_lifetime = 3m

// When the server heard a host's message, and the number that the host gave it.
pub data Stamp { heard: Now, sequence: u64 }

// A host that has lost count is believed again once its listing would have lapsed.
pub fn Stamp.still_counts(self, uptime: Duration) -> Bool {
  uptime < @heard.uptime + listing_lifetime
}
