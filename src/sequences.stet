// Tells whether a host's message is new, repeated or late. No other code compares sequences.
import addr { Endpoint }
import ./changes
import ./directory { Directory }
import ./listing { Listing }
import ./stamps { Stamp }
import ./wire { Change }

// The latest message that was accepted from a host, if one is remembered.
pub type Latest = unknown | announcement(read Listing) | withdrawal(Stamp)

// Only a new message may change a world.
pub type Novelty =
  | new
  | repeated  // The latest one again, as a host sends it if the reply was lost.
  | late      // It was overtaken on its way, and would bring back free slots that are gone.

pub fn novelty_of(change: Change, stamp: Stamp, latest: Latest) -> Novelty {
  earlier = match latest {
    :unknown => return :new
    :announcement(listing) => listing.latest
    :withdrawal(withdrawal) => withdrawal
  }

  if stamp.sequence > earlier.sequence or not earlier.still_counts(stamp.heard.uptime) {
    return :new
  }

  // A different message with the same sequence can't be told from a late one.
  if stamp.sequence == earlier.sequence and latest.says(change) { :repeated } else { :late }
}

fn Latest.says(self, change: Change) -> Bool {
  match change {
    :announce(announcement) => self is :announcement(listing)
      and listing.world == announcement.world
      and listing.resets.announced == announcement.resets
    :withdraw => self is :withdrawal(_)
  }
}

// Given a host's latest message in the list, each answer is the one that PROTOCOL.md gives.
pub proof fn novelty_follows_the_protocol(
  list: Directory,
  host: Endpoint,
  change: Change,
  stamp: Stamp,
) {
  spec novelty = novelty_of(change, stamp, list.latest_message(host))
  claim (novelty == :repeated) == changes.is_repeat(list, host, change, stamp)
  claim (novelty == :new) == not changes.is_overtaken(list.latest_from(host), stamp)
}
