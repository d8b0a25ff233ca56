// When a host has been demoted.
//
// A search ranks each world as it stood when the search began. Otherwise a world that was demoted
// between two pages would appear twice, and one that was forgiven would be missed. So a host's
// demotions are remembered for as long as a search can last.

pub const search_lifetime = 1h
pub const demotion_time = 30m

// Whether a search that began at `began` may still ask for pages.
pub fn is_live(began: Duration, uptime: Duration) -> Bool {
  began <= uptime and uptime <= began + search_lifetime
}

// It doesn't include `after` itself, since a search may already have begun in that microsecond.
data Spell { after: Duration, until: Duration }

pub type Demotions { spells: List<Spell> = [] }

pub fn Demotions.new() -> Demotions { Demotions {} }

pub fn Demotions.covers(self, uptime: Duration) -> Bool {
  @spells.any(spell => spell.after < uptime <= spell.until)
}

// Spells that overlap are joined, so there are never more than a few.
pub fn Demotions.demote(edit self, uptime: Duration) {
  // It changes nothing for the searches that are under way.
  claim every began: Duration {
    if is_live(began, uptime) { @covers(began) == (old self).covers(began) }
  }

  claim every began: Duration {
    if uptime < began <= uptime + demotion_time { @covers(began) }
  }

  @spells.retain(spell => uptime <= spell.until + search_lifetime)
  until = uptime + demotion_time
  if @spells.find_where(spell => spell.after <= uptime <= spell.until) is some(at) {
    @spells[at].until = until
  } else {
    @spells.push(Spell { after: uptime, until })
  }
}
