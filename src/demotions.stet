// When a host has been demoted.
//
// A search ranks each world as it stood when the search began. Otherwise a world that was demoted
// between two pages would appear twice, and one that was forgiven would be missed. So a host's
// demotions are remembered for as long as a search can last.

pub const search_lifetime = 1h
pub const demotion_time = 30m

// Whether a search that began at `began` may still ask for pages.
pub fn is_live(began: Duration, uptime: Duration) -> Bool {
  began <= uptime and uptime <= began + search_lifetime
}

// It doesn't include `after` itself, since a search may already have begun in that microsecond.
data Spell { after: Duration, until: Duration }

pub type Demotions { spells: List<Spell> = [] }

pub fn Demotions.new() -> Demotions { Demotions {} }

pub fn Demotions.covers(self, uptime: Duration) -> Bool {
  @spells.any(spell => spell.after < uptime <= spell.until)
}

// Whether these cover the 30 minutes after `uptime`, and nothing later that `earlier` didn't.
pub spec fn Demotions.starts_spell(self, earlier: Demotions, uptime: Duration) -> Bool {
  every later: Duration {
    (if uptime < later <= uptime + 30m { @covers(later) })
      and if later > uptime + 30m and @covers(later) { earlier.covers(later) }
  }
}

// Spells that overlap are joined, so there are never more than a few.
pub fn Demotions.demote(edit self, uptime: Duration) {
  // It changes nothing for the searches that are under way.
  claim every began: Duration {
    if is_live(began, uptime) { @covers(began) == (old self).covers(began) }
  }

  claim @starts_spell(old self, uptime)

  @spells.retain(spell => uptime <= spell.until + search_lifetime)
  until = uptime + demotion_time
  if @spells.find_where(spell => spell.after <= uptime <= spell.until) is some(at) {
    @spells[at].until = until
  } else {
    @spells.push(Spell { after: uptime, until })
  }
}
