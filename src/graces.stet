// When a world has a grace, which is the time around a reset in which its players may come and go
// at any pace. All of this goes by the calendar, as resets do.

const least_notice = 10m
const time_before = 5m
const time_after = 10m

// When an announcement was heard, and what it gave as the next reset.
pub data Notice { heard: Moment, next_reset: Moment? }

// Two resets stand for all of a host's notices, since it can earn one grace during another.
pub type Graces {
  earned: Moment? = none,  // The host's next reset, if it was given in time.
  begun: Moment? = none,   // The latest reset whose grace the host can no longer lose.
  pub readonly notices: ProofOnly<List<Notice>> = proof_only([]),
}
  // Both were really earned.
  claim if @earned is some(reset) { earns(@notices, reset) }
  claim if @begun is some(reset) {
    any notice in @notices { notice.is_in_time_for(reset) }
  }
  claim if @begun is some(reset) and runs_forward(@notices) {
    earns(@notices, reset)
      and reset <= (@earned else reset)
      and any notice in @notices { reset - notice.heard <= 5m }
  }
  // Any other grace that was earned ends no later than the one that has begun, so isn't needed.
  claim every reset: Moment {
    if runs_forward(@notices) and earns(@notices, reset) {
      @earned == reset or @begun is some(latest) and reset <= latest
    }
  }

spec fn Notice.is_in_time_for(self, reset: Moment) -> Bool {
  @next_reset == reset and reset - @heard >= 10m
}

// The rule as PROTOCOL.md gives it, which looks at every announcement.
spec fn earns(notices: [Notice], reset: Moment) -> Bool {
  any i in 0..notices.size {
    notices[i].is_in_time_for(reset) and every j in i..notices.size {
      notices[j].next_reset == reset or reset - notices[j].heard <= 5m
    }
  }
}

// Whether the calendar was never set back.
spec fn runs_forward(notices: [Notice]) -> Bool {
  every j in 0..notices.size {
    every i in 0..j { notices[i].heard <= notices[j].heard }
  }
}

pub fn Graces.new(first: Notice) -> Graces {
  claim result.notices == [first]

  var graces = Graces {}
  graces.observe(first)
  graces
}

pub fn Graces.observe(edit self, notice: Notice) {
  claim @notices == old @notices + [notice]

  Notice { heard, next_reset } = notice
  if @earned is some(reset) and reset - heard <= time_before { @begun = reset }
  if @earned != next_reset { @earned = none }
  if next_reset is some(reset) and reset - heard >= least_notice { @earned = reset }
  @notices = proof_only(@notices + [notice])
}

pub fn Graces.covers(self, now: Moment) -> Bool {
  claim if runs_forward(@notices) and (every notice in @notices { notice.heard <= now }) {
    result == any reset: Moment { earns(@notices, reset) and -5m <= now - reset < 10m }
  }

  // However the calendar has been moved, there's no grace far from a reset, or without notice.
  claim if result {
    any notice in @notices {
      notice.next_reset is some(reset) and notice.is_in_time_for(reset) and -5m <= now - reset < 10m
    }
  }

  is_around(@earned, now) or is_around(@begun, now)
}

fn is_around(reset: Moment?, now: Moment) -> Bool {
  reset is some(moment) and moment - now <= time_before and now - moment < time_after
}
