// How many more announcements a world may make: ten a second, in bursts of fifty.
//
// It goes by the uptime, as the list's other rules do. A `rate_limit.Bucket` needs a clock's time.

const burst = 50
const micros_each = 100_000

pub type Allowance {
  full_at: Int,  // The uptime, in microseconds, at which all fifty are back.
  pub readonly spent: ProofOnly<List<Duration>>,  // When each announcement was accepted.
}
  claim every i in 0..@spent.size { refill_from(@spent, i) <= @full_at }
  claim any i in 0..@spent.size { refill_from(@spent, i) == @full_at }

// The soonest that the announcements from number `i` on can all have been earned back.
spec fn refill_from(spent: [Duration], i: Int) -> Int {
  (spent.get(i)?.micros() else 0) + (spent.size - i) * 100_000
}

// A world's first announcement counts too.
pub fn Allowance.new(uptime: Duration) -> Allowance {
  claim result.spent == [uptime]

  Allowance { full_at: uptime.micros() + micros_each, spent: proof_only([uptime]) }
}

pub fn Allowance.has_one(self, uptime: Duration) -> Bool {
  // With one more, no stretch of time may have over fifty, and one for each tenth of a second.
  claim result == every i in 0..@spent.size {
    (@spent.size - i + 1 - 50) * 100_000 <= uptime.micros() - @spent[i].micros()
  }

  @full_at <= uptime.micros() + (burst - 1) * micros_each
}

pub fn Allowance.spend(edit self, uptime: Duration) {
  proved require @has_one(uptime)

  claim @spent == old @spent + [uptime]

  @full_at = max(@full_at, uptime.micros()) + micros_each
  @spent = proof_only(@spent + [uptime])
}
