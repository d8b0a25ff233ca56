// Which reset counts as a world's last.
//
// A schedule only gives its own resets, and each announcement replaces it. So a listing also
// remembers the ones from earlier schedules that still count.
import ./resets { NearbyResets }

// A reset that's moved with less notice may really have happened, by a host's clock that's fast.
const least_notice_of_move = 1m

pub data RememberedResets {
  witnessed: Moment? = none,   // The last reset whose time came under an earlier announcement.
  moved_late: Moment? = none,  // One that left the schedule in its last minute, and so will count.
}

// `scheduled` is the last reset in the current schedule.
pub fn RememberedResets.last_reset(self, scheduled: Moment?, calendar: Moment) -> Moment? {
  latest_passed(latest_passed(scheduled, @witnessed, calendar), @moved_late, calendar)
}

// Keeps the resets that still count, from a schedule that's being replaced by one with `new_next`.
pub fn RememberedResets.keep_from(
  edit self,
  outgoing: NearbyResets,
  new_next: Moment?,
  calendar: Moment,
) {
  last = outgoing.last(calendar)
  came = if last is some(reset) and reset >= outgoing.since { last } else { none }
  @witnessed = latest_passed(came, @moved_late, calendar) else @witnessed

  // One that was put back in the schedule goes by what becomes of it there.
  next = outgoing.next(calendar)
  if @moved_late is some(reset) and (reset < calendar or reset == next) { @moved_late = none }
  if next != new_next and next is some(reset) and reset - calendar < least_notice_of_move {
    @moved_late = reset
  }
}

// Even a reset that was witnessed can be ahead, if the calendar has been set back.
fn latest_passed(passed: Moment?, remembered: Moment?, calendar: Moment) -> Moment? {
  reset = remembered else return passed
  if (passed else reset) <= reset < calendar { reset } else { passed }
}

// Whether `last` is the latest of the schedule's last reset, and the two remembered ones if they
// have passed.
pub spec fn RememberedResets.has_as_last(
  self,
  last: Moment?,
  scheduled: Moment?,
  calendar: Moment,
) -> Bool {
  is_remembered = last == @witnessed or last == @moved_late
  (last == scheduled or is_remembered and last is some(reset) and reset < calendar)
    and (if scheduled is some(reset) { is_no_earlier(last, reset) })
    and (if @witnessed is some(reset) and reset < calendar { is_no_earlier(last, reset) })
    and if @moved_late is some(reset) and reset < calendar { is_no_earlier(last, reset) }
}

spec fn is_no_earlier(last: Moment?, reset: Moment) -> Bool { last is some(time) and time >= reset }
