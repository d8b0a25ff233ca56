// The time, by both of the server's clocks. Resets go by the calendar, and everything else by the
// uptime, which never jumps or runs backward.
pub data Now { uptime: Duration, calendar: Moment }
