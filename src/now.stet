// The time, by both of the server's clocks. Resets go by the calendar, and everything else by the
// uptime, which never jumps or runs backward.
pub data Now { uptime: Duration, calendar: Moment }

// Durations stop at about 36,000 years, so some claims leave out a server that's run for 1,000.
pub spec fn is_real_uptime(uptime: Duration) -> Bool { 0s <= uptime <= 24h * 365_000 }
