// Reads the time for a decision.

// Withdrawal periods go by the date, and sessions by the monotonic clock.
pub data Now { date: Moment, monotonic: MonotonicTime }

pub fn now() -> Now { Now { date: Clock.now(), monotonic: Clock.monotonic() } }
