// Reads the time for a decision. The machine's date can be set forward, which mustn't end a
// withdrawal period early, so the date is also counted from when the server started.

pub data Now {
  date: Moment,          // What the machine's clock says.
  counted_date: Moment,  // The date at startup, plus the time that has really passed since.
  monotonic: MonotonicTime,
}

pub type Start { date: Moment, monotonic: MonotonicTime }

pub fn start() -> Start {
  claim Clock.now returned result.date
  claim Clock.monotonic returned result.monotonic

  Start { date: Clock.now(), monotonic: Clock.monotonic() }
}

pub fn Start.now(self) -> Now {
  claim Clock.now returned result.date
  claim Clock.monotonic returned result.monotonic
  claim result.counted_date == @date + (result.monotonic - @monotonic)

  monotonic = Clock.monotonic()
  Now { date: Clock.now(), counted_date: @date + (monotonic - @monotonic), monotonic }
}
