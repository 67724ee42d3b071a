// Times each show against its --within, and tells of the one that ran furthest over.
import io

// The monotonic clock stands still while the machine sleeps, and the time of day can be set back.
// So that neither hides an overrun, this goes by whichever has moved further.
pub type Stopwatch { started: MonotonicTime, started_at: Moment }

pub fn Stopwatch.start() -> Stopwatch {
  Stopwatch { started: Clock.monotonic(), started_at: Clock.now() }
}

fn Stopwatch.elapsed(self) -> Duration {
  max(Clock.monotonic() - @started, Clock.now() - @started_at)
}

pub type Overruns { worst_seconds: Int? }

pub fn Overruns.new() -> Overruns { Overruns { worst_seconds: none } }

// Call this once a show has been played, with the stopwatch that was started for it.
pub fn Overruns.check(edit self, stopwatch: Stopwatch, limit_seconds: Int) {
  // A strip isn't over while it's still in the buffer. Lost output is reported at the exit.
  _ = Stdout.flush()
  if seconds_over(stopwatch.elapsed(), limit_seconds) is some(over) {
    @worst_seconds = max(@worst_seconds else over, over)
  }
}

// Tells of the worst overrun since the last call, if there was one.
pub fn Overruns.tell(edit self) {
  if @worst_seconds.take() is some(seconds) {
    io.print_error("A show ran {seconds} seconds over --within.")
  }
}

// How far a show ran past its limit on the clock, rounded up. It has a second's grace.
pub fn seconds_over(took: Duration, limit: Int) -> Int? {
  claim (result is none) == (took.micros() <= (limit + 1) * 1_000_000)
  claim if result is some(over) {
    (limit + over - 1) * 1_000_000 < took.micros() <= (limit + over) * 1_000_000
  }

  seconds = took.micros().ceil_div(1_000_000)
  if seconds - 1 > limit { seconds - limit } else { none }
}

test seconds_over {
  27s, 26       => none
  27s + 1us, 26 => 2
  53s, 26       => 27
}
