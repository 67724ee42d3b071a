// What has gone wrong in a run. It's kept for later, since the next show scrolls a message away.
import io

pub data Mishaps {
  refused_lines: List<Int> = [],  // counted from 1
  worst_overrun: Int? = none,     // in seconds
}

pub fn Mishaps.add_overrun(edit self, seconds: Int) {
  @worst_overrun = max(@worst_overrun else seconds, seconds)
}

// Tells of each mishap once.
pub fn Mishaps.tell(edit self) {
  if @worst_overrun is some(seconds) {
    io.print_error("A show ran {seconds} seconds over --within.")
  }

  if not @refused_lines.is_empty() {
    numbers = @refused_lines.map(number => "{number}").join(", ")
    io.print_error("Refused: {if @refused_lines.size == 1 { "line" } else { "lines" }} {numbers}")
  }

  self = Mishaps {}
}
