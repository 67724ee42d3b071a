// What has gone wrong in a run. It's kept for later, since the next show scrolls a message away.
import io
import ./overruns { Overruns }

pub data Mishaps {
  overruns: Overruns = Overruns.new(),
  refused_lines: List<Int> = [],  // counted from 1
}

// This is the last thing that a run prints.
pub fn Mishaps.sum_up(take self) {
  @overruns.tell()
  if not @refused_lines.is_empty() {
    numbers = @refused_lines.map(number => "{number}").join(", ")
    io.print_error("Refused: {if @refused_lines.size == 1 { "line" } else { "lines" }} {numbers}")
  }
}
