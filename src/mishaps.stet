// What has gone wrong in a run. It's kept for later, since the next show scrolls a message away.
import io

pub data Mishaps {
  refused_lines: List<Int> = [],  // counted from 1
}

pub fn Mishaps.tell(self) {
  if not @refused_lines.is_empty() {
    numbers = @refused_lines.map(number => "{number}").join(", ")
    io.print_error("Refused: {if @refused_lines.size == 1 { "line" } else { "lines" }} {numbers}")
  }
}
