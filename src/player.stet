// Prints a film, in whole lines.
import tasks
import ./canvas
import ./scene { Film }

pub data Style {
  is_colored: Bool,
  frame_time: Duration?,  // none for a comic strip
}

// A terminal that doesn't know its size is taken to be the usual one.
pub fn fits_terminal() -> Bool {
  match Terminal.size(:output) {
    :ok(columns, rows) => columns > canvas.width and rows > canvas.height
    :unknown => true
  }
}

// A frame that's later than this has been held up, as by Ctrl-Z. To make up that much time, the
// show would have to race through its jokes.
const longest_lag = 250ms

// Prints each frame over the one before. Without a frame time, or while the window is too small for
// that, it prints just the main frames, one below another, and doesn't wait.
pub fn play(film: Film, style: Style) {
  // Every sleep runs a little over, so frames keep to a timetable, where that doesn't add up.
  var is_over_last_frame = false, due = Clock.monotonic()
  for frame in film.scenes {
    if style.frame_time is some(frame_time) and fits_terminal() {
      started = Clock.monotonic()
      due = (if started - due > longest_lag { started } else { due }) + frame_time
      rewind = if is_over_last_frame { "\r\u{1b}[{canvas.height}A" } else { "" }
      lines = lines_of(frame.draw(film.land), style).map(line => line + "\u{1b}[K")
      Console.print(rewind + lines.join("\n"))
      is_over_last_frame = true
      if tasks.sleep(max(due - Clock.monotonic(), 0s)) is not :woke { return }
    } else if frame.is_panel {
      Console.print(lines_of(frame.draw(film.land), style).join("\n") + "\n")
      is_over_last_frame = false
    }
  }
}

fn lines_of(picture: canvas.Canvas, style: Style) -> List<Text> {
  if style.is_colored { picture.colored_lines() } else { picture.plain_lines() }
}
