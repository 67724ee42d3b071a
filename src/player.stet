// Prints a film, in whole lines.
import tasks
import ./canvas
import ./scene { Film }
import ./timing { Linger }

pub data Style {
  is_colored: Bool,
  frame_time: Duration?,  // none for a comic strip
  linger: Linger = 0,
}

// A terminal that doesn't know its size is taken to be the usual one.
pub fn fits_terminal() -> Bool {
  match Terminal.size(:output) {
    :ok(columns, rows) => columns > canvas.width and rows > canvas.height
    :unknown => true
  }
}

// A frame that's later than this has been held up, as by Ctrl-Z. To make up that much time, the
// show would have to race through its jokes.
const longest_lag = 250ms

// Prints each frame over the one before. Without a frame time, or while the window is too small for
// that, it prints just the main frames, one below another, with no wait between them.
pub fn play(film: Film, style: Style) {
  claim if style.frame_time is none { wait_until never called }

  // Whatever the window does, an animation lingers unless it's canceled.
  claim if style.frame_time is not none and film.scenes.size > 0 {
    wait_until returned false or linger_on(style: style) called
  }

  var is_over_last_frame = false, due = Clock.monotonic()
  for frame in film.scenes {
    if style.frame_time is some(frame_time) and fits_terminal() {
      due = next_due(due, frame_time)
      print_frame(frame.draw(film.land), style, is_over_last_frame)
      is_over_last_frame = true
      if not wait_until(due) { return }
    } else if frame.is_panel {
      Console.print(lines_of(frame.draw(film.land), style).join("\n") + "\n")
      is_over_last_frame = false
    }
  }

  if style.frame_time is not none and film.scenes.last() is some(note) {
    linger_on(note.draw(film.land), style, is_panel: not is_over_last_frame)
  }
}

// Keeps the last frame up. It's printed again each second, since whatever is typed scrolls it away.
// A panel may have wrapped or scrolled, so the first of those goes below it, and not over it.
fn linger_on(note: canvas.Canvas, style: Style, is_panel: Bool) {
  // Unless it's canceled, it waits until the whole of the extra time has passed.
  claim style.linger == 0 or wait_until returned false or any wait_until(end) returned true {
    Clock.monotonic.calls[0].result is some(started) and end >= started + 1s * style.linger
  }

  // The timetable starts afresh, so that a show that ran late takes no time from its note.
  var due = Clock.monotonic(), is_over_last_frame = not is_panel
  spec started = due
  for second in 0..style.linger {
    invariant due >= started + 1s * second

    due = next_due(due, 1s)
    if fits_terminal() {
      print_frame(note, style, is_over_last_frame)
      is_over_last_frame = true
    }

    if not wait_until(due) { return }
  }
}

// Every sleep runs a little over, so frames keep to a timetable, where that doesn't add up.
fn next_due(due: MonotonicTime, frame_time: Duration) -> MonotonicTime {
  started = Clock.monotonic()
  (if started - due > longest_lag { started } else { due }) + frame_time
}

// Returns false if the wait was canceled.
fn wait_until(due: MonotonicTime) -> Bool { tasks.sleep(max(due - Clock.monotonic(), 0s)) is :woke }

fn print_frame(picture: canvas.Canvas, style: Style, is_over_last_frame: Bool) {
  rewind = if is_over_last_frame { "\r\u{1b}[{canvas.height}A" } else { "" }
  lines = lines_of(picture, style).map(line => line + "\u{1b}[K")
  Console.print(rewind + lines.join("\n"))
}

fn lines_of(picture: canvas.Canvas, style: Style) -> List<Text> {
  if style.is_colored { picture.colored_lines() } else { picture.plain_lines() }
}
