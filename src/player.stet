// Prints a film, in whole lines.
import tasks
import ./canvas { Canvas }
import ./scene { Film }
import ./timing { Linger }

pub data Style { is_colored: Bool, format: Format }

// There are two ways to get a comic strip. A `:strip` never waits. An `:animation` falls back on
// panels while its window is too small, and still lingers at the end.
pub type Format = strip | animation(Pace)

pub data Pace { frame_time: Duration, linger: Linger }

// A terminal that doesn't know its size is taken to be the usual one.
pub fn fits_terminal() -> Bool {
  match Terminal.size(:output) {
    :ok(columns, rows) => columns > canvas.width and rows > canvas.height
    :unknown => true
  }
}

// A frame that's later than this has been held up, as by Ctrl-Z. To make up that much time, the
// show would have to race through its jokes.
const longest_lag = 250ms

pub fn play(film: Film, style: Style) {
  claim if style.format is :strip { wait_until never called }

  // Whatever the window does, an animation lingers unless it's canceled.
  claim if style.format is :animation(pace) and film.scenes.size > 0 {
    wait_until returned false or linger_on(seconds: pace.linger) called
  }

  var screen = Screen { is_colored: style.is_colored }
  match style.format {
    :strip => print_strip(edit screen, film)
    :animation(pace) => animate(edit screen, film, pace)
  }
}

fn print_strip(edit screen: Screen, film: Film) {
  for frame in film.scenes {
    if frame.is_panel { screen.print_panel(frame.draw(film.land)) }
  }
}

fn animate(edit screen: Screen, film: Film, pace: Pace) {
  var due = Clock.monotonic()
  for frame in film.scenes {
    if fits_terminal() {
      due = next_due(due, pace.frame_time)
      screen.print_frame(frame.draw(film.land))
      if not wait_until(due) { return }
    } else if frame.is_panel {
      screen.print_panel(frame.draw(film.land))
    }
  }

  if film.scenes.last() is some(note) { linger_on(edit screen, note.draw(film.land), pace.linger) }
}

// Keeps the last frame up. It's printed again each second, since whatever is typed scrolls it away.
fn linger_on(edit screen: Screen, note: Canvas, seconds: Linger) {
  // Unless it's canceled, it waits until the whole of the extra time has passed.
  claim seconds == 0 or wait_until returned false or any wait_until(end) returned true {
    Clock.monotonic.calls[0].result is some(started) and end >= started + 1s * seconds
  }

  // The timetable starts afresh, so that a show that ran late takes no time from its note.
  var due = Clock.monotonic()
  spec started = due
  for second in 0..seconds {
    invariant due >= started + 1s * second

    due = next_due(due, 1s)
    if fits_terminal() { screen.print_frame(note) }
    if not wait_until(due) { return }
  }
}

// Every sleep runs a little over, so frames keep to a timetable, where that doesn't add up.
fn next_due(due: MonotonicTime, frame_time: Duration) -> MonotonicTime {
  started = Clock.monotonic()
  (if started - due > longest_lag { started } else { due }) + frame_time
}

// Returns false if the wait was canceled.
fn wait_until(due: MonotonicTime) -> Bool { tasks.sleep(max(due - Clock.monotonic(), 0s)) is :woke }

type Screen { is_colored: Bool, has_frame_to_replace: Bool = false }

fn Screen.print_frame(edit self, picture: Canvas) {
  rewind = if @has_frame_to_replace { "\r\u{1b}[{canvas.height}A" } else { "" }
  lines = @lines_of(picture).map(line => line + "\u{1b}[K")
  Console.print(rewind + lines.join("\n"))
  @has_frame_to_replace = true
}

// A panel may wrap or scroll, so whatever comes next goes below it, and not over it.
fn Screen.print_panel(edit self, picture: Canvas) {
  Console.print(@lines_of(picture).join("\n") + "\n")
  @has_frame_to_replace = false
}

fn Screen.lines_of(self, picture: Canvas) -> List<Text> {
  if @is_colored { picture.colored_lines() } else { picture.plain_lines() }
}
