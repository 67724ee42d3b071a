import system { FakeStdout }
import unix { FakeTerminal }
import ./story

with Console = FakeStdout.new(), Terminal = FakeTerminal.new()

fn animation(frame_time: Duration, linger: Linger) -> Style {
  Style { is_colored: false, format: :animation(Pace { frame_time, linger }) }
}

const animated = animation(50ms, linger: 0)
const lingering = animation(50ms, linger: 3)
const roomy = (80, 24)
const cramped = (79, 24)
const rewind = "\r\u{1b}[23A"

// The start of a show, in which each frame's caption is its number. Every third is a panel, and so
// is the last, as a note is.
fn nine_frames() -> Film {
  whole = story.tell("L", 1)
  var film = Film.new(whole.land)
  for index, frame in whole.scenes[..9] {
    film.add(scene.Scene { ..frame, caption: "frame {index}", is_panel: index % 3 == 0 })
  }

  film.mark_panel()
  film
}

// Plays in a window that has each size for one frame. Returns the frames that were printed, with
// a ^ before each that was printed over the last.
fn frames_shown(sizes: [(Int, Int)], style: Style = animated) -> Text {
  for (columns, rows) in sizes { Terminal.size.answer_next(:ok(columns, rows)) }
  play(nine_frames(), style)

  var shown = List<Text>()
  for line in Console.out.utf8_lossy().split('\n') {
    if line.starts_with(rewind) { shown.push("^") }
    if line.strip_prefix(" frame ") is some(number) { shown.push("{number.first_bytes(1)} ") }
  }

  shown.join("").trim_end()
}

test "a window that grows keeps its animation" {
  expect frames_shown([(80, 24), (80, 24), (200, 60)]) == "0 ^1 ^2 ^3 ^4 ^5 ^6 ^7 ^8"
}

test "a panel that's printed while the window is too small is never printed over" {
  small = each((79, 24), (80, 23))
  expect frames_shown([(80, 24), (80, 24), small, small, small]) == "0 ^1 3 5 ^6 ^7 ^8"
}

test "a terminal that doesn't know its size gets the animation" {
  Terminal.size.answer_next(:unknown)
  expect fits_terminal()
}

test "a short hitch is made up, but a show that was stopped goes on at its usual pace" {
  (hitch, length) = each((200ms, 250ms), (5s, 450ms))
  started = Clock.monotonic()

  // The clock is read once as the show starts, so this makes its first frame late.
  Clock.monotonic.answer_next(started - hitch)
  play(nine_frames(), animated)
  expect length <= Clock.monotonic() - started < length + 5ms
}

test "the last frame lingers, and is printed again each second" {
  started = Clock.monotonic()
  expect frames_shown([], lingering) == "0 ^1 ^2 ^3 ^4 ^5 ^6 ^7 ^8 ^8 ^8 ^8"
  expect 3450ms <= Clock.monotonic() - started < 3455ms
}

test "a show that ends behind its timetable still lingers for the whole time" {
  film = nine_frames()
  started = Clock.monotonic()
  Clock.monotonic.answer_next(started - 200ms)
  play(film, animation(1us, linger: 3))
  expect 3s <= Clock.monotonic() - started < 3005ms
}

test "a window that's too small while the note lingers doesn't end the wait" {
  started = Clock.monotonic()
  expect frames_shown(List.filled(9, roomy) + [cramped, cramped], lingering)
    == "0 ^1 ^2 ^3 ^4 ^5 ^6 ^7 ^8 ^8"

  expect 3450ms <= Clock.monotonic() - started < 3455ms
}

// This is enough for each of the nine frames and each second of lingering.
type Windows = List<Bool> where it.size <= 12

test "whenever the window is too small, the last frame is shown and then stays its whole time" (
  fits: Windows,
) {
  started = Clock.monotonic()
  shown = frames_shown(fits.map(is_roomy => if is_roomy { roomy } else { cramped }), lingering)
  expect shown.ends_with("8")

  film_time = 50ms * (9 - fits.first_items(9).count(is_roomy => not is_roomy))
  expect 3s <= Clock.monotonic() - started - film_time < 3005ms
}

test "a last panel lingers as it is, until the window has room to print the note below it" {
  (more_cramped, shown) = each((3, "0 3 6 8"), (1, "0 3 6 8 8 ^8"))
  expect frames_shown([roomy] + List.filled(8 + more_cramped, cramped), lingering) == shown
}
