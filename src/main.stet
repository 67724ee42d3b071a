import cli
import io
import terminal
import ./editor
import ./mishaps { Mishaps }
import ./overruns { Stopwatch }
import ./phrase
import ./player
import ./scene { Film }
import ./story
import ./timing { Linger, Speed }

// A flash flood steals the letters of your phrase from a canyon of shop signs.
data Options {
  words: List<Text>,   // the phrase, which is asked for if it's left out
  seed: Int?,          // play the same show each time
  speed: Speed = 100,  // as a percentage of the usual pace
  within: Seconds?,    // cut the show to fit this time
  linger: Linger = 0,  // leave the note up this much longer, up to 3600
  strip: Bool,         // print a comic strip, and don't animate
  color: Bool,         // use color even in a pipe or a file
  how_long: Bool,      // say how long the show would take, and don't play it
}

Options is cli.Cli {
  words as "WORD",
  seed as "--seed N",
  speed as "--speed PERCENT",
  within as "--within SECONDS",
  linger as "--linger SECONDS"
}

type Seconds = Int where it >= 1, "must be at least 1"

fn choose_style(options: Options) -> player.Style {
  palette = terminal.palette(:output)
  is_animated = palette is not :plain and not options.strip
  pace = player.Pace { frame_time: timing.frame_time(options.speed), linger: options.linger }
  player.Style {
    is_colored: options.color or palette is not :plain | :no_color,
    format: if is_animated { :animation(pace) } else { :strip },
  }
}

type Show { film: Film, seed: Int }

// Returns none for a blank line, and fails if the line is refused.
fn prepare(line: [u8], options: Options) -> Show? {
  wanted = try phrase.parse(line)
  seed = options.seed else Random.below(1 << 32)
  film = match options.within {
    some(seconds) => editor.fit(wanted, seed, options.speed, seconds, options.linger)
    none => story.tell(wanted, seed)
  }

  Show { film, seed }
}

fn describe_length(show: Show, options: Options) -> Text {
  seconds = timing.seconds_for(show.film.scenes.size, options.speed) + options.linger
  "{seconds} {if seconds == 1 { "second" } else { "seconds" }} with --seed {show.seed}"
}

fn present(film: Film, style: player.Style) {
  if style.format is :animation(_) and not player.fits_terminal() {
    io.print_error("The animation needs a window of 80 by 24, so here's a comic strip.")
  }

  player.play(film, style)
}

type Outcome = played | blank | refused

fn perform(line: [u8], options: Options, edit trouble: Mishaps) -> Outcome {
  // A show's frames, with its lingering, never need more than the time that it was given.
  claim before player.play(shown, _) {
    if options.within is some(limit) {
      timing.are_over_by(shown.scenes.size, options.speed, limit - options.linger)
    }
  }

  // The lingering is never shortened to fit.
  claim before player.play(_, style) {
    if style.format is :animation(pace) { pace.linger == options.linger }
  }

  claim if options.how_long { player.play never called }

  // The viewer is already waiting while the show is worked out.
  stopwatch = Stopwatch.start()
  prepared = prepare(line, options) catch e {
    io.print_error(match e {
      phrase.Refusal(refusal) => refusal.message()
      editor.TooLittleTime(shortfall) => shortfall.message()
    })

    return :refused
  }

  show = prepared else return :blank
  if options.how_long {
    Console.print(describe_length(show, options))
  } else {
    present(show.film, choose_style(options))
    if options.within is some(limit) { trouble.overruns.check(stopwatch, limit) }
  }

  :played
}

// Plays a show for each line. A refusal is only a mishap if nobody is there to retype the line.
fn take_requests(options: Options, edit trouble: Mishaps) {
  is_asking = Terminal.is_terminal(:input)
  var input = io.stdin(), line_number = 0
  loop {
    if is_asking {
      trouble.overruns.tell()
      io.print_error("What should the flood spell? Type a short phrase, or Ctrl-D to leave.")
    }

    line = input.read_line() else return
    line_number += 1
    if perform(line, options, edit trouble) is :refused and not is_asking {
      trouble.refused_lines.push(line_number)
    }
  }
}

// Returns the exit code.
fn put_on_shows(options: Options, edit trouble: Mishaps) -> u8 {
  if options.words.is_empty() {
    take_requests(options, edit trouble) catch e { return io.report(2, "flood: {e}") }
    return if trouble.refused_lines.is_empty() { 0 } else { 1 }
  }

  match perform(options.words.join(" "), options, edit trouble) {
    :played => 0
    :blank => io.report(1, "There's nothing there to spell.")
    :refused => 1
  }
}

fn main() -> u8 {
  options = cli.read<Options>("flood") catch e { return cli.report(e) }
  var trouble = Mishaps {}
  exit_code = put_on_shows(options, edit trouble)
  trouble.sum_up()
  exit_code
}
