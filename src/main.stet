import cli
import io
import terminal
import ./phrase
import ./player
import ./story

// A flash flood steals the letters of your phrase from a canyon of shop signs.
data Options {
  words: List<Text>,  // the phrase, which is asked for if it's left out
  seed: Int?,         // play the same show each time
  color: Bool,        // use color even in a pipe or a file
}

Options is cli.Cli { words as "WORD", seed as "--seed N" }

type Outcome = played | blank | refused

fn perform(line: [u8], options: Options) -> Outcome {
  parsed = phrase.parse(line) catch refusal {
    io.print_error(refusal.message())
    return :refused
  }

  wanted = parsed else return :blank
  film = story.tell(wanted, options.seed else Random.below(1 << 32))
  player.print_strip(film, options.color or terminal.palette(:output) is not :plain | :no_color)
  :played
}

// Plays a show for each line. Returns false if a line was refused and nobody was there to retype
// it.
fn take_requests(options: Options) -> Bool {
  is_asking = Terminal.is_terminal(:input)
  var input = io.stdin(), is_all_well = true
  loop {
    if is_asking {
      io.print_error("What should the flood spell? Type a short phrase, or Ctrl-D to leave.")
    }

    line = input.read_line() else return is_all_well
    if perform(line, options) is :refused and not is_asking { is_all_well = false }
  }
}

fn main() -> u8 {
  options = cli.read<Options>("flood") catch e { return cli.report(e) }
  if options.words.is_empty() {
    is_all_well = take_requests(options) catch e { return io.report(2, "flood: {e}") }
    return if is_all_well { 0 } else { 1 }
  }

  match perform(options.words.join(" "), options) {
    :played => 0
    :blank => io.report(1, "There's nothing there to spell.")
    :refused => 1
  }
}
