// Fits a show into a time limit.
import ./cuts
import ./phrase { Phrase }
import ./scene { Film }
import ./story
import ./timing { Speed }

pub data TooLittleTime { least_seconds: Int }

pub fn TooLittleTime.message(self) -> Text {
  "The flood needs at least {@least_seconds} seconds for that phrase."
}

// Twenty seconds, and three for each letter, at the usual speed.
fn least_seconds(letter_count: Size, speed: Speed) -> Int {
  ((20 + 3 * letter_count) * 100).ceil_div(speed)
}

fn fits(film: Film, speed: Speed, seconds: Int) -> Bool {
  timing.seconds_for(film.scenes.size, speed) <= seconds
}

// Returns the full show if there's time for it, and otherwise a cut that had no time for one more
// bit.
pub fn fit(wanted: Phrase, seed: Int, speed: Speed, seconds: Int) -> Film {
  letter_count = phrase.letter_count(wanted)
  least = least_seconds(letter_count, speed)
  if seconds < least { fail TooLittleTime { least_seconds: least } }

  full = story.tell(wanted, seed)
  if fits(full, speed, seconds) { return full }

  // How long a bit takes depends on what's around it, so each cut is filmed to find its length.
  order = cuts.order(letter_count)
  var too_few = 0, enough = order.size, film = story.tell(wanted, seed, order)
  if not fits(film, speed, seconds) { panic("with every bit cut, a show fits its least time") }

  while enough - too_few > 1 {
    count = (too_few + enough) / 2
    trial = story.tell(wanted, seed, order[..count])
    if fits(trial, speed, seconds) {
      enough = count
      film = trial
    } else {
      too_few = count
    }
  }

  film
}
