// Fits a show into a time limit.
import ./cuts
import ./phrase { Phrase }
import ./scene { Film }
import ./story
import ./timing { Linger, Speed }

pub data TooLittleTime { least_seconds: Int }

pub fn TooLittleTime.message(self) -> Text {
  "The flood needs at least {@least_seconds} seconds for that phrase."
}

// Twenty seconds, and three for each letter, at the usual speed.
fn least_seconds(letter_count: Size, speed: Speed) -> Int {
  ((20 + 3 * letter_count) * 100).ceil_div(speed)
}

// Returns the full show if there's time for it, and otherwise a cut that had no time for one more
// bit. The lingering is never cut, so the film only gets the time that it leaves.
pub fn fit(wanted: Phrase, seed: Int, speed: Speed, max_seconds: Int, linger: Linger = 0) -> Film {
  claim terminates
  claim fails
    == ((max_seconds - linger) * speed < 100 * (20 + 3 * wanted.bytes.count(glyph => glyph != ' ')))
  claim if succeeds {
    timing.are_over_by(result.scenes.size, speed, max_seconds - linger)
  }

  claim if succeeds { story.ends_with_note(result, wanted) }
  claim if succeeds
      and timing.are_over_by(story.tell(wanted, seed).scenes.size, speed, max_seconds - linger) {
    identical(result, story.tell(wanted, seed))
  }

  least = least_seconds(phrase.letter_count(wanted), speed) + linger
  if max_seconds < least { fail TooLittleTime { least_seconds: least } }

  film_seconds = max_seconds - linger
  full = story.tell(wanted, seed)
  if timing.seconds_for(full.scenes.size, speed) <= film_seconds { return full }

  // The full show is longer, so this can't overflow.
  cut_down(wanted, seed, full.scenes.size, timing.frames_in(film_seconds, speed))
}

// How long a bit takes depends on what's around it, so a cut has to be filmed to find its length.
// The viewer is waiting, so this closes in by estimates, which takes fewer films than halving does.
fn cut_down(wanted: Phrase, seed: Int, full_size: Int, max_frames: Int) -> Film {
  proved require full_size > max_frames
  claim terminates
  claim result.scenes.size <= max_frames and story.ends_with_note(result, wanted)

  order = cuts.order(phrase.letter_count(wanted))
  var enough = order.size, film = story.tell(wanted, seed, order)
  if film.scenes.size > max_frames { panic("with every bit cut, a show fits its least time") }

  var too_few = 0, too_long = full_size
  while enough - too_few > 1 {
    // The limit lies between the two cuts, so each estimate falls between them too.
    invariant film.scenes.size <= max_frames < too_long
    decreases enough - too_few

    more = ((too_long - max_frames) * (enough - too_few)).ceil_div(too_long - film.scenes.size)
    count = min(too_few + more, enough - 1)
    trial = story.tell(wanted, seed, order[..count])
    if trial.scenes.size <= max_frames {
      enough = count
      film = trial
    } else {
      too_few = count
      too_long = trial.scenes.size
    }
  }

  film
}
