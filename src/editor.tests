fn length(film: Film) -> Duration { 50ms * film.scenes.size }

test "a phrase needs twenty seconds and three for each letter, scaled by the speed and rounded up" {
  (wanted, speed, least) = each(
    ("A", 100, 23),
    ("HELLO WORLD", 100, 50),
    ("BACK AT 5!", 70, 63),
    ("A", 1, 2300),
    ("A", 2299, 2),
  )

  expect fit(wanted, 1, speed, least - 1) fails TooLittleTime { least_seconds: least }
  expect fit(wanted, 1, speed, least).scenes.size * 5 <= least * speed
}

test "a full show that fits isn't cut, and one that's a moment too long is" {
  full = story.tell("HELLO WORLD", 3)
  expect length(full) == 128.25s
  expect fit("HELLO WORLD", 3, 100, each(129, Int.max_value())).scenes == full.scenes
  expect fit("HELLO WORLD", 3, Int.max_value(), 1).scenes == full.scenes
  expect length(fit("HELLO WORLD", 3, 100, 128)) <= 128s
}

test "lingering adds its seconds to the least time, whatever the speed" {
  (speed, linger, least) = each((100, 30, 80), (200, 30, 55), (70, 3600, 3672))
  expect fit("HELLO WORLD", 3, speed, each(1, linger, least - 1), linger) fails TooLittleTime {
    least_seconds: least,
  }

  expect fit("HELLO WORLD", 3, speed, least, linger).scenes.size * 5 <= (least - linger) * speed
}

test "a show is cut just when it has no time to linger, and by no more than it has to be" {
  expect length(fit("HELLO WORLD", 3, 100, 159, linger: 30)) == 128.25s
  expect 118s <= length(fit("HELLO WORLD", 3, 100, 158, linger: 30)) <= 128s
}

test "at every limit, a cut fits and ends at most ten seconds early" {
  set_time_limit(120s)
  wanted = each("I", "HI", "JO, 9!")
  for seconds in 20 + 3 * wanted.replace(" ", "").size..=length(story.tell(wanted, 1)).seconds() {
    expect 1s * seconds - 10s <= length(fit(wanted, 1, 100, seconds)) <= 1s * seconds
  }
}

// A space takes time on the flats and earns none. A letter at the start of its sign is the slowest
// to take, since the flood has less of a run-up to rear in.
test "whichever letter fills the phrase with the most spaces, it fits with five seconds to spare" {
  set_time_limit(120s)
  letter = Char(each("ABCDEFGHIJKLMNOPQRSTUVWXYZ0123456789.,!?'-&".bytes))
  expect length(story.tell("{letter} ".repeat(29) + "{letter}", 1, cuts.order(30))) <= 105s
}
