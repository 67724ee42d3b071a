// The captions, which every part of the story has a hand in.
import ./cuts { Bit }
import ./decoys { Decoy }
import ./editor
import ./flood
import ./scene { Film }
import ./story { tell }
import ./viewer { captions_of, everything }

// The next show may start as soon as the film ends, so the last frame gets no extra time.
pub fn check_reading_time(film: Film) {
  for run in film.scenes.chunks_by(scene => scene.caption[..]) { expect 50ms * run.size >= 500ms }

  // People read subtitles at about fifteen letters a second.
  finished = film.scenes.filter(scene => scene.pool.is_gone())
  expect 50ms * finished.size >= max(2s, 1s * finished[0].letters.size / 15)
}

// Whenever the flood is up on its neck, a caption about a passed shop is about the one that it's
// at.
pub fn check_passing_captions(film: Film) {
  for scene in film.scenes {
    if scene.water.lift <= scene.water.resting_lift() { continue }

    // It arrives five columns short of a shop.
    sign = scene.shops.last_where(store => store.left - 5 <= scene.water.nose)?.sign
    for decoy in Decoy.all {
      if scene.caption == decoy.caption { expect sign == decoy.sign }
    }

    if scene.caption == "Anything here?" { expect Decoy.all.any(decoy => sign == decoy.sign) }
  }
}

test "every caption, and whatever is said at the shop in hand, is shown whole" {
  film = tell("THE QUICK BROWN FOX JUMPS OVER THE LAZY DOG 0123456789 .,!?-", 1)
  for panel in film.scenes.filter(scene => scene.is_panel) {
    text = panel.draw(film.land).plain_lines().join("\n")
    expect text.contains(panel.caption) and text.contains(panel.tally)
    for store in panel.shops {
      if store.left >= panel.left { expect text.contains(store.speech) }
    }
  }
}

test "a bit that's cut takes its captions with it, and leaves the others" {
  (bit, from, to, first) = each(
    (Bit.opening, 0, 2, "Dry Gulch."),
    (Bit.feint(0), 2, 7, "It sniffs at a post."),
    (Bit.decoy(1), 9, 11, "Anything here?"),
    (Bit.feint(1), 11, 13, "It strolls right past..."),
  )

  full = captions_of(tell("LC", 1))
  expect full[from].starts_with(first)
  expect captions_of(tell("LC", 1, [bit])).filter(caption => not caption.is_empty())
    == full[..from] + full[to..]
}

test "with everything cut, nobody speaks, and the captions only tell of the thefts and the flats" {
  film = tell("LC", 1, everything("LC"))
  expect film.scenes.all(
    scene => scene.shops.all(store => store.speech == "" and store.prop is none)
  )
  expect captions_of(film) == [
    "",
    "It takes the L, and nothing else.",
    "PLANTS FOR SALE is left saying PANTS FOR SALE.",
    "It takes the C, and nothing else.",
    "COLD DRINKS is left saying OLD DRINKS.",
    "That's everything on the list. It makes a run for the flats.",
    "It spreads out...",
    "It spreads out... and sinks away.",
    "It left a note.",
  ]
}

test "the caption about UMBRELLAS is gone before the flood rears to rob RARE COINS" {
  film = editor.fit("HI", 3, 100, 45)
  expect film.scenes.size == 885

  told = film.scenes.filter(scene => scene.caption == "It hasn't the heart.")
  expect not told.is_empty() and told.all(scene => scene.water.lift < flood.sign_lift)
}

test "whichever bits are cut, a passed shop's caption doesn't follow the flood to a theft" (
  is_cut: [Bool; 10],
  seed: Int,
) {
  var cut = List<Bit>()
  for index, bit in everything("ABC") {
    if is_cut[index] { cut.push(bit) }
  }

  check_passing_captions(tell("ABC", seed, cut))
}
