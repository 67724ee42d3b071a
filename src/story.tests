// These watch the pictures as a viewer would, and hold them to the rules in NOTES.md.
import codec
import sha256
import ./canvas { Canvas, Cell, Paint, Spot }
import ./canyon
import ./decoys { Decoy }
import ./editor
import ./viewer {
  StockIndex, captions_of, everything, jokes_told, last_picture, painted_letters, phrase_of,
  samples,
}
import ./jokes
import ./flood

test "twenty letters are stolen out of order, from boards of twenty colors" {
  film = tell("ABCDEFGHIJKLMNOPQRST", each(1..4))
  boards = painted_letters(last_picture(film)).map(((_, cell)) => cell.paint.ground)
  expect Set.of(boards).size == 20

  newest_first = film.scenes[film.scenes.size - 1].letters.map(letter => letter.place)
  expect not newest_first.is_sorted() and not newest_first.reversed().is_sorted()
}

fn signs_robbed_of(letter: u8, film: Film) -> List<Text> {
  jokes_told(film).filter(joke => joke.letter() == letter).map(joke => joke.sign)
}

test "HELLO robs PLANTS FOR SALE before any other sign with an L" {
  expect signs_robbed_of('L', tell("HELLO", each(1..5))).first() == "PLANTS FOR SALE"
}

test "PIZZAZZ tells all three jokes for Z before it repeats one" {
  expect Set.of(signs_robbed_of('Z', tell("PIZZAZZ", each(1..5)))[..3]).size == 3
}

// The phrase has only a few letters, so that they soon run out of jokes.
type Regular = c | l | z | q

test "whatever the phrase, the classics come first, and no joke comes round early" (
  first: Regular,
  others: List<Regular>,
  seed: Int,
) {
  set_time_limit(120s)
  wanted = ([first] + others.first_items(15)).map(letter => letter.name).join("").upper_ascii()
  film = tell(wanted, seed)
  for letter in Set.of(wanted.bytes) {
    signs = signs_robbed_of(letter, film)
    expect signs.size == wanted.bytes.count(other => other == letter)
    if letter == 'C' { expect signs[0] == "COLD DRINKS" }
    if letter == 'L' { expect signs[0] == "PLANTS FOR SALE" }
    for round in signs.chunks(jokes.with_letter(letter).size) {
      expect Set.of(round).size == round.size
    }
  }
}

test "some shops are passed by, and keep their signs" {
  scenes = tell("HI", each(1..4)).scenes
  met = Decoy.all.filter(decoy => scenes.any(scene => scene.caption == decoy.caption))
  expect met.size == 1

  shops = scenes.flat_map(scene => scene.shops).filter(store => store.paint == met[0].paint())
  expect not shops.is_empty() and shops.all(store => store.sign == met[0].sign)
}

test "every caption, and whatever is said at the shop in hand, is shown whole" {
  film = tell("THE QUICK BROWN FOX JUMPS OVER THE LAZY DOG 0123456789 .,!?-", 1)
  for panel in film.scenes.filter(scene => scene.is_panel) {
    text = panel.draw(film.land).plain_lines().join("\n")
    expect text.contains(panel.caption) and text.contains(panel.tally)
    for store in panel.shops {
      if store.left >= panel.left { expect text.contains(store.speech) }
    }
  }
}

// The next show may start as soon as the film ends, so the last frame gets no extra time.
fn check_reading_time(film: Film) {
  for run in film.scenes.chunks_by(scene => scene.caption[..]) { expect 50ms * run.size >= 500ms }

  // People read subtitles at about fifteen letters a second.
  finished = film.scenes.filter(scene => scene.pool.is_gone())
  expect 50ms * finished.size >= max(2s, 1s * finished[0].letters.size / 15)
}

// Whenever the flood is up on its neck, a caption about a passed shop is about the one that it's
// at.
fn check_passing_captions(film: Film) {
  for scene in film.scenes {
    if scene.water.lift <= scene.water.resting_lift() { continue }

    // It arrives five columns short of a shop.
    sign = scene.shops.last_where(store => store.left - 5 <= scene.water.nose)?.sign
    for decoy in Decoy.all {
      if scene.caption == decoy.caption { expect sign == decoy.sign }
    }

    if scene.caption == "Anything here?" { expect Decoy.all.any(decoy => sign == decoy.sign) }
  }
}

fn check_show(wanted: Phrase, seed: Int) { check_film(tell(wanted, seed), wanted) }

fn check_film(film: Film, wanted: Phrase) {
  for scene in film.scenes {
    expect scene.letters.all(letter => {
      0 <= letter.spot.x - scene.left < canvas.width and 0 <= letter.spot.y <= canyon.last_row
    })
  }

  finale.check_note(last_picture(film), wanted)
  check_reading_time(film)
  check_passing_captions(film)
}

test "whatever the phrase, its letters stay in view, and its note can be read" (
  first: StockIndex,
  others: List<StockIndex?>,
  seed: Int,
) {
  set_time_limit(120s)
  check_show(phrase_of(first, others), seed)
}

// These are on either side of each limit in the layout, which drawn phrases seldom reach.
const awkward: List<Text> = [
  "{"A".repeat(17)} {"B".repeat(16)}",
  "{"A".repeat(17)} {"B".repeat(17)}",
  "A {"B".repeat(18)}",
  "A {"B".repeat(22)} C {"D".repeat(22)} E",
  "A {"B".repeat(23)} C",
  "A {"B".repeat(44)} C",
  "A {"B".repeat(21)},C,{"D".repeat(21)}&E-{"F".repeat(9)}",
  ".".repeat(60),
  "A ".repeat(29) + "BC",
]

test "the longest words and the tallest notes keep their spaces" {
  set_time_limit(120s)
  check_show(each(awkward), 1)
}

test "a crowd on the flats pushes no letter under the caption" {
  check_show("A73GE2MVQ'H.JXNYFU&OI3-RZZ2RT&PEIV8&NRDP4!IL78F4YO&Y,FMM6VF2", 600_581)
}

// A digest of every frame as it's printed in color, and of which frames are panels.
fn fingerprint(film: Film) -> Text {
  var hash = sha256.Sha256.new()
  for frame in film.scenes {
    hash.add("{frame.is_panel}{frame.draw(film.land).colored_lines().join("\n")}")
  }

  codec.hex(hash.digest()[..8])
}

// These were taken before a show could be cut. The second has every feint, and a decoy.
test "a full show is the same as it always was, frame for frame" {
  set_time_limit(120s)
  expect fingerprint(tell("A", 1)) == "0a1b36b1321b9d18"
  expect fingerprint(tell("HELLO WORLD", 3)) == "b2f4298b4cf628e0"
}

test "a bit that's cut takes its captions with it, and leaves the others" {
  (bit, from, to, first) = each(
    (Bit.opening, 0, 2, "Dry Gulch."),
    (Bit.feint(0), 2, 7, "It sniffs at a post."),
    (Bit.decoy(1), 9, 11, "Anything here?"),
    (Bit.feint(1), 11, 13, "It strolls right past..."),
  )

  full = captions_of(tell("LC", 1))
  expect full[from].starts_with(first)
  expect captions_of(tell("LC", 1, [bit])).filter(caption => not caption.is_empty())
    == full[..from] + full[to..]
}

test "a decoy that's cut isn't in the canyon" {
  shops = tell("LC", 1, [:decoy(1)]).scenes.flat_map(scene => scene.shops)
  expect Set.of(shops.map(store => store.left)).keys() == [canyon.shop_left(0), canyon.shop_left(1)]
  expect shops.all(store => Decoy.all.all(decoy => decoy.sign != store.sign))
}

test "with everything cut, nobody speaks, and the captions only tell of the thefts and the flats" {
  film = tell("LC", 1, everything("LC"))
  expect film.scenes.all(
    scene => scene.shops.all(store => store.speech == "" and store.prop is none)
  )
  expect captions_of(film) == [
    "",
    "It takes the L, and nothing else.",
    "PLANTS FOR SALE is left saying PANTS FOR SALE.",
    "It takes the C, and nothing else.",
    "COLD DRINKS is left saying OLD DRINKS.",
    "That's everything on the list. It makes a run for the flats.",
    "It spreads out...",
    "It spreads out... and sinks away.",
    "It left a note.",
  ]
}

fn paints_taken(film: Film) -> List<Paint> {
  film.scenes[film.scenes.size - 1].letters.map(letter => letter.paint)
}

fn frames_of_note(film: Film) -> Int { film.scenes.count(scene => scene.pool.is_gone()) }

// Holds a show to every rule for cuts, when it has this percentage of the time between the least
// that can be asked for and all that it could use.
fn check_cut(wanted: Phrase, seed: Int, percent: Int) {
  full = tell(wanted, seed)
  least = 20 + 3 * wanted.replace(" ", "").size
  seconds = least + (full.scenes.size / 20 - least) * percent / 100
  film = editor.fit(wanted, seed, 100, seconds)
  expect 1s * seconds - 10s <= 50ms * film.scenes.size <= 1s * seconds

  check_film(film, wanted)
  stealing.check_jokes(film, jokes_told(full))
  expect paints_taken(film) == paints_taken(full)
  expect frames_of_note(film) == frames_of_note(full)
  expect film.scenes[film.scenes.size - 1].is_panel

  // A kind that's cut later is whole for as long as any of an earlier kind is left.
  (kept, all) = (bits_seen(film), bits_seen(full))
  for kind in 1..all.size {
    if kept[..kind].sum() > 0 { expect kept[kind] == all[kind] }
  }
}

// Counts the bits of each kind that a viewer sees, with the kinds in the order that they're cut.
fn bits_seen(film: Film) -> List<Int> {
  captions = captions_of(film)
  first_theft = captions.find_where(caption => caption.starts_with("It takes the "))
    else panic("something is stolen")
  feint_starts = [
    "It sniffs", "It strolls", "It rears", "Spotted", "It browses", "This one", "It waits",
  ]
  reactions = film.scenes.flat_map(scene => scene.shops).filter(store => store.pose == :reading)
  [
    captions[first_theft..].count(caption => feint_starts.any(start => caption.starts_with(start))),
    captions.count(caption => caption == "Anything here?"),
    Set.of(reactions.map(store => store.left)).size,
    captions[..first_theft].count(caption => not caption.is_empty()),
  ]
}

type Percent = Int where 0 <= it <= 100

test "whatever the phrase and the limit, the cut keeps every rule" (
  first: StockIndex,
  others: List<StockIndex?>,
  seed: Int,
  percent: Percent,
) {
  set_time_limit(120s)
  check_cut(phrase_of(first, others), seed, percent)
}

test "the longest phrases keep every rule, from the least time up" {
  set_time_limit(120s)
  wanted =
    each("9 ".repeat(29) + "99", "ABCDEFGHIJKLMNOPQRSTUVWXYZ0123456789.,!?'-&EEEEEEEEEEEEEEEEE")
  check_cut(wanted, 1, each(0, 30, 55, 90))
}

test "the caption about UMBRELLAS is gone before the flood rears to rob RARE COINS" {
  film = editor.fit("HI", 3, 100, 45)
  expect film.scenes.size == 885

  told = film.scenes.filter(scene => scene.caption == "It hasn't the heart.")
  expect not told.is_empty() and told.all(scene => scene.water.lift < flood.sign_lift)
}

test "whichever bits are cut, a passed shop's caption doesn't follow the flood to a theft" (
  is_cut: [Bool; 10],
  seed: Int,
) {
  var cut = List<Bit>()
  for index, bit in everything("ABC") {
    if is_cut[index] { cut.push(bit) }
  }

  check_passing_captions(tell("ABC", seed, cut))
}

// The first has a feint after its passed shop, and the second passes none.
test "a cut is the same as it was, unless a feint is cut after a passed shop" {
  set_time_limit(120s)
  cut: List<Bit> = [:feint(1), :feint(3), :feint(4), :reaction(3)]
  expect fingerprint(tell("HELLO", 3, cut)) == "e0f09c0cd18a272a"
  expect fingerprint(editor.fit("HI", 3, 100, 30)) == "367cc362fa19e826"
}
