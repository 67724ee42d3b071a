// Whole shows and their cuts, held to many rules at once. The tests of a single rule are beside the
// part of the story that keeps it, or in captions.tests.
import codec
import sha256
import ./canvas { Paint }
import ./canyon
import ./captions { check_passing_captions, check_reading_time }
import ./editor
import ./viewer { StockIndex, captions_of, jokes_told, last_picture, phrase_of }

type Percent = Int where 0 <= it <= 100

// These are on either side of each limit in the layout, which drawn phrases seldom reach.
const awkward: List<Text> = [
  "{"A".repeat(17)} {"B".repeat(16)}",
  "{"A".repeat(17)} {"B".repeat(17)}",
  "A {"B".repeat(18)}",
  "A {"B".repeat(22)} C {"D".repeat(22)} E",
  "A {"B".repeat(23)} C",
  "A {"B".repeat(44)} C",
  "A {"B".repeat(21)},C,{"D".repeat(21)}&E-{"F".repeat(9)}",
  ".".repeat(60),
  "A ".repeat(29) + "BC",
]

fn check_film(film: Film, wanted: Phrase) {
  for scene in film.scenes {
    expect scene.letters.all(letter => {
      0 <= letter.spot.x - scene.left < canvas.width and 0 <= letter.spot.y <= canyon.last_row
    })
  }

  finale.check_note(last_picture(film), wanted)
  check_reading_time(film)
  check_passing_captions(film)
}

fn check_show(wanted: Phrase, seed: Int) { check_film(tell(wanted, seed), wanted) }

// Holds a show to every rule for cuts, when it has this percentage of the time between the least
// that can be asked for and all that it could use.
fn check_cut(wanted: Phrase, seed: Int, percent: Int) {
  full = tell(wanted, seed)
  least = 20 + 3 * wanted.replace(" ", "").size
  seconds = least + (full.scenes.size / 20 - least) * percent / 100
  film = editor.fit(wanted, seed, 100, seconds)
  expect 1s * seconds - 10s <= 50ms * film.scenes.size <= 1s * seconds

  check_film(film, wanted)
  stealing.check_jokes(film, jokes_told(full))
  expect paints_taken(film) == paints_taken(full)
  expect frames_of_note(film) == frames_of_note(full)
  expect film.scenes[film.scenes.size - 1].is_panel

  // A kind that's cut later is whole for as long as any of an earlier kind is left.
  (kept, all) = (bits_seen(film), bits_seen(full))
  for kind in 1..all.size {
    if kept[..kind].sum() > 0 { expect kept[kind] == all[kind] }
  }
}

fn paints_taken(film: Film) -> List<Paint> {
  film.scenes[film.scenes.size - 1].letters.map(letter => letter.paint)
}

fn frames_of_note(film: Film) -> Int { film.scenes.count(scene => scene.pool.is_gone()) }

// Counts the bits of each kind that a viewer sees, with the kinds in the order that they're cut.
fn bits_seen(film: Film) -> List<Int> {
  shown = captions_of(film)
  first_theft = shown.find_where(caption => caption.starts_with("It takes the "))
    else panic("something is stolen")
  feint_starts = [
    "It sniffs", "It strolls", "It rears", "Spotted", "It browses", "This one", "It waits",
  ]
  reactions = film.scenes.flat_map(scene => scene.shops).filter(store => store.pose == :reading)
  [
    shown[first_theft..].count(caption => feint_starts.any(start => caption.starts_with(start))),
    shown.count(caption => caption == "Anything here?"),
    Set.of(reactions.map(store => store.left)).size,
    shown[..first_theft].count(caption => not caption.is_empty()),
  ]
}

// A digest of every frame as it's printed in color, and of which frames are panels.
fn fingerprint(film: Film) -> Text {
  var hash = sha256.Sha256.new()
  for frame in film.scenes {
    hash.add("{frame.is_panel}{frame.draw(film.land).colored_lines().join("\n")}")
  }

  codec.hex(hash.digest()[..8])
}

test "whatever the phrase, its letters stay in view, and its note can be read" (
  first: StockIndex,
  others: List<StockIndex?>,
  seed: Int,
) {
  set_time_limit(120s)
  check_show(phrase_of(first, others), seed)
}

test "the longest words and the tallest notes keep their spaces" {
  set_time_limit(120s)
  check_show(each(awkward), 1)
}

test "a crowd on the flats pushes no letter under the caption" {
  check_show("A73GE2MVQ'H.JXNYFU&OI3-RZZ2RT&PEIV8&NRDP4!IL78F4YO&Y,FMM6VF2", 600_581)
}

test "whatever the phrase and the limit, the cut keeps every rule" (
  first: StockIndex,
  others: List<StockIndex?>,
  seed: Int,
  percent: Percent,
) {
  set_time_limit(120s)
  check_cut(phrase_of(first, others), seed, percent)
}

test "the longest phrases keep every rule, from the least time up" {
  set_time_limit(120s)
  wanted =
    each("9 ".repeat(29) + "99", "ABCDEFGHIJKLMNOPQRSTUVWXYZ0123456789.,!?'-&EEEEEEEEEEEEEEEEE")
  check_cut(wanted, 1, each(0, 30, 55, 90))
}

// The second has every feint, and a decoy.
test "a full show matches its checksum, frame for frame" {
  set_time_limit(120s)
  expect fingerprint(tell("A", 1)) == "0a1b36b1321b9d18"
  expect fingerprint(tell("HELLO WORLD", 3)) == "b2f4298b4cf628e0"
}

// The first has a feint after its passed shop, and the second passes none.
test "a cut matches its checksum, frame for frame" {
  set_time_limit(120s)
  cut: List<Bit> = [:feint(1), :feint(3), :feint(4), :reaction(3)]
  expect fingerprint(tell("HELLO", 3, cut)) == "e0f09c0cd18a272a"
  expect fingerprint(editor.fit("HI", 3, 100, 30)) == "367cc362fa19e826"
}
