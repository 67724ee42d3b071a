// Which shops a viewer sees robbed or passed by, and in what order.
import ./jokes
import ./scene { Film }
import ./story { tell }
import ./viewer { jokes_told, last_picture, painted_letters }

// The phrase has only a few letters, so that they soon run out of jokes.
type Regular = c | l | z | q

fn signs_robbed_of(letter: u8, film: Film) -> List<Text> {
  jokes_told(film).filter(joke => joke.letter() == letter).map(joke => joke.sign)
}

test "twenty letters are stolen out of order, from boards of twenty colors" {
  film = tell("ABCDEFGHIJKLMNOPQRST", each(1..4))
  boards = painted_letters(last_picture(film)).map(((_, cell)) => cell.paint.ground)
  expect Set.of(boards).size == 20

  newest_first = film.scenes[film.scenes.size - 1].letters.map(letter => letter.place)
  expect not newest_first.is_sorted() and not newest_first.reversed().is_sorted()
}

test "HELLO robs PLANTS FOR SALE before any other sign with an L" {
  expect signs_robbed_of('L', tell("HELLO", each(1..5))).first() == "PLANTS FOR SALE"
}

test "PIZZAZZ tells all three jokes for Z before it repeats one" {
  expect Set.of(signs_robbed_of('Z', tell("PIZZAZZ", each(1..5)))[..3]).size == 3
}

test "whatever the phrase, the classics come first, and no joke comes round early" (
  first: Regular,
  others: List<Regular>,
  seed: Int,
) {
  set_time_limit(120s)
  wanted = ([first] + others.first_items(15)).map(letter => letter.name).join("").upper_ascii()
  film = tell(wanted, seed)
  for letter in Set.of(wanted.bytes) {
    signs = signs_robbed_of(letter, film)
    expect signs.size == wanted.bytes.count(other => other == letter)
    if letter == 'C' { expect signs[0] == "COLD DRINKS" }
    if letter == 'L' { expect signs[0] == "PLANTS FOR SALE" }
    for round in signs.chunks(jokes.with_letter(letter).size) {
      expect Set.of(round).size == round.size
    }
  }
}

test "some shops are passed by, and keep their signs" {
  scenes = tell("HI", each(1..4)).scenes
  met = Decoy.all.filter(decoy => scenes.any(scene => scene.caption == decoy.caption))
  expect met.size == 1

  shops = scenes.flat_map(scene => scene.shops).filter(store => store.paint == met[0].paint())
  expect not shops.is_empty() and shops.all(store => store.sign == met[0].sign)
}

test "a decoy that's cut isn't in the canyon" {
  shops = tell("LC", 1, [:decoy(1)]).scenes.flat_map(scene => scene.shops)
  expect Set.of(shops.map(store => store.left)).keys() == [canyon.shop_left(0), canyon.shop_left(1)]
  expect shops.all(store => Decoy.all.all(decoy => decoy.sign != store.sign))
}
