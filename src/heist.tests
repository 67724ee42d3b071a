import ./decoys { Decoy }
import ./eyesight

fn signs_robbed(wanted: Phrase, seed: Int) -> List<Text> {
  var rng = random.new(seed)
  plan(wanted, edit rng).map(theft => theft.joke.sign)
}

test "the classics come first" (seed: Int) {
  expect signs_robbed("L C", seed).sorted() == ["COLD DRINKS", "PLANTS FOR SALE"]
}

test "a joke is only repeated once its letter has run out" (seed: Int) {
  expect Set.of(signs_robbed("EEEEEEEEE ZZZ", seed)).size == 12

  signs = signs_robbed("Z".repeat(60), seed)
  expect signs.all(sign => signs.count(other => other == sign) == 20)
}

test "every letter in stock can be stolen sixty times" {
  for letter in Set.of(jokes.stock.map(joke => joke.letter())) {
    expect signs_robbed("{Char(letter)}".repeat(60), 1).size == 60
  }
}

test "no two robbed shops share a paint" (seed: Int) {
  var rng = random.new(seed)
  dealt = paints(edit rng)
  expect Set.of(dealt.map(paint => (paint.ink, paint.ground))).size == phrase.max_size
  expect Set.of(dealt[..20].map(paint => paint.ground)).size == 20
}

fn every_paint() -> List<Paint> {
  var rng = random.new(1)
  paints(edit rng)
}

test "every sign's lettering can be read on its board" {
  boards = every_paint() + Decoy.all.map(decoy => decoy.paint())
  expect boards.filter(paint => not eyesight.is_legible(paint)) == []
}

test "a shop that's passed by has no robbed shop's ink" {
  ink = each(Decoy.all).paint().ink
  expect every_paint().all(paint => paint.ink != ink)
}
