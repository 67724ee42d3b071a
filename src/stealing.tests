// The thefts, as a viewer sees them.
import ./canvas { Canvas, Cell, Spot }
import ./canyon
import ./eyesight
import ./scene { Film }
import ./shop { Shop }
import ./story { tell }
import ./viewer { everything, jokes_told, last_picture, painted_letters, samples }

// Runs the film backward from the note, and follows each letter by its shape and paint alone.
// Returns what each one's sign said when the letter was last seen on it.
fn trace_to_signs(film: Film) -> List<Text> {
  var followed = painted_letters(last_picture(film)), signs = List<Text>()
  for index, scene in reverse film.scenes {
    seen = painted_letters(scene.draw(film.land))
    var still_loose = List<(Spot, Cell)>()
    for (was, cell) in followed {
      near = seen.filter(((spot, other)) => {
        other == cell and (spot.x - was.x).abs() <= 4 and (spot.y - was.y).abs() <= 1
      })

      (spot, _) = near.first() else panic("lost {cell.glyph} at frame {index}")
      row = seen.filter(((at, other)) => at.y == spot.y and other.paint == cell.paint)
      if row.size == 1 {
        still_loose.push((spot, cell))
      } else {
        signs.push(row.map(((_, other)) => "{other.glyph}").join(""))
      }
    }

    followed = still_loose
  }

  expect followed.is_empty()
  signs
}

// Whether the picture has the shop's whole board, from edge to edge, with this on it.
fn shows_sign(picture: Canvas, store: Shop, sign: Str) -> Bool {
  var board = ""
  for x in store.left + 2..store.left + canyon.shop_width - 2 {
    board.push_char(picture.get(x, store.bank - 7)?.glyph else '#')
  }

  board.strip_prefix("║")?.strip_suffix("║")?.trim() == sign
}

// Each joke has half a second to be set up, a second to be seen, and more for its caption.
pub fn check_jokes(film: Film, told: [Joke]) {
  scenes = film.scenes
  var turn = 0
  for lifted in 1..scenes.size {
    if scenes[lifted].letters.size == turn { continue }

    joke = told[turn]
    turn += 1
    paint = scenes[lifted].letters[0].paint
    store = scenes[lifted].shops.first_where(store => store.paint == paint)
      else panic("the robbed shop is in view")
    for scene in scenes[lifted - 10..lifted] {
      expect shows_sign(scene.draw(film.land), store, joke.sign)
    }

    for scene in scenes[lifted - 1..lifted + 2] {
      expect eyesight.keeper_looks_away(scene.draw(film.land), store)
    }

    // As the letter goes, the shop before may still have the caption, and have told the same joke.
    caption = "{joke.sign} is left saying {joke.robbed()}."
    wait = scenes[lifted + 1..].find_where(scene => scene.caption == caption)
      else panic("the joke is told")
    closed = lifted + 1 + wait
    for scene in scenes[closed..closed + 20] {
      expect shows_sign(scene.draw(film.land), store, joke.robbed())
    }

    expect scenes[closed..closed + 30].all(scene => scene.caption == caption)
    panel = scenes[closed..].first_where(scene => scene.is_panel) else panic("the note has a panel")
    expect panel.caption == caption and shows_sign(panel.draw(film.land), store, joke.robbed())
  }

  expect turn == told.size
}

test "each letter can be followed from the mud back to a sign of its own" {
  set_time_limit(120s)
  wanted = each(samples)
  signs = trace_to_signs(tell(wanted, 1))
  expect signs.size == wanted.replace(" ", "").size
  expect signs.all(sign => jokes.stock.any(joke => joke.sign.replace(" ", "") == sign))
}

test "with everything cut, each letter can be followed from the mud back to a sign of its own" {
  set_time_limit(120s)
  wanted = each(samples)
  signs = trace_to_signs(tell(wanted, 1, everything(wanted)))
  expect signs == trace_to_signs(tell(wanted, 1))
}

test "signs lose the phrase's letters and no others, and never while the keeper looks" {
  wanted = each(samples)
  var first_said = Map<Int, Text>(), last_said = Map<Int, Text>()
  for scene in tell(wanted, each(1..4)).scenes {
    for store in scene.shops {
      _ = first_said.get_or_insert(store.left, store.sign)
      before = last_said.get_or_insert(store.left, store.sign)
      if store.sign.replace(" ", "") != before.replace(" ", "") { expect not store.pose.is_looking }
      last_said[store.left] = store.sign
    }
  }

  left_and_taken = last_said.values().join("") + wanted
  expect left_and_taken.replace(" ", "").bytes.sorted()
    == first_said.values().join("").replace(" ", "").bytes.sorted()

  for left, sign in last_said {
    expect sign == first_said[left]
      or jokes.stock.any(joke => joke.sign == first_said[left] and joke.robbed() == sign)
  }
}

test "the keeper's face is drawn looking away, just before each letter goes and just after" {
  wanted = each(samples)
  film = tell(wanted, each(1..4))
  var thefts = 0
  for index in 1..film.scenes.size {
    before = film.scenes[index - 1]
    after = film.scenes[index]
    if after.letters.size == before.letters.size { continue }

    thefts += 1
    for scene in film.scenes[index - 1..index + 2] {
      store = scene.shops.first_where(store => store.paint == after.letters[0].paint)
        else panic("the robbed shop is in view")
      expect eyesight.keeper_looks_away(scene.draw(film.land), store)
    }
  }

  expect thefts == wanted.replace(" ", "").size
}

test "with everything cut, every joke can still be read, and no keeper sees a letter go" {
  set_time_limit(120s)
  wanted = each(samples + ["ABCDEFGHIJKLMNOPQRSTUVWXYZ0123456789.,!?'-&EEEEEEEEEEEEEEEEE"])
  check_jokes(tell(wanted, 1, everything(wanted)), jokes_told(tell(wanted, 1)))
}

test "the list is ticked off as the letters are taken" {
  var tallies = tell("A A", 1).scenes.map(scene => scene.tally)
  tallies.dedup()
  expect tallies[0] == "Still to get: A A"
  expect tallies[1] == "Still to get: · A" or tallies[1] == "Still to get: A ·"
  expect tallies[2..] == ["Still to get: nothing", "", "2 signs robbed. Nothing left over."]
}

test "the water only swells on its way down the canyon" {
  scenes = tell("COLD PLANTS", 1).scenes.filter(scene => not scene.pool.is_sinking)
  depths = scenes.map(scene => scene.water.depth)
  expect depths.is_sorted() and depths.first() == 1 and depths.last() == flood.max_depth
}
