// One frame of the show, and how its parts are layered into a picture.
import ./canvas { Canvas, Paint }
import ./canyon { Canyon }
import ./flats { Pool }
import ./flood { Flood }
import ./loot { Letter }
import ./shop { Shop }

pub data Scene {
  tick: Int,
  left: Int,  // the first column in view
  shops: List<Shop>,
  water: Flood,
  pool: Pool,
  letters: List<Letter>,
  caption: Text,
  tally: Text,
  is_panel: Bool = false,  // whether the comic strip shows it
}

// No letter of the frame before has gone, changed or jumped on the screen. There may be one new
// letter, at the front of the list.
pub spec fn carries_on(now: Scene, was: Scene) -> Bool {
  added = now.letters.size - was.letters.size
  0 <= added <= 1 and every i in 0..was.letters.size {
    letter = now.letters[i + added]
    before = was.letters[i]
    loot.is_same_letter(letter, before)
      and -4 <= (letter.spot.x - now.left) - (before.spot.x - was.left) <= 4
      and -1 <= letter.spot.y - before.spot.y <= 1
  }
}

// The letter is where the shop's sign has that very letter, in that paint, and the keeper isn't
// looking.
pub spec fn is_lifted_from(letter: Letter, store: Shop) -> Bool {
  not store.pose.is_looking and letter.paint == store.paint and any at in 0..store.sign.size {
    letter.glyph == store.sign[at] and letter.spot == store.letter_spot(at)
  }
}

pub spec fn has_nothing_from_nowhere(now: Scene, was: Scene) -> Bool {
  now.letters.size <= was.letters.size
    or any store in was.shops { is_lifted_from(now.letters[0], store) }
}

pub type Film { pub readonly land: Canyon, pub readonly scenes: List<Scene> = [] }
  // No letter ever hides another.
  claim every frame in @scenes { loot.are_apart(frame.letters) }

  // Each letter can be followed from one frame to the next.
  claim every i in 1..@scenes.size { carries_on(@scenes[i], @scenes[i - 1]) }

  // Each letter starts out on a sign.
  claim if @scenes.first() is some(first) { first.letters.is_empty() }
  claim every i in 1..@scenes.size { has_nothing_from_nowhere(@scenes[i], @scenes[i - 1]) }

pub fn Film.new(take land: Canyon) -> Film { Film { land } }

pub fn Film.add(edit self, take frame: Scene) {
  proved require loot.are_apart(frame.letters)
  proved require match @scenes.last() {
    some(last) => carries_on(frame, last) and has_nothing_from_nowhere(frame, last)
    none => frame.letters.is_empty()
  }

  @scenes.push(frame)
}

// Puts the last frame in the comic strip.
pub fn Film.mark_panel(edit self) { @scenes[@scenes.size - 1].is_panel = true }

pub fn Scene.draw(self, land: Canyon) -> Canvas {
  // Each letter that's in view is drawn in its own shape and paint, with nothing over it.
  claim if loot.are_apart(@letters) {
    every letter in @letters {
      if loot.is_in_view(letter.spot, @left) { loot.is_shown(letter, result) }
    }
  }

  var picture = Canvas.new(@left)
  land.draw(edit picture)
  for store in @shops { store.draw(edit picture) }

  source = canvas.Spot { x: @water.nose, y: land.floor(@water.nose) }
  @pool.draw_mud(edit picture, source, land, @letters)
  @water.draw_body(edit picture, land, @tick)
  @pool.draw_water(edit picture, source, land, @tick)
  if not @pool.is_gone() { @water.draw_head(edit picture, land, @tick) }
  loot.draw(edit picture, @letters)

  picture.write(@left + 1, canyon.last_row + 1, @caption, Paint { ink: 230, ground: 16 })
  picture.write(@left + 1, canyon.last_row + 2, @tally, Paint { ink: 245, ground: 16 })
  picture
}
