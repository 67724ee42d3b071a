// The stolen letters, and how they move.
import ./canvas { Canvas, Cell, Paint, Spot }
import ./canyon { Canyon }
import ./flood { Flood }

pub type Course = held | tossed | afloat | bound_for(Spot)

// How many columns the flood moves in one frame.
pub type Current = Int where -2 <= it <= 2

// A letter is made once, as it leaves its sign, and after that only its position changes.
pub type Letter {
  pub readonly glyph: u8,
  pub readonly paint: Paint,
  pub readonly place: Size,  // in the phrase
  pub readonly spot: Spot,
  pub course: Course = :held,
}

pub fn Letter.new(glyph: u8, paint: Paint, place: Size, spot: Spot) -> Letter {
  Letter { glyph, paint, place, spot }
}

const first_berth = 8  // columns behind the nose
const max_spread = 31
const wobble = 1.5

// How far behind the nose this many letters can trail, with room for them to be jostled.
pub fn trail(count: Int) -> Int { first_berth + min(count * 3, max_spread) + 6 }

// Each letter rolls in a small loop of its own, out of step with its neighbors.
fn berth(rank: Int, count: Int, water: Flood, land: Canyon, tick: Int) -> Spot {
  turn = F64(tick) * 0.16 + F64(count - rank) * 2.4
  behind = first_berth + rank * min(count * 3, max_spread) / count
  x = water.nose - behind + nearest(wobble * turn.cos())
  Spot { x, y: land.floor(x) - nearest(F64(water.depth - 1) * (1.0 - turn.sin()) / 2.0) }
}

fn nearest(value: F64) -> Int { value.round().to_int() else panic("a wobble is small") }

fn goal_of(letters: [Letter], rank: Int, water: Flood, land: Canyon, tick: Int) -> Spot {
  match letters[rank].course {
    :held => water.crown(land)
    :tossed => Spot { x: water.nose - first_berth + 2, y: land.floor(water.nose) - water.depth - 4 }
    :afloat => berth(rank, letters.size, water, land, tick)
    :bound_for(spot) => spot
  }
}

pub spec fn are_apart(letters: [Letter]) -> Bool {
  every i in 0..letters.size {
    every j in 0..letters.size { i == j or letters[i].spot != letters[j].spot }
  }
}

pub spec fn have_own_places(letters: [Letter]) -> Bool {
  every i in 0..letters.size {
    every j in 0..letters.size { i == j or letters[i].place != letters[j].place }
  }
}

pub spec fn is_same_letter(now: Letter, was: Letter) -> Bool {
  now.glyph == was.glyph and now.paint == was.paint and now.place == was.place
}

spec fn is_small_step(now: Spot, was: Spot, current: Int) -> Bool {
  -2 <= now.x - (was.x + current) <= 2 and -1 <= now.y - was.y <= 1
}

// Each letter has kept its shape and paint, and has moved with the water and a small step more.
pub spec fn have_stepped(now: [Letter], was: [Letter], current: Int) -> Bool {
  now.size == was.size and every i in 0..was.size {
    is_same_letter(now[i], was[i]) and is_small_step(now[i].spot, was[i].spot, current)
  }
}

// Carries all the letters along together.
pub fn drift(edit letters: [Letter], current: Current) {
  claim every i in 0..letters.size {
    was = (old letters)[i]
    is_same_letter(letters[i], was)
      and letters[i].course == was.course
      and letters[i].spot.x == was.spot.x + current
      and letters[i].spot.y == was.spot.y
  }

  for edit letter in letters { letter.spot.x += current }
}

// Moves every letter for one frame, in which the nose has moved `current` columns. The newest
// letter is the first in the list, and rides nearest the nose.
pub fn tumble(edit letters: [Letter], water: Flood, current: Current, land: Canyon, tick: Int) {
  claim have_stepped(letters, old letters, current)

  // No letter moves on top of another.
  claim if are_apart(old letters) { are_apart(letters) }

  drift(edit letters, current)
  for rank in 0..letters.size {
    next = step_toward(goal_of(letters, rank, water, land, tick), letters[rank].spot, letters)
    letters[rank].spot = next
  }
}

// Returns the free cell within a step that's nearest the goal, or `from` if none is nearer.
fn step_toward(goal: Spot, from: Spot, crowd: [Letter]) -> Spot {
  claim is_small_step(result, from, 0)
  claim result == from or every letter in crowd { letter.spot != result }

  var best = from
  for down in -1..2 {
    for across in -2..3 {
      spot = Spot { x: from.x + across, y: from.y + down }
      if distance(spot, goal) < distance(best, goal) and crowd.all(letter => letter.spot != spot) {
        best = spot
      }
    }
  }

  best
}

// This is the square of how far apart they look, since a cell is twice as tall as it's wide.
fn distance(a: Spot, b: Spot) -> Int {
  across = a.x - b.x
  down = 2 * (a.y - b.y)
  across * across + down * down
}

// Whether a spot is above the captions, in a picture whose first column is `left`.
pub spec fn is_in_view(spot: Spot, left: Int) -> Bool {
  left <= spot.x < left + canvas.width and 0 <= spot.y <= canyon.last_row
}

pub spec fn is_shown(letter: Letter, picture: Canvas) -> Bool {
  picture.shows(letter.spot, Cell { glyph: Char(letter.glyph), paint: letter.paint })
}

// Call this last, so that nothing is drawn over a letter.
pub fn draw(edit picture: Canvas, letters: [Letter]) {
  claim if are_apart(letters) {
    every letter in letters {
      if is_in_view(letter.spot, picture.left) { is_shown(letter, picture) }
    }
  }

  for letter in letters {
    picture.put(letter.spot.x, letter.spot.y, Char(letter.glyph), letter.paint)
  }
}
