// The stolen letters, and how they move.
import ./canvas { Canvas, Cell, Paint, Spot }
import ./canyon { Canyon }
import ./flood { Flood }

pub type Course = held | tossed | afloat | bound_for(Spot)

// How many columns the flood moves in one frame.
pub type Current = Int where -2 <= it <= 2

// A letter is made once, as it leaves its sign, and after that only its position changes.
pub type Letter {
  pub readonly glyph: u8,
  pub readonly paint: Paint,
  pub readonly place: Size,  // in the phrase
  pub readonly spot: Spot,
  pub course: Course = :held,
}
  // It's never above the picture, or down among the captions.
  claim is_in_picture_rows(@spot)

spec fn is_in_picture_rows(spot: Spot) -> Bool { 0 <= spot.y <= canyon.last_row }

pub fn Letter.new(glyph: u8, paint: Paint, place: Size, spot: Spot) -> Letter {
  require 0 <= spot.y <= canyon.last_row

  Letter { glyph, paint, place, spot }
}

// Whether it has reached its place in the note.
pub fn Letter.is_home(self) -> Bool { @course == :bound_for(@spot) }

const first_berth = 8  // columns behind the nose
const max_spread = 31
const wobble = 1.5
const jostle = 6

pub const longest_trail = first_berth + max_spread + jostle

// How far behind the nose this many letters can trail, with room for them to be jostled.
pub fn trail(count: Int) -> Int { first_berth + min(count * 3, max_spread) + jostle }

// Each letter rolls in a small loop of its own, out of step with its neighbors.
fn berth(rank: Int, count: Int, water: Flood, land: Canyon, tick: Int) -> Spot {
  turn = F64(tick) * 0.16 + F64(count - rank) * 2.4
  behind = first_berth + rank * min(count * 3, max_spread) / count
  x = water.nose - behind + nearest(wobble * turn.cos())
  Spot { x, y: land.floor(x) - nearest(F64(water.depth - 1) * (1.0 - turn.sin()) / 2.0) }
}

fn nearest(value: F64) -> Int { value.round().to_int() else panic("a wobble is small") }

fn goal_of(letters: [Letter], rank: Int, water: Flood, land: Canyon, tick: Int) -> Spot {
  match letters[rank].course {
    :held => water.crown(land)
    :tossed => Spot { x: water.nose - first_berth + 2, y: land.floor(water.nose) - water.depth - 4 }
    :afloat => berth(rank, letters.size, water, land, tick)
    :bound_for(spot) => spot
  }
}

pub spec fn are_apart(letters: [Letter]) -> Bool {
  every i in 0..letters.size {
    every j in 0..letters.size { i == j or letters[i].spot != letters[j].spot }
  }
}

pub spec fn have_own_places(letters: [Letter]) -> Bool {
  every i in 0..letters.size {
    every j in 0..letters.size { i == j or letters[i].place != letters[j].place }
  }
}

pub spec fn is_same_letter(now: Letter, was: Letter) -> Bool {
  now.glyph == was.glyph and now.paint == was.paint and now.place == was.place
}

spec fn is_small_step(now: Spot, was: Spot, current: Int) -> Bool {
  -2 <= now.x - (was.x + current) <= 2 and -1 <= now.y - was.y <= 1
}

// Each letter has kept its shape and paint, and has moved with the water and a small step more.
pub spec fn have_stepped(now: [Letter], was: [Letter], current: Int) -> Bool {
  now.size == was.size and every i in 0..was.size {
    is_same_letter(now[i], was[i])
      and now[i].course == was[i].course
      and is_small_step(now[i].spot, was[i].spot, current)
  }
}

// Carries all the letters along together.
pub fn drift(edit letters: [Letter], current: Current) {
  claim every i in 0..letters.size {
    was = (old letters)[i]
    is_same_letter(letters[i], was)
      and letters[i].course == was.course
      and letters[i].spot.x == was.spot.x + current
      and letters[i].spot.y == was.spot.y
  }

  for edit letter in letters { letter.spot.x += current }
}

// Moves every letter for one frame, in which the nose has moved `current` columns. The newest
// letter is the first in the list, and rides nearest the nose.
pub fn tumble(edit letters: [Letter], water: Flood, current: Current, land: Canyon, tick: Int) {
  claim have_stepped(letters, old letters, current)

  // No letter moves on top of another.
  claim if are_apart(old letters) { are_apart(letters) }

  // In still water, a letter that's home stays there.
  claim every i in 0..letters.size {
    if current == 0 and (old letters)[i].is_home() { letters[i].spot == (old letters)[i].spot }
  }

  drift(edit letters, current)
  for rank in 0..letters.size {
    next = step_toward(goal_of(letters, rank, water, land, tick), letters[rank].spot, letters)
    letters[rank].spot = next
  }
}

// Every letter is bound for the note, and no two for the same cell or for cells side by side.
pub spec fn have_roomy_homes(letters: [Letter]) -> Bool {
  every i in 0..letters.size {
    letters[i].course is :bound_for(home)
      and is_in_picture_rows(home)
      and every j in 0..letters.size {
        i == j or have_room(home_of(letters[i]), home_of(letters[j]))
      }
  }
}

pub spec fn have_same_courses(now: [Letter], was: [Letter]) -> Bool {
  now.size == was.size and every i in 0..was.size {
    now[i].place == was[i].place and now[i].course == was[i].course
  }
}

pub spec fn have_room(a: Spot, b: Spot) -> Bool { a.y != b.y or a.x >= b.x + 2 or b.x >= a.x + 2 }

pub spec fn home_of(letter: Letter) -> Spot {
  if letter.course is :bound_for(home) { home } else { letter.spot }
}

pub spec fn way_to_go(letter: Letter) -> Int {
  claim result >= 0

  exact_distance(letter.spot, home_of(letter))
}

// Moves every letter for one frame of still water, in which the first that isn't home has the right
// of way. That's why they can't jam.
pub fn bring_in(edit letters: List<Letter>, rank: Size, water: Flood, land: Canyon, tick: Int) {
  proved require are_apart(letters) and have_roomy_homes(letters)
  proved require rank < letters.size and not letters[rank].is_home()
  proved require every i in 0..rank { letters[i].is_home() }
  claim have_stepped(letters, old letters, 0) and are_apart(letters)
  claim every i in 0..rank { letters[i].is_home() }
  claim way_to_go(letters[rank]) < way_to_go((old letters)[rank])

  home = goal_of(letters, rank, water, land, tick)
  from = letters[rank].spot
  var tumbled = letters
  tumble(edit tumbled, water, 0, land, tick)
  if distance(tumbled[rank].spot, home) < distance(from, home) {
    letters = tumbled
    return
  }

  // It's hemmed in, so it changes places with a letter that's later in the list.
  next = step_toward(home, from, letters[..rank])
  proof has_a_way_through(from, home, letters[..rank])
  for edit letter in letters {
    if letter.spot == next { letter.spot = from }
  }

  letters[rank].spot = next
}

// Returns the free cell within a step that's nearest the goal, or `from` if none is nearer. The
// cells above and below the picture are never free.
fn step_toward(goal: Spot, from: Spot, crowd: [Letter]) -> Spot {
  claim is_small_step(result, from, 0)
  claim result == from or is_free(result, crowd)
  claim result == from or exact_distance(result, goal) < exact_distance(from, goal)
  claim every spot: Spot {
    if is_small_step(spot, from, 0) and is_free(spot, crowd) {
      exact_distance(result, goal) <= exact_distance(spot, goal)
    }
  }

  var best = from
  for down in -1..2 {
    for across in -2..3 {
      invariant every cell: Spot {
        is_tried = cell.y < from.y + down or (cell.y == from.y + down and cell.x < from.x + across)
        if is_small_step(cell, from, 0) and is_free(cell, crowd) and is_tried {
          exact_distance(best, goal) <= exact_distance(cell, goal)
        }
      }

      spot = Spot { x: from.x + across, y: from.y + down }
      if distance(spot, goal) < distance(best, goal)
          and 0 <= spot.y <= canyon.last_row
          and crowd.all(letter => letter.spot != spot) {
        best = spot
      }
    }
  }

  best
}

// This is the square of how far apart they look, since a cell is twice as tall as it's wide.
fn distance(a: Spot, b: Spot) -> Int {
  claim result == exact_distance(a, b)

  across = a.x - b.x
  down = 2 * (a.y - b.y)
  across * across + down * down
}

pub spec fn exact_distance(a: Spot, b: Spot) -> Int {
  claim result >= 0

  (a.x - b.x) * (a.x - b.x) + 4 * (a.y - b.y) * (a.y - b.y)
}

spec fn is_free(spot: Spot, crowd: [Letter]) -> Bool {
  is_in_picture_rows(spot) and every letter in crowd { letter.spot != spot }
}

// Letters that have room around them can't block both the straight step toward a home and the one
// beside it.
proof fn has_a_way_through(from: Spot, home: Spot, crowd: [Letter]) {
  require is_in_picture_rows(from) and is_in_picture_rows(home)
  require from != home and every letter in crowd { have_room(letter.spot, home) }
  require every i in 0..crowd.size {
    every j in 0..crowd.size { i == j or have_room(crowd[i].spot, crowd[j].spot) }
  }

  claim any spot: Spot {
    is_small_step(spot, from, 0)
      and is_free(spot, crowd)
      and exact_distance(spot, home) < exact_distance(from, home)
  }

  straight = Spot {
    x: home.x.clamp(from.x - 2, from.x + 2),
    y: home.y.clamp(from.y - 1, from.y + 1),
  }

  // The straight step is nearer home, so it will do if it's free.
  prove is_small_step(straight, from, 0)
    and exact_distance(straight, home) < exact_distance(from, home)
  if not is_free(straight, crowd) {
    beside = Spot {
      x: if straight.x > from.x or (straight.x == from.x and from.x > 0) {
        straight.x - 1
      } else {
        straight.x + 1
      },
      y: straight.y,
    }

    // The step beside it is nearer home too.
    prove exact_distance(beside, home) < exact_distance(from, home)
  }
}

// Whether a spot is above the captions, in a picture whose first column is `left`.
pub spec fn is_in_view(spot: Spot, left: Int) -> Bool {
  left <= spot.x < left + canvas.width and 0 <= spot.y <= canyon.last_row
}

pub spec fn is_shown(letter: Letter, picture: Canvas) -> Bool {
  picture.shows(letter.spot, Cell { glyph: Char(letter.glyph), paint: letter.paint })
}

// Call this last, so that nothing is drawn over a letter.
pub fn draw(edit picture: Canvas, letters: [Letter]) {
  claim if are_apart(letters) {
    every letter in letters {
      if is_in_view(letter.spot, picture.left) { is_shown(letter, picture) }
    }
  }

  for letter in letters {
    picture.put(letter.spot.x, letter.spot.y, Char(letter.glyph), letter.paint)
  }
}
