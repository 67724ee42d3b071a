// The stolen letters, and how they move.
import ./canvas { Canvas, Paint, Spot }
import ./canyon { Canyon }
import ./flood { Flood }

pub type Course = held | tossed | afloat | bound_for(Spot)

// A letter is made once, as it leaves its sign, and after that only its position changes.
pub type Letter {
  pub readonly glyph: u8,
  pub readonly paint: Paint,
  pub readonly place: Size,  // in the phrase
  pub readonly spot: Spot,
  pub course: Course = :held,
}

pub fn Letter.new(glyph: u8, paint: Paint, place: Size, spot: Spot) -> Letter {
  Letter { glyph, paint, place, spot }
}

// Moves it for one frame: `current` columns with the water, and then a little way toward `goal`.
fn Letter.drift(edit self, current: Int, goal: Spot) {
  claim @glyph == old @glyph and @paint == old @paint and @place == old @place
  claim -2 <= @spot.x - (old @spot.x + current) <= 2 and -1 <= @spot.y - old @spot.y <= 1

  x = @spot.x + current
  @spot = Spot { x: x + (goal.x - x).clamp(-2, 2), y: @spot.y + (goal.y - @spot.y).clamp(-1, 1) }
}

const first_berth = 8  // columns behind the nose
const max_spread = 31
const wobble = 1.5

// How far behind the nose this many letters can trail, with room for them to be jostled.
pub fn trail(count: Int) -> Int { first_berth + min(count * 3, max_spread) + 6 }

// Each letter rolls in a small loop of its own, out of step with its neighbors.
fn berth(rank: Int, count: Int, water: Flood, land: Canyon, tick: Int) -> Spot {
  turn = F64(tick) * 0.16 + F64(count - rank) * 2.4
  behind = first_berth + rank * min(count * 3, max_spread) / count
  x = water.nose - behind + nearest(wobble * turn.cos())
  Spot { x, y: land.floor(x) - nearest(F64(water.depth - 1) * (1.0 - turn.sin()) / 2.0) }
}

fn nearest(value: F64) -> Int { value.round().to_int() else panic("a wobble is small") }

// Moves every letter for one frame, in which the nose has moved `current` columns. The newest
// letter is the first in the list, and rides nearest the nose.
pub fn tumble(edit letters: [Letter], water: Flood, current: Int, land: Canyon, tick: Int) {
  count = letters.size
  for rank, edit letter in letters {
    goal = match letter.course {
      :held => water.crown(land)
      :tossed => Spot {
        x: water.nose - first_berth + 2,
        y: land.floor(water.nose) - water.depth - 4,
      }
      :afloat => berth(rank, count, water, land, tick)
      :bound_for(spot) => spot
    }

    letter.drift(if letter.course is :bound_for(_) { 0 } else { current }, goal)
  }
}

// Where two letters cross, the later one is jostled sideways to the nearest free cell.
fn untangle(spots: [Spot]) -> List<Spot> {
  // Every letter gets a cell, and none hides another.
  claim result.size == spots.size
  claim every i in 0..result.size {
    every j in 0..i { result[i] != result[j] }
  }

  var shown = List<Spot>()
  for spot in spots {
    var nudge = 0
    while shown.has(Spot { x: spot.x + nudge, y: spot.y }) {
      nudge = if nudge > 0 { -nudge } else { 1 - nudge }
    }

    shown.push(Spot { x: spot.x + nudge, y: spot.y })
  }

  shown
}

// Call this last, so that nothing is drawn over a letter.
pub fn draw(edit picture: Canvas, letters: [Letter]) {
  for index, spot in untangle(letters.map(letter => letter.spot)) {
    picture.put(spot.x, spot.y, Char(letters[index].glyph), letters[index].paint)
  }
}
