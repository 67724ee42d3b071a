// The end of the run, where the flood spreads out, sinks away and leaves the note.
import ./canvas { Canvas, Paint, Spot }
import ./canyon { Canyon }
import ./flood
import ./loot { Letter }
import ./phrase { Phrase }

const middle_row = 13
const note_width = 68
const line_height = 3

// Returns where each character of the phrase lies, when the flats begin at column `left`.
pub fn lay_out(text: Phrase, left: Int) -> List<Spot> {
  // A scrap is three columns wide. A short phrase has room for mud between its scraps.
  is_short = text.size <= 34 and text.words().all(word => word.size <= note_width / 4)
  pitch = if is_short { 4 } else { 3 }
  lines = wrap(text, note_width / pitch)

  var spots = List<Spot>()
  top = middle_row - (lines.size - 1) * line_height / 2
  for row, line in lines {
    first = left + canvas.width / 2 - (line.trim_end().size - 1) * pitch / 2
    for column in 0..line.size {
      spots.push(Spot { x: first + column * pitch, y: top + row * line_height })
    }
  }

  spots
}

// Breaks after a space, or inside a word that's longer than a line. No character is dropped.
fn wrap(text: Str, limit: Int) -> List<Str> {
  var lines = List<Str>(), rest = text
  while rest.size > limit {
    end = if rest[..limit + 1].find_last(' ') is some(space) { space + 1 } else { limit }
    lines.push(rest[..end])
    rest = rest[end..]
  }

  lines.push(rest)
  lines
}

// The sheet of water on the flats. It grows out from the flood's nose, and shrinks back to it.
pub data Pool {
  percent: Int = 0,  // of its full size
  is_sinking: Bool = false,
}

pub fn Pool.is_gone(self) -> Bool { @is_sinking and @percent == 0 }

// Returns how far out a cell is in a pool that's this full. The shore is at 1.
fn remoteness(x: Int, y: Int, percent: Int, source: Spot, land: Canyon) -> F64 {
  size = F64(percent) / 100.0
  center_x = F64(source.x) + size * F64(land.flats() + canvas.width / 2 - source.x)
  center_y = F64(source.y) + size * F64(middle_row - source.y)
  across = (F64(x) - center_x) / (39.0 * size)
  down = (F64(y) - center_y) / (8.0 * size)
  across.powi(4) + down.powi(4) + 0.1 * (F64(x) / 3.0 + F64(y)).sin()
}

// The mud reaches as far as the water did. It's smooth along the note's lines, where a mark could
// be read as punctuation.
pub fn Pool.draw_mud(self, edit picture: Canvas, source: Spot, land: Canyon, letters: [Letter]) {
  if not @is_sinking { return }

  for y in canyon.horizon..=canyon.last_row {
    marks = if letters.any(letter => letter.spot.y == y) { " " } else { "_~" }
    for x in picture.left..picture.right() {
      if remoteness(x, y, 100, source, land) < 1.0 {
        picture.put(x, y, canyon.speckle(x, y, marks, 17), Paint { ink: 94, ground: 137 })
      }
    }
  }

  for letter in letters { draw_scrap(edit picture, letter) }
}

// A torn piece of the letter's sign.
fn draw_scrap(edit picture: Canvas, letter: Letter) {
  Spot { x, y } = letter.spot
  picture.write(x - 1, y, "   ", letter.paint)
  above = ["▄▄▄", "▄▄ ", " ▄▄", "▄▄▄", "   "][canyon.noise(x, y) % 5]
  below = ["▀▀▀", " ▀▀", "▀▀ "][canyon.noise(x, y) % 3]
  picture.sketch(x - 1, y - 1, above, letter.paint.ground)
  picture.sketch(x - 1, y + 1, below, letter.paint.ground)
}

pub fn Pool.draw_water(self, edit picture: Canvas, source: Spot, land: Canyon, tick: Int) {
  if @percent == 0 { return }

  for y in canyon.horizon..=canyon.last_row {
    for x in picture.left..picture.right() {
      out = remoteness(x, y, @percent, source, land)
      if out < 0.7 {
        flood.draw_water(edit picture, x, y, tick)
      } else if out < 1.0 {
        flood.draw_froth(edit picture, x, y, tick)
      }
    }
  }
}
