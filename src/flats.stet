// The end of the run, where the flood spreads out, sinks away and leaves the note.
import ./canvas { Canvas, Paint, Spot }
import ./canyon { Canyon }
import ./flood
import ./loot { Letter }
import ./phrase { Phrase }

const middle_row = 13
const note_width = 68
const line_height = 3

// The columns from one letter to the next. A scrap is three wide, so a roomy pitch leaves mud
// between the scraps.
const tight_pitch = 3
const roomy_pitch = 4
const roomy_line_size = note_width / roomy_pitch

// The later scrap is on a lower line, or further along the same one, and they don't overlap.
pub spec fn reads_after(later: Spot, earlier: Spot) -> Bool {
  later.y >= earlier.y + 3 or (later.y == earlier.y and later.x >= earlier.x + 3)
}

pub spec fn is_in_reading_order(spots: [Spot]) -> Bool {
  every j in 0..spots.size {
    every i in 0..j { reads_after(spots[j], spots[i]) }
  }
}

// Neighbors on a line are at most four columns apart, so only a space leaves a wider gap.
spec fn has_no_gaps(spots: [Spot]) -> Bool {
  every i in 1..spots.size {
    spots[i].y > spots[i - 1].y or spots[i].x <= spots[i - 1].x + 4
  }
}

// Returns where each character of the phrase lies, when the flats begin at column `left`.
pub fn lay_out(text: Phrase, left: Int) -> List<Spot> {
  claim result.size == text.size and is_in_reading_order(result) and has_no_gaps(result)
  claim every spot in result { loot.is_in_view(spot, left) }

  // A phrase is spread out if it has at most two roomy lines' worth, and no word would be split.
  is_short =
    text.size <= 2 * roomy_line_size and text.words().all(word => word.size <= roomy_line_size)
  pitch = if is_short { roomy_pitch } else { tight_pitch }
  lines = wrap(text, note_width / pitch)

  var spots = List<Spot>()
  top = middle_row - (lines.size - 1) * line_height / 2
  for row, line in lines {
    invariant spots.size == lines[..row].sum(done => done.size)

    first = left + canvas.width / 2 - (line.trim_suffix(" ").size - 1) * pitch / 2
    y = top + row * line_height
    spec start = spots.size
    for column in 0..line.size {
      invariant spots.size == start + column
      invariant is_in_reading_order(spots) and has_no_gaps(spots)
      invariant if spots.last() is some(last) {
        if column == 0 { last.y < y } else { last.x == first + (column - 1) * pitch }
      }

      invariant every spot in spots {
        spot.y + 3 <= y or (spot.y == y and spot.x + 3 <= first + column * pitch)
      }

      invariant every spot in spots { loot.is_in_view(spot, left) }

      spots.push(Spot { x: first + column * pitch, y })
    }
  }

  spots
}

// Each line takes as much as fits. No character is dropped.
fn wrap(text: Str, limit: Int) -> List<Str> {
  proved require limit > 0
  claim result.sum(line => line.size) == text.size
  claim every line in result { line.size <= limit + 1 }

  // Any two lines in a row hold more than one line could, so there can't be many.
  claim result.size <= 1 or (result.size / 2) * (limit + 1) <= text.size

  var lines = List<Str>(), start = 0
  while text.size - start > limit {
    invariant if lines.size % 2 == 0 {
      lines.size / 2 * (limit + 1) <= start
    } else {
      last = lines[lines.size - 1].size
      lines.size / 2 * (limit + 1) + last <= start
        and last > 0
        and start - last + limit < text.size
        and every at in start + 1..=start - last + limit { not can_break(text, at, limit) }
    }

    end = line_end(text, start, limit)
    lines.push(text[start..end])
    start = end
  }

  lines.push(text[start..])
  lines
}

// A space can hang past the limit. A piece with nowhere to break is split where the line is full.
fn line_end(text: Str, start: Size, limit: Int) -> Size {
  full = start + limit
  if text[full] == ' ' { return full + 1 }

  for end in reverse start + 1..full + 1 {
    if can_break(text, end, limit) { return end }
  }

  full
}

// A line can begin after a space. In a word that's longer than a line, it can also begin with a
// letter or a digit that follows a mark.
fn can_break(text: Str, at: Int, limit: Int) -> Bool {
  match text[at - 1] {
    ' ' => true
    ',' | '.' | '!' | '?' | '-' | '&' =>
      text[at] is 'A'..='Z' | '0'..='9' and word_size(text, at) > limit
    else => false
  }
}

// The size of the whole word that `text[at]` is in.
fn word_size(text: [u8], at: Int) -> Int {
  first = if text[..at].find_last(' ') is some(space) { space + 1 } else { 0 }
  text[first..].find_or_end(' ')
}

// The sheet of water on the flats. It grows out from the flood's nose, and shrinks back to it.
pub data Pool {
  percent: Int = 0,  // of its full size
  is_sinking: Bool = false,
}

pub fn Pool.is_gone(self) -> Bool { @is_sinking and @percent == 0 }

// Returns how far out a cell is in a pool that's this full. The shore is at 1.
fn remoteness(x: Int, y: Int, percent: Int, source: Spot, land: Canyon) -> F64 {
  size = F64(percent) / 100.0
  center_x = F64(source.x) + size * F64(land.flats() + canvas.width / 2 - source.x)
  center_y = F64(source.y) + size * F64(middle_row - source.y)
  across = (F64(x) - center_x) / (39.0 * size)
  down = (F64(y) - center_y) / (8.0 * size)
  across.powi(4) + down.powi(4) + 0.1 * (F64(x) / 3.0 + F64(y)).sin()
}

// The mud reaches as far as the water did. Along the note's lines, where a mark could be read as
// punctuation, both it and the sand beyond it are smooth.
pub fn Pool.draw_mud(self, edit picture: Canvas, source: Spot, land: Canyon, letters: [Letter]) {
  if not @is_sinking { return }

  for y in canyon.horizon..=canyon.last_row {
    for x in picture.left..picture.right() {
      if remoteness(x, y, 100, source, land) < 1.0 {
        picture.put(x, y, canyon.speckle(x, y, "_~", 17), Paint { ink: 94, ground: 137 })
      }
    }

    if letters.any(letter => letter.spot.y == y) { picture.wipe_row(y) }
  }

  for letter in letters { draw_scrap(edit picture, letter) }
}

// A torn piece of the letter's sign.
fn draw_scrap(edit picture: Canvas, letter: Letter) {
  Spot { x, y } = letter.spot
  picture.write(x - 1, y, "   ", letter.paint)
  above = ["▄▄▄", "▄▄ ", " ▄▄", "▄▄▄", "   "][canyon.noise(x, y) % 5]
  below = ["▀▀▀", " ▀▀", "▀▀ "][canyon.noise(x, y) % 3]
  picture.sketch(x - 1, y - 1, above, letter.paint.ground)
  picture.sketch(x - 1, y + 1, below, letter.paint.ground)
}

pub fn Pool.draw_water(self, edit picture: Canvas, source: Spot, land: Canyon, tick: Int) {
  if @percent == 0 { return }

  for y in canyon.horizon..=canyon.last_row {
    for x in picture.left..picture.right() {
      out = remoteness(x, y, @percent, source, land)
      if out < 0.7 {
        flood.draw_water(edit picture, x, y, tick)
      } else if out < 1.0 {
        flood.draw_froth(edit picture, x, y, tick)
      }
    }
  }
}
